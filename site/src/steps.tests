// Undo, Redo and Look together, against a plain list of weights.
import random
import test_tabs { BrowserTab, wait }
import ./helpers { drag, draw_curve, open_studio, weights }

with test_tabs

type Move = stroke | miss | look | jar | new_tile | show | fire | cool | undo | redo

// The tiles from the oldest to the latest, and which of them is on the bench.
data Model { tiles: List<F64> = [0], at: Int = 0, is_hot: Bool = false, is_looking: Bool = false }

fn Model.add_step(edit self, grams: F64) {
  @tiles.truncate(@at + 1)
  @tiles.push(grams)
  if @tiles.size > 9 { _ = @tiles.remove(0) }
  @at = @tiles.size - 1
}

// The model can't know what a coat will weigh, so it's told.
fn Model.follow(edit self, move: Move, grams: F64) {
  match move {
    :stroke if not @is_looking => {
      expect grams > @tiles[@at]
      if @is_hot { @tiles[@at] = grams } else { @add_step(grams) }
    }
    :look => @is_looking = true
    :jar => @is_looking = false
    :new_tile => {
      @add_step(0)
      @is_hot = false
    }
    :show => {
      @add_step(grams)
      (@is_hot, @is_looking) = (false, false)
    }
    :fire if not @is_hot => {
      @add_step(@tiles[@at])
      @is_hot = true
    }
    :cool => @is_hot = false
    :undo => (@at, @is_hot) = (max(@at - 1, 0), false)
    :redo => @at = min(@at + 1, @tiles.size - 1)
    else => {}
  }
}

fn make(tab: BrowserTab, move: Move, row: Int) {
  match move {
    :stroke => drag(tab, (40, row), (120 + row / 3, row))
    :miss => drag(tab, (-39, 20), (-39, row))
    :look => tab.click("Look")
    :jar => tab.click("Lagoon")
    :new_tile => tab.click("Scales")
    :show => {
      tab.click("Show me")
      wait(200ms)
      tab.click("Yours")
      tab.type("Brush size", "22")
    }
    :fire => tab.press("f")
    :cool => if tab.is_visible("Switch off") {
      tab.click("Switch off")
      wait(1s)
    }
    :undo => tab.press("control+z")
    :redo => tab.press("control+shift+z")
  }
}

test "any run of moves leaves the tile, the kiln, Undo and Redo as a plain list of tiles would" {
  set_time_limit(40m)
  var luck = random.new(each(1, 2)), model = Model {}
  tab = open_studio()
  while tab.is_enabled("Undo") {
    tab.click("Undo")
    wait(100ms)
  }

  // Nothing melts on this curve, which keeps the test quick. Taking a tile ends Redo.
  draw_curve(tab, (35.0, 120.0), (315.0, 120.0))
  tab.click("Plain")
  model.add_step(0)

  moves =
    Move.all.list() + [:stroke, :stroke, :stroke, :jar, :fire, :undo, :undo, :undo, :redo, :redo]
  for _ in 0..70 {
    move = moves[luck.below(moves.size)]
    make(tab, move, 20 + luck.below(180))
    grams = weights(tab)[3]
    model.follow(move, grams)
    expect (move, grams, tab.is_visible("Fire")) == (move, model.tiles[model.at], not model.is_hot)
    expect tab.is_enabled("Undo") == (model.at > 0)
    expect tab.is_enabled("Redo") == (model.at < model.tiles.size - 1)
  }
}
