// What has been done to a tile since it was carved, in order.
import bytes { Bytes }
import ./curve { Curve, Heat, Preset, room_temperature }
import ./glazes { Glaze }
import ./kiln { Kiln, Stage }

// `curve` is the last one that the kiln followed, and `preset` is none unless it followed just that
// one. A firing counts as cut short until it's over, so a tile that's quenched needn't be told.
pub data Firing {
  curve: Curve,
  preset: Preset?,
  peak: Heat = room_temperature,
  is_cut_short: Bool = true,
}

pub type Entry = coats(Glaze, count: Int) | firing(Firing) | turns(count: Int)

pub type Record { pub readonly entries: List<Entry> = [] }

pub Record is Bytes

pub fn Record.new() -> Record { Record {} }

// How many coats from one jar the entries add up to.
spec fn coats_of(entries: [Entry], glaze: Glaze) -> Int {
  entries.sum(entry => if entry is :coats(jar, count) and jar == glaze { count } else { 0 })
}

pub fn Record.add_coat(edit self, glaze: Glaze) {
  claim every jar: Glaze {
    coats_of(@entries, jar) == coats_of(old @entries, jar) + if jar == glaze { 1 } else { 0 }
  }

  // It goes at the end, and all that came before it stays in order.
  claim @entries.last() is some(:coats(jar, _)) and jar == glaze
  claim every i in 0..@entries.size - 1 { @entries[i] == (old @entries)[i] }

  if @entries.last() is some(:coats(last, count)) and last == glaze {
    @entries[@entries.size - 1] = :coats(glaze, count + 1)
  } else {
    @entries.push(:coats(glaze, 1))
  }
}

spec fn turns_in(entries: [Entry]) -> Int {
  entries.sum(entry => if entry is :turns(count) { count } else { 0 })
}

pub fn Record.add_turn(edit self) {
  claim turns_in(@entries) == turns_in(old @entries) + 1
  claim @entries.last() is some(:turns(_))
  claim every i, entry in old @entries {
    @entries[i] == entry or (i == @entries.size - 1 and entry is :turns(_))
  }

  if @entries.last() is some(:turns(count)) {
    @entries[@entries.size - 1] = :turns(count + 1)
  } else {
    @entries.push(:turns(1))
  }
}

// A firing takes its place as the kiln is lit, so what's brushed on while it lasts comes after it.
pub fn Record.add_firing(edit self, plan: Curve) {
  preset = Preset.all.first_where(preset => preset.curve() == plan)
  @entries.push(:firing(Firing { curve: plan, preset }))
}

// Notes a tick of the latest firing, which the kiln began in the stage `was`.
pub fn Record.follow(edit self, was: Stage, kiln: Kiln, plan: Curve) {
  if was == :idle { return }
  latest = @latest_firing() else panic("the kiln was lit without a record")
  if edit @entries[latest] is :firing(firing) { firing.follow(was, kiln, plan) }
}

fn Firing.follow(edit self, was: Stage, kiln: Kiln, plan: Curve) {
  // It never gets a ready-made curve's name back, or keeps one while the kiln follows another.
  claim @preset is none or (@preset == old @preset and @curve == old @curve)
  claim if was == :firing { @curve == plan } else { @curve == old @curve }

  if was == :firing and plan != @curve { (@curve, @preset) = (plan, none) }
  @peak = max(@peak, kiln.temperature)
  @is_cut_short = kiln.stage != :idle or kiln.was_switched_off
}

fn Record.latest_firing(self) -> Int? { @entries.find_last_where(entry => entry is :firing(_)) }

pub fn Record.last_curve(self) -> Curve? {
  :firing(firing) = @entries[try @latest_firing()] else return none
  firing.curve
}

pub fn Entry.words(self) -> Text {
  match self {
    :coats(glaze, 1) => glaze.label
    :coats(glaze, count) => "{glaze.label} ×{count}"
    :turns(1) => "Turned"
    :turns(count) => "Turned ×{count}"
    :firing(firing) => {
      name = firing.preset?.label else "Own curve"
      "{name} to {firing.peak}°" + if firing.is_cut_short { ", cut short" } else { "" }
    }
  }
}
