// The picture of the kiln, and the words that are laid over it.
import browser
import icons { Icon }
import shading { Vec2, vec2 }
import ./hand { Holder, arrow_of }
import ./layout
import ./potter
import ./studio { Side }

fn place_of(event: PointerEvent) -> Vec2 {
  size = vec2(F32(max(event.width, 1.0)), F32(max(event.height, 1.0)))
  camera = layout.camera(size.x / size.y)
  camera.top_left + vec2(F32(event.x), F32(event.y)) / size * camera.size
}

// The keys reach the tile and all of the shelf that glaze can.
const keys_reach = vec2(layout.columns, 250)

pub view Stage() {
  <div class="stage">
    <Picture side={:own} name="An upright tile"/>
    if studio.compared_number is some(number) {
      <Picture side={:kept} name="No. {number}"/>
      <p class="plate">"Your tile"</p>
      <p class="plate kept">
        "No. {number}"
        <button
          class="small icon ghost"
          aria-label="Stop comparing"
          on.click={studio.stop_comparing()}
        >
          <Icon name={icons.x}/>
        </button>
      </p>
    }
    <Caption/>
  </div>
}

// A kept tile can only be read, so nothing that's done in its picture gets to the brush.
view Picture(side: Side, name: Str) {
  var holder: Holder? = none
  var at = layout.center_of(layout.columns / 2, layout.tile_foot / 2)
  live only_reads = studio.is_looking or side == :kept
  live purpose: Text = if @only_reads { "read its glaze" } else { "brush on a coat of glaze" }

  fn press(hand: Holder, place: Vec2) {
    if @holder is not none { return }
    if side == :own {
      (@holder, @at) = (hand, place)
      studio.load_brush()
    }

    move(hand, place)
  }

  fn move(hand: Holder, place: Vec2) {
    if @holder is not none {
      if @holder != hand { return }
      studio.brush(@at, place)
    }

    @at = place
    studio.hover(place, side: side)
  }

  fn lift(hand: Holder) {
    if @holder != hand { return }
    studio.lift_brush(@at)
    @holder = none
  }

  fn steer(event: KeyEvent) {
    if event.key == " " {
      press(:keys, @at)
    } else {
      (dx, dy) = arrow_of(event) else return
      step = vec2(F32(dx), F32(dy)) * if event.shift { 1 } else { 4 }
      move(:keys, (@at + step).max(Vec2.zero()).min(keys_reach))
    }

    event.prevent_default()
  }

  <div
    class="kiln {side.name}"
    role="application"
    aria-label={
      if side == :kept { "Mark on {name}" } else if @only_reads { "Mark" } else { "Brush" }
    }
    aria-describedby="keys-{side.name}"
    tabindex="0"
    on.keydown={steer(event)}
    on.keyup={if event.key == " " { lift(:keys) }}
    on.focusout={lift(:keys)}
  >
    <canvas
      role="img"
      tabindex="-1"
      aria-label="{name} on a kiln shelf. Drag across it to {@purpose}."
      on.mount={studio.show_on(element, side)}
      on.pointerdown={if event.button == 0 { press(:pointer(event.id), place_of(event)) }}
      on.pointermove={move(:pointer(event.id), place_of(event))}
      on.pointerup={lift(:pointer(event.id))}
      on.pointercancel={lift(:pointer(event.id))}
      on.pointerleave={studio.hover(none)}
    ></canvas>
    <p class="keys" id="keys-{side.name}">
      if @only_reads {
        "The arrows move the mark, finely with Shift."
      } else {
        "The arrows move the brush, finely with Shift. Hold Space to brush."
      }
    </p>
    if side == :own and not studio.is_cold { <p class="pyrometer">"{studio.kiln.temperature}°"</p> }
  </div>
}

const fired = "The tile is fired, and can be kept."

view Caption() {
  <p class="caption">
    if studio.has_gpu == false {
      "This page needs WebGPU."
    } else if potter.design is some(design) {
      <strong>"{design.title}. "</strong>
      if studio.is_just_fired { "{fired}" } else { "{design.lesson}" }
      " Touch anything to take over."
    } else if studio.is_just_fired {
      "{fired}"
    } else if studio.is_looking {
      "Touch the glaze to read it. Choose a jar to brush again."
    } else if studio.is_cold and studio.compared_number is not none {
      "Point at either tile to read it. You can still brush and fire your own."
    } else if studio.is_cold {
      "Brush one glaze over another, and then fire the tile."
    } else if studio.kiln.stage == :cooling {
      "The kiln is off, and cooling. You can still brush the tile."
    } else {
      "You can still brush the tile, and redraw the rest of the curve."
    }
  </p>
}
