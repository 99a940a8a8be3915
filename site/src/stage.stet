// The picture of the kiln, and the words that are laid over it.
import browser
import shading { Vec2, vec2 }
import ./hand { Holder, arrow_of }
import ./layout
import ./potter
import ./studio

fn place_of(event: PointerEvent) -> Vec2 {
  size = vec2(F32(max(event.width, 1.0)), F32(max(event.height, 1.0)))
  camera = layout.camera(size.x / size.y)
  camera.top_left + vec2(F32(event.x), F32(event.y)) / size * camera.size
}

// The keys reach the tile and all of the shelf that glaze can.
const keys_reach = vec2(layout.columns, 250)

pub view Stage() {
  var holder: Holder? = none
  var at = layout.center_of(layout.columns / 2, layout.tile_foot / 2)
  live purpose: Text = if studio.is_looking { "read its glaze" } else { "brush on a coat of glaze" }

  fn press(hand: Holder, place: Vec2) {
    if @holder is not none { return }
    (@holder, @at) = (hand, place)
    studio.load_brush()
    move(hand, place)
  }

  fn move(hand: Holder, place: Vec2) {
    if @holder is not none {
      if @holder != hand { return }
      studio.brush(@at, place)
    }

    @at = place
    studio.hover(place)
  }

  fn lift(hand: Holder) {
    if @holder != hand { return }
    studio.lift_brush(@at)
    @holder = none
  }

  fn steer(event: KeyEvent) {
    if event.key == " " {
      press(:keys, @at)
    } else {
      (dx, dy) = arrow_of(event) else return
      step = vec2(F32(dx), F32(dy)) * if event.shift { 1 } else { 4 }
      move(:keys, (@at + step).max(Vec2.zero()).min(keys_reach))
    }

    event.prevent_default()
  }

  <div
    class="kiln"
    role="application"
    aria-label={if studio.is_looking { "Mark" } else { "Brush" }}
    aria-describedby="brush-keys"
    tabindex="0"
    on.keydown={steer(event)}
    on.keyup={if event.key == " " { lift(:keys) }}
    on.focusout={lift(:keys)}
  >
    <canvas
      role="img"
      tabindex="-1"
      aria-label="An upright tile on a kiln shelf. Drag across it to {@purpose}."
      on.mount={studio.show_on(element)}
      on.pointerdown={if event.button == 0 { press(:pointer(event.id), place_of(event)) }}
      on.pointermove={move(:pointer(event.id), place_of(event))}
      on.pointerup={lift(:pointer(event.id))}
      on.pointercancel={lift(:pointer(event.id))}
      on.pointerleave={studio.hover(none)}
    ></canvas>
    <p class="keys" id="brush-keys">
      if studio.is_looking {
        "The arrows move the mark, finely with Shift."
      } else {
        "The arrows move the brush, finely with Shift. Hold Space to brush."
      }
    </p>
    if not studio.is_cold { <p class="pyrometer">"{studio.kiln.temperature}°"</p> }
    <Caption/>
  </div>
}

view Caption() {
  <p class="caption">
    if studio.has_gpu == false {
      "This page needs WebGPU."
    } else if potter.design is some(design) {
      <strong>"{design.title}. "</strong>
      "{design.lesson} Touch anything to take over."
    } else if studio.is_looking {
      "Touch the glaze to read it. Choose a jar to brush again."
    } else if studio.is_cold {
      "Brush one glaze over another, and then fire the tile."
    } else if studio.kiln.stage == :cooling {
      "The kiln is off, and cooling. You can still brush the tile."
    } else {
      "You can still brush the tile, and redraw the rest of the curve."
    }
  </p>
}
