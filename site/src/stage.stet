// The picture of the kiln, and the words that are laid over it.
import browser
import shading { Vec2, vec2 }
import ./layout
import ./potter
import ./studio

fn place_of(event: PointerEvent) -> Vec2 {
  size = vec2(F32(max(event.width, 1.0)), F32(max(event.height, 1.0)))
  camera = layout.camera(size.x / size.y)
  camera.top_left + vec2(F32(event.x), F32(event.y)) / size * camera.size
}

// The pointer that's brushing, and where it last was.
data Grip { id: Int, at: Vec2 }

pub view Stage() {
  // Only one finger holds the brush, or a second one would draw a line from the first.
  var grip: Grip? = none

  fn press(event: PointerEvent) {
    if event.button != 0 or @grip is not none { return }
    @grip = Grip { id: event.id, at: place_of(event) }
    studio.load_brush()
    move(event)
  }

  fn move(event: PointerEvent) {
    at = place_of(event)
    if @grip is some(held) {
      if held.id != event.id { return }
      studio.brush(held.at, at)
      @grip = Grip { id: event.id, at }
    }

    studio.hover(at)
  }

  fn lift(event: PointerEvent) {
    held = @grip else return
    if held.id != event.id { return }
    studio.lift_brush(held.at)
    @grip = none
  }

  <div class="kiln">
    <canvas
      role="img"
      aria-label="An upright tile on a kiln shelf. Drag across it to brush on a coat of glaze."
      on.mount={studio.show_on(element)}
      on.pointerdown={press(event)}
      on.pointermove={move(event)}
      on.pointerup={lift(event)}
      on.pointercancel={lift(event)}
      on.pointerleave={studio.hover(none)}
    ></canvas>
    if not studio.is_cold { <p class="pyrometer">"{studio.kiln.temperature}°"</p> }
    <Caption/>
  </div>
}

view Caption() {
  <p class="caption">
    if studio.has_gpu == false {
      "This page needs WebGPU."
    } else if potter.design is some(design) {
      <strong>"{design.title}. "</strong>
      "{design.lesson} Touch anything to take over."
    } else if studio.is_cold {
      "Brush one glaze over another, and then fire the tile."
    } else if studio.kiln.stage == :cooling {
      "The kiln is off, and cooling. You can still brush the tile."
    } else {
      "You can still brush the tile, and redraw the rest of the curve."
    }
  </p>
}
