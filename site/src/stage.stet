// The picture of the kiln, and the words that are laid over it.
import browser
import shading { Vec2, vec2 }
import ./layout
import ./studio

fn place_of(event: PointerEvent) -> Vec2 {
  size = vec2(F32(max(event.width, 1.0)), F32(max(event.height, 1.0)))
  camera = layout.camera(size.x / size.y)
  camera.top_left + vec2(F32(event.x), F32(event.y)) / size * camera.size
}

pub view Stage() {
  // Only one finger holds the brush, or a second one would draw a line from the first.
  var holder: Int? = none

  fn press(event: PointerEvent) {
    if event.button != 0 or @holder is not none { return }
    @holder = event.id
    studio.press(place_of(event))
  }

  fn lift(event: PointerEvent) {
    if @holder != event.id { return }
    @holder = none
    studio.lift()
  }

  <div class="kiln">
    <canvas
      role="img"
      aria-label="An upright tile on a kiln shelf. Drag across it to brush on a coat of glaze."
      on.mount={studio.show_on(element)}
      on.pointerdown={press(event)}
      on.pointermove={if (@holder else event.id) == event.id { studio.move(place_of(event)) }}
      on.pointerup={lift(event)}
      on.pointercancel={lift(event)}
      on.pointerleave={if @holder is none { studio.put_brush_away() }}
    ></canvas>
    if not studio.is_cold { <p class="pyrometer">"{studio.kiln.temperature}°"</p> }
    if studio.has_gpu == false { <p class="caption">"This page needs WebGPU."</p> }
  </div>
}
