// The page: the kiln on one side, and the bench with its controls on the other.
import browser
import widgets/tooltips
import ./firing { Firing }
import ./jars { Jars }
import ./studio
import ./tiles { Tiles }

view Page() {
  <main class="dark">
    <div class="kiln">
      <canvas
        role="img"
        aria-label="An upright tile on a kiln shelf. Drag across it to brush on a coat of glaze."
        on.mount={studio.show_on(element)}
        on.pointerdown={studio.press(event)}
        on.pointermove={studio.move(event)}
        on.pointerup={studio.lift()}
        on.pointercancel={studio.lift()}
      ></canvas>
      if not studio.is_cold { <p class="pyrometer">"{studio.kiln.temperature}°"</p> }
      if studio.has_gpu == false { <p class="caption">"This page needs WebGPU."</p> }
    </div>
    <aside>
      <h1>"Where Two Glazes Meet"</h1>
      <Tiles/>
      <Jars/>
      <Firing/>
    </aside>
    <tooltips.Tooltips/>
  </main>
}
