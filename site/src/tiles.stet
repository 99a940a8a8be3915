// The controls for starting a new tile, turning it, or opening the rack of kept ones.
import icons { Icon }
import ./carving { Carving }
import ./rack
import ./studio

pub view Tiles() {
  <section aria-label="Tiles">
    <header>
      <h2>"Take a new tile"</h2>
      <button
        class="small turn"
        data-tip="Stand your tile on its head"
        disabled={not studio.can_lift}
        on.click={studio.turn()}
      >
        <Icon name={icons.refresh_cw}/>"Turn"
      </button>
      <button
        class="small open-rack"
        aria-haspopup="dialog"
        data-tip="See the tiles that you've kept"
        on.click={rack.open()}
      >
        <Icon name={icons.layout_grid}/>"Rack"
        if rack.count > 0 { " " <span class="badge primary">"{rack.count}"</span> }
      </button>
    </header>
    <div class="row tiles">
      for carving in Carving.all {
        <button class="small" on.click={studio.take_tile(carving)}>{carving.label}</button>
      }
    </div>
  </section>
}
