// The controls for starting a new tile.
import ./carving { Carving }
import ./studio

pub view Tiles() {
  <section aria-label="Tiles">
    <h2>"Take a new tile"</h2>
    <div class="row tiles">
      for carving in Carving.all {
        <button class="small" on.click={studio.take_tile(carving)}>{carving.label}</button>
      }
    </div>
  </section>
}
