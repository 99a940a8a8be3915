// The controls for choosing a firing curve and running the kiln.
import icons { Icon }
import ./curve { Preset }
import ./graph { Graph }
import ./rack
import ./studio

pub view Firing() {
  <section aria-label="Firing">
    <h2>"Draw a firing curve"</h2>
    <Graph/>
    <div class="segmented" role="group" aria-label="Curves">
      for preset in Preset.all {
        <button
          class="small"
          data-tip={preset.note}
          aria-pressed={studio.plan == preset.curve()}
          on.click={studio.choose_curve(preset.curve())}
        >
          {preset.label}
        </button>
      }
      <button
        class="small"
        data-tip="The curve that you drew last."
        disabled={studio.own_curve is none}
        aria-pressed={studio.own_curve == studio.plan}
        on.click={if studio.own_curve is some(own) { studio.choose_curve(own) }}
      >
        "Yours"
      </button>
    </div>
  </section>
}

pub view Actions() {
  <div class="row actions">
    if studio.is_cold {
      <button
        class="primary"
        data-tip="Fire the tile"
        data-tip-keys="F"
        disabled={studio.has_gpu != true}
        on.click={studio.fire()}
      >
        <Icon name={icons.flame}/>"Fire"
      </button>
    } else {
      <button disabled={studio.kiln.stage == :cooling} on.click={studio.switch_off()}>
        "Switch off"
      </button>
    }
    <button
      data-tip="Take back a stroke, a turn, a new tile or a whole firing"
      disabled={not studio.can_undo}
      on.click={studio.undo()}
    >
      <Icon name={icons.undo_2}/>"Undo"
    </button>
    <button
      data-tip="Bring back what Undo took"
      disabled={not studio.can_redo}
      on.click={studio.redo()}
    >
      <Icon name={icons.redo_2}/>"Redo"
    </button>
    <button
      data-tip="Put a copy of this tile on the rack"
      disabled={not studio.can_lift}
      on.click={rack.keep()}
    >
      <Icon name={icons.bookmark}/>"Keep"
    </button>
  </div>
}
