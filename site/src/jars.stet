// The controls for choosing a glaze and a brush, or the tool that only looks.
import icons { Icon }
import ./glazes { Glaze }
import ./studio

pub view Jars() {
  <section aria-label="Glazes">
    <header>
      <h2>"Brush on glaze"</h2>
      <button
        class="small look"
        data-tip="Read the glaze without brushing it"
        aria-pressed={studio.is_looking}
        on.click={studio.start_looking()}
      >
        <Icon name={icons.eye}/>"Look"
      </button>
    </header>
    <div class="jars">
      for glaze in Glaze.all { <Jar glaze={glaze}/> }
    </div>
    <p class="note">
      <strong>"{studio.glaze.label}. "</strong>
      "{studio.glaze.note} It melts at {studio.glaze.melting_point()}°."
    </p>
    <label class="size">
      "Brush size"
      <input
        type="range"
        min="4"
        max="48"
        value={studio.brush_radius}
        on.input={studio.choose_radius(value)}
      />
    </label>
  </section>
}

// Each jar says where it would melt if it overlapped the chosen one.
view Jar(glaze: Glaze) {
  is_chosen = glaze == studio.glaze
  degrees = glaze.melting_point_with(studio.glaze)
  is_runny = degrees + 100 < min(glaze.melting_point(), studio.glaze.melting_point())

  <button
    class="plain jar"
    aria-label={glaze.label}
    aria-pressed={is_chosen and not studio.is_looking}
    on.click={studio.choose_glaze(glaze)}
  >
    <span class="swatch" style.background-color={glaze.swatch}></span>
    <span>{glaze.label}</span>
    <small class.runny={is_runny}>
      if is_chosen { "{degrees}° alone" } else { "{degrees}° mixed" }
    </small>
  </button>
}
