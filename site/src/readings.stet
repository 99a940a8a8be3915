// What the glaze under the pointer is made of, and where all of it has gone.
import ./cell { Cell }
import ./curve { room_temperature }
import ./mixture { Ingredient, Role }
import ./studio

pub view Reading() {
  <section aria-label="Reading">
    <h2>"Under the pointer"</h2>
    <div class="sample">
      if studio.sample is some(cell) and mixture.bulk(cell.glaze) > 0 {
        <Sample cell={cell}/>
      } else {
        <p class="note">"Point at some glaze to see its mixture."</p>
        <ul class="roles" aria-label="What the colors mean">
          for role in Role.all { <li class={role.name}>{role.label}</li> }
        </ul>
      }
    </div>
  </section>
}

pub view Weights() {
  weights = studio.weights

  <section aria-label="Weights">
    <dl class="weights">
      <Weight label="On the tile" tenths={weights.on_tile}/>
      <Weight label="Dripped" tenths={weights.dripped}/>
      <Weight label="In all" tenths={weights.total}/>
    </dl>
    <p class="crystals">
      "Of all that, " <strong>{grams(weights.crystal)}</strong> " is in crystals."
    </p>
  </section>
}

pub fn grams(tenths: Int) -> Text { "{tenths / 10}.{tenths % 10} g" }

view Weight(label: Str, tenths: Int) {
  <div><dt>{label}</dt><dd>{grams(tenths)}</dd></div>
}

view Sample(cell: Cell) {
  heat = if studio.sampled_number is none { studio.kiln.temperature } else { room_temperature }
  state = if cell.is_molten(i32(heat)) { "Molten" } else { "Solid" }

  <p class="note">
    if studio.sampled_number is some(number) {
      <b>"No. {number}: "</b>
    } else if studio.compared_number is not none {
      <b>"Your tile: "</b>
    }
    <strong>"{state}. "</strong>
    "This mixture melts at {cell.melts_at}°."
  </p>
  <div class="bar">
    for ingredient in Ingredient.all {
      <span
        class={ingredient.role.name}
        style.flex-grow={mixture.amount(cell.glaze, ingredient)}
      ></span>
    }
  </div>
  <ul class="parts">
    for ingredient in Ingredient.all {
      percent = mixture.percent(cell.glaze, ingredient)
      if percent > 0 {
        <li class={ingredient.role.name}>"{percent}% {ingredient.name}"</li>
      }
    }
  </ul>
}
