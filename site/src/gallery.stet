// The rack, where the kept tiles stand in rows with their labels.
import browser
import icons { Icon }
import widgets/dialog
import ./cupboard { Slot }
import ./keepsake { Label }
import ./packing { picture_height, picture_width }
import ./rack
import ./readings { grams }
import ./studio

pub view Gallery() {
  <dialog.Dialog class="rack" aria-label="The rack" on.close={rack.close()}>
    <header>
      <h2>"The rack"</h2>
      <p>"{rack.count} of {cupboard.room}"</p>
      <button class="icon ghost" aria-label="Close the rack" on.click={rack.close()}>
        <Icon name={icons.x}/>
      </button>
    </header>
    <div class="shelves" tabindex="-1" aria-busy={rack.is_fetching}>
      if rack.slots is some(slots) {
        for slot in slots { <Card slot={slot}/> }
        if slots.is_empty() {
          <p class="empty">
            "Nothing is kept yet. Keep puts a copy of your tile here, fired or not."
          </p>
        }
      } else if rack.refresh.running {
        <p class="empty">"Fetching your tiles…"</p>
      } else {
        <p class="empty">"This browser won't open its storage, so the rack can't be shown."</p>
      }
    </div>
  </dialog.Dialog>
}

view Card(slot: Slot) {
  name = "No. {slot.number}"

  <article aria-label={name}>
    if slot.label is some(label) {
      <canvas
        class="photo"
        role="img"
        aria-label="A picture of {name}"
        width={picture_width}
        height={picture_height}
        on.mount={await develop(element, label.picture)}
      ></canvas>
      <div class="row">
        <button
          class="small"
          aria-label="Take down {name}"
          disabled={studio.has_gpu != true}
          on.click={rack.take_down(slot.number)}
        >
          "Take down"
        </button>
        <button
          class="small"
          aria-label="Compare {name}"
          aria-pressed={studio.compared_number == slot.number}
          disabled={studio.has_gpu != true}
          on.click={rack.compare(slot.number)}
        >
          "Compare"
        </button>
        <Remove number={slot.number}/>
      </div>
      <Tag name={name} label={label}/>
    } else {
      <div class="photo lost"><Icon name={icons.image_off}/></div>
      <div class="row"><Remove number={slot.number}/></div>
      <div class="tag">
        <header><h3>{name}</h3></header>
        <p>
          <strong>"Unreadable. "</strong>"Its stored copy is damaged, so it can only be removed."
        </p>
      </div>
    }
  </article>
}

view Remove(number: Int) {
  <button
    class="small icon ghost end"
    aria-label="Remove No. {number}"
    data-tip="Remove"
    on.click={rack.remove(number)}
  >
    <Icon name={icons.trash_2}/>
  </button>
}

fn develop(canvas: HTMLCanvasElement, jpeg: [u8]) {
  pen = canvas.get_context("2d") else return
  pen.draw_image(await window.create_image_bitmap(Blob([Uint8Array(jpeg)])), 0, 0)
}

view Tag(name: Str, label: Label) {
  weights = label.weights

  <div class="tag">
    <header><h3>{name}</h3><span>{grams(weights.total)}</span></header>
    <ol>
      <li><Icon name={icons.square}/>{label.carving.label}</li>
      for i, entry in label.record.entries key i {
        <li>
          match entry {
            :coats(glaze, _) => <span class="swatch" style.background-color={glaze.swatch}></span>
            :firing(_) => <Icon name={icons.flame}/>
            :turns(_) => <Icon name={icons.refresh_cw}/>
          }
          {entry.words()}
        </li>
      }
    </ol>
    <p>
      "{grams(weights.on_tile)} on the tile, {grams(weights.dripped)} dripped. "
      "Of all that, {grams(weights.crystal)} in crystals."
    </p>
  </div>
}
