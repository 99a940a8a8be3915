// The page: the kiln on one side, and its controls on the other.
import widgets/dialog { ConfirmDialog }
import widgets/shortcuts { Command, Listener }
import widgets/toasts { ToastList }
import widgets/tooltips { Tooltips }
import ./cupboard
import ./firing { Actions, Firing }
import ./gallery { Gallery }
import ./jars { Jars }
import ./potter
import ./rack
import ./readings { Reading, Weights }
import ./stage { Stage }
import ./studio
import ./tiles { Tiles }

// Only Keep and Remove change the rack.
claim never uses Storage.set except [cupboard.put, cupboard.remove]
claim never uses cupboard.put except [rack.keep]
claim never uses cupboard.remove except [rack.remove]

type Shortcut = fire | undo | redo

const commands: List<Command<Shortcut>> = [
  Command { id: :fire, label: "Fire", keys: "f" },
  Command { id: :undo, label: "Undo", keys: "mod+z" },
  Command { id: :redo, label: "Redo", keys: "mod+shift+z" },
]

view Page() {
  var listener = Listener()

  fn hear(event: KeyEvent) {
    potter.stop()

    // A held key acts once, or it would run through all of Undo's steps in a moment.
    if event.repeat and event.key == "Enter" { event.prevent_default() }
    shortcut = @listener.press(event, commands) else return
    if event.repeat { return }
    match shortcut {
      :fire => studio.fire()
      :undo => studio.undo()
      :redo => studio.redo()
    }
  }

  <main class="dark" on.keydown={hear(event)} on.pointerdown={potter.stop()}>
    <Stage/>
    <aside>
      <header>
        <h1>"Where Two Glazes Meet"</h1>
        // Asking for another design isn't taking over, so the page doesn't hear this being pressed.
        <button
          class="small ghost"
          data-tip="Watch a tile being glazed and fired"
          on.click={potter.show_another()}
          on.pointerdown={event.stop_propagation()}
          on.keydown={if event.key == "Enter" or event.key == " " { event.stop_propagation() }}
        >
          "Show me"
        </button>
      </header>
      <Tiles/>
      <Jars/>
      <Firing/>
      <div class="dock" class.looking={studio.is_looking}>
        <Actions/>
        <Reading/>
      </div>
      <Weights/>
    </aside>
    if rack.is_open { <Gallery/> }
    <ConfirmDialog/>
    <ToastList/>
    <Tooltips/>
  </main>
}
