// The page: the kiln on one side, and its controls on the other.
import widgets/shortcuts { Command, Listener }
import widgets/tooltips { Tooltips }
import ./firing { Firing }
import ./jars { Jars }
import ./stage { Stage }
import ./studio
import ./tiles { Tiles }

type Shortcut = fire | undo

const commands: List<Command<Shortcut>> = [
  Command { id: :fire, label: "Fire", keys: "f" },
  Command { id: :undo, label: "Undo", keys: "mod+z" },
]

view Page() {
  var listener = Listener()

  fn hear(event: KeyEvent) {
    shortcut = @listener.press(event, commands) else return
    match shortcut {
      :fire => studio.fire()
      :undo => studio.undo()
    }
  }

  <main class="dark" on.keydown={hear(event)}>
    <Stage/>
    <aside>
      <h1>"Where Two Glazes Meet"</h1>
      <Tiles/>
      <Jars/>
      <Firing/>
    </aside>
    <Tooltips/>
  </main>
}
