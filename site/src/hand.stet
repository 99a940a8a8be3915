// What the tile and the graph share: each can be drawn on by a pointer, or by the arrows and Space.

// Only one holds the brush or the pen at a time, or a second would draw a line from the first.
pub type Holder = pointer(id: Int) | keys

// The way that an arrow key points, with y running down. The browser keeps its own shortcuts.
pub fn arrow_of(event: KeyEvent) -> (Int, Int)? {
  if event.ctrl or event.alt or event.meta { return none }
  match event.key {
    "ArrowLeft" => (-1, 0)
    "ArrowRight" => (1, 0)
    "ArrowUp" => (0, -1)
    "ArrowDown" => (0, 1)
    else => none
  }
}
