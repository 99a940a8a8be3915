// Where the browser stores the rack, which all of its tabs share. Each tile is a file of its own.
import browser
import ./keepsake { Keepsake, Label }

pub const room = 12

const tiles = "rack/tile/"

// The latest number is the name of an empty file. So it outlasts its tile, no damage can change it,
// and removing a tile needs no free space.
const used = "rack/used/"

// A tile that's unreadable has no label.
pub data Slot { key number: Int, label: Label? }

pub type Outcome = kept(Int) | full | not_stored

// Oldest first. It's none if the browser won't open its storage.
pub fn slots() -> List<Slot>? {
  var found = List<Slot>()
  for (number, file) in try await numbered(tiles) {
    found.push(Slot { number, label: (await open(file))?.label })
  }

  found
}

pub type Found = whole(Keepsake) | damaged | out_of_reach

pub fn get(number: Int) -> Found {
  :found(file) = await Storage.get_file("{tiles}{number}") else return :out_of_reach
  :whole(await open(file) else return :damaged)
}

fn open(file: File) -> Keepsake? { keepsake.unseal(try await Files.read_bytes(file)) }

fn numbered(prefix: Str) -> List<(Int, File)>? {
  files = try await Storage.files(prefix)
  files
    .filter_map(((key, file)) => (try key[prefix.size..].to_int(), file))
    .sorted_by(((number, _)) => number)
}

// One tab puts at a time, or two could choose the same number, or both take the last place.
pub fn put(kept: Keepsake, tell: fn(Outcome)) {
  file = Files.from_bytes("tile", "application/octet-stream", keepsake.seal(kept))
  _ = await navigator.locks.request("rack", _ => tell(await put_alone(file))) catch _ {
    tell(:not_stored)
  }
}

fn put_alone(file: File) -> Outcome {
  on_rack = (await numbered(tiles) else return :not_stored).map(it => it.0)
  spent = (await numbered(used) else return :not_stored).map(it => it.0)
  number = next_number(on_rack, spent) else return :full

  // The number is spent first, so a tab that's closed midway can only skip one.
  if not await Storage.set_file("{used}{number}", Files.slice(file, 0, 0)) { return :not_stored }
  is_stored = await Storage.set_file("{tiles}{number}", file)
  for stale in if is_stored { spent } else { [number] } {
    _ = await Storage.set_file("{used}{stale}", none)
  }

  if is_stored { :kept(number) } else { :not_stored }
}

// Returns false if the browser refused.
pub fn remove(number: Int) -> Bool { await Storage.set_file("{tiles}{number}", none) }

fn next_number(on_rack: [Int], spent: [Int]) -> Int? {
  claim (result is none) == (on_rack.size >= 12)

  // A tile never takes another's place or number, and goes at the end.
  claim if result is some(number) {
    on_rack.all(other => other < number) and spent.all(other => other < number)
  }

  claim if result is some(number) {
    number == 1 or on_rack.has(number - 1) or spent.has(number - 1)
  }

  if on_rack.size >= room { return none }
  max(on_rack.max() else 0, spent.max() else 0) + 1
}
