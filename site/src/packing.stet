// Packs a tile for the rack, and unpacks it. A snapshot takes 5 MB, and gzip saves most of that.
import browser
import shading { Vec2 }
import ./assay { Pending }
import ./bench { Piece }
import ./curve { room_temperature }
import ./keepsake { Keepsake, Label }
import ./picture
import ./snapshot { Snapshot }

// It has the shape of the smallest view of the tile and its shelf.
pub const picture_width = 384
pub const picture_height = 450

// It's none if the browser can't do its part.
pub fn pack(piece: Piece) -> Keepsake? {
  label = try (await label_of(piece) catch _ { return none })

  // Reading the cells and encoding them each hold the page up, so it gets a frame in between.
  taken = await piece.tile.snapshot()
  await sleep(20ms)
  stream = Blob([Uint8Array(taken.to_bytes())]).stream().pipe_through(CompressionStream(:gzip))
  packed = await Response(stream).array_buffer() catch _ { return none }
  Keepsake { label, packed: packed.list() }
}

// It's none if what was packed isn't a tile.
pub fn unpack(packed: [u8]) -> Snapshot? {
  stream = Blob([Uint8Array(packed)]).stream().pipe_through(DecompressionStream(:gzip))
  plain = await Response(stream).array_buffer() catch _ { return none }
  Snapshot.from_bytes(plain.list())
}

fn label_of(piece: Piece) -> Label? {
  canvas = document.create_element("canvas")
  canvas.width = picture_width
  canvas.height = picture_height
  picture.draw(canvas, piece.tile, room_temperature, none, 0.0)

  // The canvas is blank until the GPU has caught up, which this waits for.
  weights = (await Pending.of(piece.tile, piece.tile, Vec2.zero()).read()).weights
  jpeg = await (try await canvas.blob("image/jpeg")).array_buffer()
  Label { carving: piece.tile.carving, record: piece.record, weights, picture: jpeg.list() }
}
