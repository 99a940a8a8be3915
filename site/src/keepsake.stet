// A kept tile as it's stored: its bytes, after a checksum of them all.
import bytes { Bytes }
import crc
import ./assay { Weights }
import ./carving { Carving }
import ./record { Record }

// What the rack shows of a tile. The picture is a JPEG.
pub data Label { carving: Carving, record: Record, weights: Weights, picture: List<u8> }

// `packed` is the tile's snapshot, compressed. It's only opened when the tile itself is wanted.
pub data Keepsake is Bytes { label: Label, packed: List<u8> }

const checksum_size = 4

pub fn seal(keepsake: Keepsake) -> List<u8> {
  claim unseal(result) == keepsake

  body = bytes.encode(keepsake)
  var file = List<u8>()
  file.put_le32(crc.crc32(0, body))
  file.extend(body)
  file
}

pub fn unseal(file: [u8]) -> Keepsake? {
  claim is_intact(file) or result is none

  if not is_intact(file) { return none }
  bytes.try_decode<Keepsake>(file[checksum_size..])
}

fn is_intact(file: [u8]) -> Bool {
  file.le32(0) is some(checksum) and checksum == crc.crc32(0, file[checksum_size..])
}

// A file that could be read can't be once any one of its bytes has changed.
pub proof fn damage_shows(file: [u8], damaged: [u8], at: Int, byte: u8) {
  require 0 <= at < file.size, byte != file[at], damaged == file.with_item_at(at, byte)
  require is_intact(file)
  claim not is_intact(damaged)

  if at >= checksum_size {
    crc.crc32_shows_change(0, file[checksum_size..], at - checksum_size, byte)
  }
}
