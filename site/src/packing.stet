// A drawn picture as text, for links and saves. Those that are out there have to keep their
// meaning, so packing.tests pins this format.
import codec
import json { Json }
import ./grid { Mask, empty_mask, pixel_count }

const ink_size = pixel_count / 8

// `ink` has a bit for each pixel, and the lists have an item for each room.
pub data Packed { title: Text, gaps: Int, ink: List<u8>, colors: List<Text>, names: List<Text> }
Packed is Json

pub fn Packed.code(self) -> Text { codec.base64_url(json.encode(self)) }

// A code that's cut short lacks its closing brace, so it's never taken for another.
pub fn Packed.parse(code: Str) -> Packed? {
  json.try_decode<Packed>(try (try codec.from_base64_exact(code, codec.base64_url_safe)).utf8())
}

pub fn pack_ink(ink: Mask) -> List<u8> {
  List.filled_by(ink_size, at => {
    var byte: u8 = 0
    for bit in 0..8 {
      if ink[8 * at + bit] { byte |= 1 << bit }
    }

    byte
  })
}

pub fn unpack_ink(bytes: [u8]) -> Mask? {
  if bytes.size != ink_size { return none }
  var ink = empty_mask()
  for pixel in 0..pixel_count { ink[pixel] = (bytes[pixel / 8] >> (pixel % 8)) & 1 == 1 }
  ink
}
