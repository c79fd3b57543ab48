// A drawn picture as text, for links and saves. Those that are out there have to keep their
// meaning, so packing.tests pins this format.
import codec
import json { Json }
import ./grid { Mask, Pixel, empty_mask, pixel_count }

const ink_size = pixel_count / 8

// `ink` has a bit for each pixel, and the lists have an item for each room.
pub data Packed { title: Text, gaps: Int, ink: List<u8>, colors: List<Text>, names: List<Text> }
Packed is Json

pub fn Packed.code(self) -> Text { codec.base64_url(json.encode(self)) }

// A code that's cut short lacks its closing brace, so it's never taken for another.
pub fn Packed.parse(code: Str) -> Packed? {
  json.try_decode<Packed>(try (try codec.from_base64_exact(code, codec.base64_url_safe)).utf8())
}

pub fn pack_ink(ink: Mask) -> List<u8> {
  claim result.size == ink_size
  claim every pixel: Pixel { has_bit(result[pixel / 8], pixel % 8) == ink[pixel] }

  List.filled_by(ink_size, at => byte_of(ink[8 * at..8 * at + 8]))
}

fn byte_of(bits: [Bool]) -> u8 {
  require bits.size == 8
  claim every bit in 0..8 { has_bit(result, bit) == bits[bit] }

  var byte: u8 = 0
  for bit in 0..8 {
    if bits[bit] { byte |= 1 << bit }
  }

  byte
}

fn has_bit(byte: u8, bit: Int) -> Bool { (byte >> bit) & 1 == 1 }

pub fn unpack_ink(bytes: [u8]) -> Mask? {
  claim (result is not none) == (bytes.size == ink_size)
  claim if result is some(ink) {
    every pixel: Pixel { ink[pixel] == has_bit(bytes[pixel / 8], pixel % 8) }
  }

  if bytes.size != ink_size { return none }
  var ink = empty_mask()
  for pixel in 0..pixel_count { ink[pixel] = has_bit(bytes[pixel / 8], pixel % 8) }
  ink
}

pub proof fn reads_back(packed: Packed) { claim Packed.parse(packed.code()) == packed }

pub proof fn ink_reads_back(ink: Mask) { claim unpack_ink(pack_ink(ink)) == ink }
