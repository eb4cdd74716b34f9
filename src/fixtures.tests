// The contents of the files that the tests survey. With the same seed, a shorter file begins a
// longer one, up to that one's ending.
import random

// Returns bytes with no pattern.
pub fn noise(seed: Int, size: Int) -> List<u8> {
  var rng = random.new(u64(seed))
  List.filled_by(size, _ => u8(rng.below(256)))
}

pub fn letters(seed: Int, size: Int) -> List<u8> { noise(seed, size).map(byte => 'a' + byte % 26) }

// Returns a file that was given its full size, though only `start` arrived.
pub fn blanked(start: [u8], size: Int) -> List<u8> {
  concat([start, List.filled(size - start.size, u8(0))])
}

pub type Encoding = utf8 | utf16_le | utf16_be

pub fn Encoding.encode(self, ascii: [u8]) -> List<u8> {
  var encoded = List<u8>()
  for byte in ascii {
    if self is :utf16_be { encoded.push(0) }
    encoded.push(byte)
    if self is :utf16_le { encoded.push(0) }
  }

  encoded
}

// A scan is "SC", one byte over and over, and then its ending.
pub fn cut_scan(filler: Int, size: Int) -> List<u8> {
  concat(["SC", List.filled(size - 2, u8(filler))])
}

pub fn whole_scan(filler: Int, size: Int, ending: Str = "END") -> List<u8> {
  concat([cut_scan(filler, size - ending.size), ending])
}

pub fn photo(seed: Int, size: Int, ending: [u8] = [0xff, 0xd9]) -> List<u8> {
  concat([[0xff, 0xd8], noise(seed, size - 2 - ending.size), ending])
}

pub fn cut_pdf(seed: Int, size: Int) -> List<u8> { concat(["%PDF-1.7\n", letters(seed, size - 9)]) }

pub fn whole_pdf(seed: Int, size: Int) -> List<u8> {
  concat([cut_pdf(seed, size - 7), "\n%%EOF\n"])
}

pub fn cut_dxf(seed: Int, size: Int) -> List<u8> {
  concat(["0\nSECTION\n", letters(seed, size - 10)])
}

pub fn whole_dxf(seed: Int, size: Int) -> List<u8> {
  concat([cut_dxf(seed, size - 7), "\n0\nEOF\n"])
}

// A drawing has no usual ending, so a cut one looks like a whole one.
pub fn drawing(seed: Int, size: Int) -> List<u8> { concat(["AC1032", letters(seed, size - 6)]) }
