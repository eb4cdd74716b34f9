// A few bytes of a file, which stand in for its contents.
import io
import xxh
import ./thresholds { head_size }

const opening_size = 2
const middle_size = 64
pub const tail_size = 32
const lowest_in_text = 7  // a bell

// Each part is shorter if the file doesn't have that many bytes.
pub data Sample {
  size: Size,
  head_hash: u64,
  opening: List<u8>,
  is_text: Bool,     // going by its head
  is_blank: Bool,    // whether it begins with a whole head of zeros
  middle: List<u8>,  // what the file would end with if it were cut in half
  tail: List<u8>,
}

// Fails with `changed` if the file is shorter than `size` by now.
pub fn read_sample(file: io.File, size: Size) -> Sample {
  head = read_part(file, 0, min(size, head_size))
  Sample {
    size,
    head_hash: xxh.xxh64(head),
    opening: copy head.first_items(opening_size),
    is_text: head.all(byte => byte >= lowest_in_text),
    is_blank: head.size == head_size and head.all(byte => byte == 0),
    middle: read_before(file, size / 2, middle_size),
    tail: read_tail(file, size),
  }
}

// Returns the tail that the file would have if it were cut at `end`.
pub fn read_tail(file: io.File, end: Size) -> List<u8> {
  claim every read_part failed e { fails e }
  claim if fails { read_part failed _ }

  read_before(file, end, tail_size)
}

fn read_before(file: io.File, end: Int, most: Int) -> List<u8> {
  size = min(end, most)
  read_part(file, end - size, size)
}

// Fails with `changed` if the file ends first.
pub fn read_part(file: io.File, at: Int, size: Int) -> List<u8> {
  file.read_exact(at, size) else fail file.error(:changed)
}

// Copies of one file have the same fingerprint, and other files seldom do.
pub fn Sample.fingerprint(self) -> u64 {
  xxh.xxh64(@tail, seed: xxh.xxh64(@middle, seed: @head_hash))
}
