// Hashes of the beginnings of files. They can rule a copy out, and only a comparison rules one in.
import io
import xxh
import ./samples

const page_size = 4096  // Any size would do, so this needn't agree with those in thresholds.
const first_size = 1 << 18

// Stands for a file's first `size` bytes.
pub type Digest { size: Size, hash: u64 }

// Makes digests of one file, and reads each of its whole pages only once.
pub type Digester {
  hashes: List<u64>,  // of its first 0, 1, 2… pages
}

pub fn Digester.new() -> Digester { Digester { hashes: [0] } }

// Whether the file, which has to be as long as the digest, may begin with the digest's bytes.
pub fn Digester.matches(edit self, file: io.File, known: Digest) -> Bool {
  claim every io.File.read_exact failed e { fails e }
  claim every samples.read_part failed e { fails e }
  claim if fails { samples.read_part failed _ }

  @digest(file, known.size) == known
}

// Returns a digest of twice as much of the file as `known` covers, or of all of it. So a large file
// isn't read to its end unless others match it that far.
pub fn lengthen(known: Digest?, file: io.File, file_size: Size) -> Digest {
  claim every io.File.read_exact failed e { fails e }
  claim every samples.read_part failed e { fails e }
  claim if fails { samples.read_part failed _ }

  var digester = Digester.new()
  wanted = if known is some(digest) { 2 * digest.size } else { first_size }
  digester.digest(file, min(wanted, file_size))
}

fn Digester.digest(edit self, file: io.File, size: Size) -> Digest {
  pages = size / page_size
  for page in @hashes.size - 1..pages { @hashes.push(@hash_from(file, page, page_size)) }
  Digest { size, hash: @hash_from(file, pages, size % page_size) }
}

// Returns the hash of all the pages before `page`, and then `count` more bytes.
fn Digester.hash_from(self, file: io.File, page: Int, count: Int) -> u64 {
  xxh.xxh64(samples.read_part(file, page * page_size, count), seed: @hashes[page])
}
