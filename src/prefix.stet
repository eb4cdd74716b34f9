// The only place where a VerifiedCopy is made, so one can't be offered without a full comparison.
import io
import ./blanks
import ./samples
import ./thresholds { least_to_match }

const chunk_size = 1 << 18

// What a copy has that its suspect lacks.
pub type Gain =
  | longer  // more bytes after its end
  | fuller  // data where it has a blank tail

pub type VerifiedCopy {
  pub readonly name: Text,
  pub readonly size: Size,
  pub readonly suspect: Text,  // the name of the file that it was compared with
  pub readonly gain: Gain,
}

spec fn is_copy(gain: Gain, short: [u8], long: [u8]) -> Bool {
  match gain {
    :longer => long.size > short.size and long[..short.size] == short
    :fuller => {
      tail_start = blanks.size_without_zeros(short)
      tail_start >= 4096
        and short.size - tail_start >= 4096
        and long.size >= short.size
        and long[..tail_start] == short[..tail_start]
        and any at in tail_start..short.size { long[at] != 0 }
    }
  }
}

// Whether the copy has the size that it says, and is such a copy as it says, for any contents that
// agree with what has been read from the two files.
pub spec fn VerifiedCopy.is_true_to_disk(self) -> Bool {
  every short: List<u8>, long: List<u8> {
    if io.holds(@suspect, short) and io.holds(@name, long) {
      long.size == @size and is_copy(@gain, short, long)
    }
  }
}

// Fails with `changed` if either file shrinks meanwhile.
pub fn compare(suspect: io.File, other: io.File, gain: Gain) -> VerifiedCopy? {
  claim never uses files except [files.read]

  // The other file is offered exactly when it's such a copy.
  claim every short: List<u8>, long: List<u8> {
    if succeeds and io.holds(suspect.name, short) and io.holds(other.name, long) {
      (result is not none) == is_copy(gain, short, long)
    }
  }

  claim if succeeds and result is some(offered) {
    offered.name == other.name
      and offered.suspect == suspect.name
      and offered.gain == gain
      and offered.is_true_to_disk()
  }

  // It hides no failure, and has none of its own.
  claim every io.File.size failed e { fails e }
  claim every io.File.read_exact failed e { fails e }
  claim every samples.read_part failed e { fails e }
  claim if fails { io.File.size failed _ or samples.read_part failed _ }

  (size, other_size) = (suspect.size(), other.size())
  is_match = match gain {
    :longer => other_size > size and begin_alike(suspect, other, size)
    :fuller => other_size >= size and fills_blank_tail(suspect, other, size)
  }

  if not is_match { return none }
  VerifiedCopy { name: other.name, size: other_size, suspect: suspect.name, gain }
}

// This measures the tail again, so that an offer rests on nothing but this comparison.
fn fills_blank_tail(suspect: io.File, other: io.File, size: Size) -> Bool {
  claim every short: List<u8>, long: List<u8> {
    if succeeds
        and io.holds(suspect.name, short)
        and io.holds(other.name, long)
        and size == short.size <= long.size {
      result == is_copy(:fuller, short, long)
    }
  }

  claim every io.File.read_exact failed e { fails e }
  claim every samples.read_part failed e { fails e }
  claim if fails { samples.read_part failed _ }

  tail_start = size - blanks.measure_tail(suspect, size)
  least_to_match <= tail_start < size
    and begin_alike(suspect, other, tail_start)
    and blanks.end_of_data(other, size) > tail_start
}

fn begin_alike(suspect: io.File, other: io.File, size: Size) -> Bool {
  claim every short: List<u8>, long: List<u8> {
    if succeeds
        and io.holds(suspect.name, short)
        and io.holds(other.name, long)
        and size <= min(short.size, long.size) {
      result == (long[..size] == short[..size])
    }
  }

  claim every io.File.read_exact failed e { fails e }
  claim every samples.read_part failed e { fails e }
  claim if fails { samples.read_part failed _ }

  var at = 0
  while at < size {
    // The two files agree as far as they've been read.
    invariant every short: List<u8>, long: List<u8> {
      if io.holds(suspect.name, short)
          and io.holds(other.name, long)
          and size <= min(short.size, long.size) {
        long[..at] == short[..at]
      }
    }

    count = min(chunk_size, size - at)
    if samples.read_part(suspect, at, count) != samples.read_part(other, at, count) { return false }
    at += count
  }

  true
}
