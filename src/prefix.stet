// The only place where a LongerCopy is made, so one can't be offered without a full comparison.
import io

const chunk_size = 1 << 18

pub type LongerCopy {
  pub readonly name: Text,
  pub readonly size: Size,
  pub readonly suspect: Text,  // the name of the file that it was compared with
}

// Whether the copy has the size that it says, and goes on past all of its suspect's bytes, for any
// contents that agree with what has been read from the two files.
pub spec fn LongerCopy.is_true_to_disk(self) -> Bool {
  every short: List<u8>, long: List<u8> {
    if io.holds(@suspect, short) and io.holds(@name, long) {
      long.size == @size and long.size > short.size and long[..short.size] == short
    }
  }
}

// Fails with `changed` if either file shrinks meanwhile.
pub fn compare(suspect: io.File, other: io.File) -> LongerCopy? {
  claim never uses files except [files.read]

  // The other file is offered exactly when it's longer, and begins with all of the suspect's bytes.
  claim every short: List<u8>, long: List<u8> {
    if succeeds and io.holds(suspect.name, short) and io.holds(other.name, long) {
      (result is not none) == (long.size > short.size and long[..short.size] == short)
    }
  }

  claim if succeeds and result is some(offered) {
    offered.name == other.name and offered.suspect == suspect.name and offered.is_true_to_disk()
  }

  // It hides no failure.
  claim every io.File.size failed e { fails e }
  claim every io.File.read_exact failed e { fails e }

  (size, other_size) = (suspect.size(), other.size())
  if other_size <= size { return none }

  var at = 0
  while at < size {
    invariant every short: List<u8>, long: List<u8> {
      if io.holds(suspect.name, short) and io.holds(other.name, long) {
        short.size == size and long.size == other_size and long[..at] == short[..at]
      }
    }

    count = min(chunk_size, size - at)
    ours = suspect.read_exact(at, count) else fail suspect.error(:changed)
    theirs = other.read_exact(at, count) else fail other.error(:changed)
    if ours != theirs { return none }
    at += count
  }

  LongerCopy { name: other.name, size: other_size, suspect: suspect.name }
}
