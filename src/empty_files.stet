// The rule for an empty file. One that's blamed on a full disk is always listed. Any other is
// excused if its name is meant to be empty, and is otherwise a suspect if its kind is mostly binary
// or has a usual ending.
import ./catalog { File }
import ./suspicion { Cause, Suspicion, Verdict }

// What the surveyed files show about which of them may be empty.
pub type EmptyFiles { markers: Set<(Int, Text)>, binary_kinds: Set<Text> }

pub fn EmptyFiles.new(files: [File]) -> EmptyFiles {
  EmptyFiles { markers: marker_names(files), binary_kinds: mostly_binary(files) }
}

// Returns the suspicion that an empty file raises if no full disk explains it. A weak one only gets
// it listed if its kind has a usual ending.
pub fn EmptyFiles.suspect(self, file: File) -> Suspicion? {
  if @markers.has((file.root, copy file.name())) { return none }
  Suspicion {
    cause: :never_started,
    strength: if @binary_kinds.has(file.kind) { :strong } else { :weak },
  }
}

// Judges an empty file whose kind has a usual ending. That it lacks one is only its size over
// again, so it takes a full disk as well to make it likely.
pub fn verdict_without_ending(cause: Cause) -> Verdict {
  if cause is :disk_full(_) { :likely } else { :suspect }
}

// Returns the names that are empty in three folders or more. Such a file is meant to be empty, as
// __init__.py is. Each root has its own, since the others may be its backups.
fn marker_names(files: [File]) -> Set<(Int, Text)> {
  var counts = Map<(Int, Text), Int>()
  for file in files {
    if file.size == 0 { counts.increment((file.root, copy file.name())) }
  }

  Set.of(counts.filter((_, count) => count >= 3).keys())
}

// Returns the kinds with three or more files that have data, three quarters of which are binary. An
// empty text is still a text, but an empty drawing is no drawing.
fn mostly_binary(files: [File]) -> Set<Text> {
  var with_data = Map<Text, Int>(), binary = Map<Text, Int>()
  for file in files {
    if file.size > 0 { with_data.increment(file.kind) }
    if file.sample?.is_text == false { binary.increment(file.kind) }
  }

  Set.of(
    binary.filter((kind, count) => with_data[kind] >= 3 and count * 4 >= with_data[kind] * 3).keys()
  )
}
