// The ways in which reading a file again can fail, after the walk has found it.
import file_details
import io
import ./catalog { File }
import ./samples

// Fails with `changed` if the file's size or times aren't the ones that the walk found.
pub fn check_unchanged(opened: io.File, surveyed: File) {
  if surveyed.has_changed(file_details.metadata_of(opened)) { fail opened.error(:changed) }
}

// Whether `problems` has every failure of a call to the disk, and every file that was found to have
// changed. Whatever compares or hashes files claims that it fails in no other way.
pub spec fn names_every_failure(problems: Set<io.Error>) -> Bool {
  (every io.Folder.open_to_read failed e { problems.has(e) })
    and (every io.Folder.open failed e { problems.has(e) })
    and (every io.File.size failed e { problems.has(e) })
    and (every file_details.metadata_of<io.File> failed e { problems.has(e) })
    and (every io.File.read_exact failed e { problems.has(e) })
    and (every samples.read_part failed e { problems.has(e) })
    and (every check_unchanged failed e { problems.has(e) })
}
