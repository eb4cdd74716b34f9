// Finds the kinds whose files are meant to end in zeros, so that a blank tail says little.
import ./catalog { BackupKey, File }
import ./thresholds { smallest_block }

// Returns the kinds whose files mostly end in blank tails, as an archive's padding does. A file and
// its backups count as one.
pub fn padded_kinds(files: [File]) -> Set<Text> {
  Set.of(count_tails(files).filter((_, tails) => is_padded(tails.blank, tails.other)).keys())
}

// Returns the kinds for which that depends on whether the files that pass for backups really are.
pub fn unsure_kinds(files: [File]) -> Set<Text> {
  unsure = count_tails(files).filter((_, tails) => {
    is_padded(tails.blank + tails.blank_backups, tails.other)
      != is_padded(tails.blank, tails.other + tails.other_backups)
  })

  Set.of(unsure.keys())
}

fn is_padded(blank: Int, other: Int) -> Bool { blank >= 3 and blank > other }

// How many of a kind's files of 4 KiB or more have blank tails, and how many don't.
type Tails { blank: Int = 0, blank_backups: Int = 0, other: Int = 0, other_backups: Int = 0 }

// Leaves out the kinds with no blank tails.
fn count_tails(files: [File]) -> Map<Text, Tails> {
  var by_kind = Map<Text, Tails>(), seen = Set<(BackupKey, Size)>()
  for file in files {
    if file.blank_tail > 0 { by_kind[file.kind] = Tails {} }
  }

  for file in files {
    if file.size < smallest_block { continue }
    edit tails = by_kind.get(file.kind) else continue

    // Files whose tails differ aren't backups, whether or not they've been compared.
    is_new = seen.add((file.backup_key(), file.blank_tail))
    match (file.blank_tail > 0, is_new) {
      (true, true) => tails.blank += 1
      (true, false) => tails.blank_backups += 1
      (false, true) => tails.other += 1
      (false, false) => tails.other_backups += 1
    }
  }

  by_kind
}
