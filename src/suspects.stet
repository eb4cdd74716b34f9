// Decides which files are under suspicion, and why. It goes by sizes and times, and only uses the
// samples to tell copies and backups from different files, and binary kinds from text.
import ./blocks
import ./catalog { File, FileId }
import ./ceilings
import ./empty_files { EmptyFiles }
import ./full_disks
import ./groups
import ./kinds
import ./suspicion { Suspicion }

pub data Suspect { file: FileId, suspicion: Suspicion, has_usual_size: Bool }

spec fn has_each_multiple(files: [File], suspects: [Suspect]) -> Bool {
  opaque  // This keeps the survey's proofs quick.
  every id, file in files {
    if file.size > 0 and file.size % 4096 == 0 and not kinds.has_fixed_size(files, file) {
      suspects.any(suspect => suspect.file == id)
    }
  }
}

// The files in `left_out` are never suspected, and only help to show when a disk was full.
pub fn find(files: [File], left_out: [File] = []) -> List<Suspect> {
  // A kind of file that's always the same size is never suspected.
  claim every suspect in result { not kinds.has_fixed_size(files, files[suspect.file]) }

  // No other kind is let off, so each of their files that ends at a block gets a look.
  claim has_each_multiple(files, result)

  // Nor does one file make its own size a usual one.
  claim every suspect in result {
    if kinds.is_alone(files, files[suspect.file]) { not suspect.has_usual_size }
  }

  claim every suspect in result {
    if suspect.suspicion.cause is :disk_full(period) {
      full_disks.can_blame(files + left_out, suspect.file, period)
    }
  }

  claim every suspect in result { suspect.suspicion.cause.explains(files[suspect.file].size) }

  varieties = kinds.varieties(files)
  candidates = kinds.without_fixed_size(files, varieties)
  profiles = kinds.profiles(files)
  empty = EmptyFiles.new(files)
  all_groups = groups.by_kind_and_folder(files, candidates)
  at_block = blocks.find(files, all_groups, profiles)
  at_ceiling = ceilings.find(files, all_groups, at_block)
  on_full_disk = find_on_full_disks(files, candidates, left_out)

  var suspects = List<Suspect>()
  for at, id in candidates {
    invariant every suspect in suspects {
      0 <= suspect.file < files.size and not kinds.has_fixed_size(files, files[suspect.file])
    }

    invariant every suspect in suspects {
      if kinds.is_alone(files, files[suspect.file]) { not suspect.has_usual_size }
    }

    // This step keeps the proof quick.
    invariant every suspect in suspects {
      suspect.suspicion.cause.explains(files[suspect.file].size)
    }

    invariant every done in candidates[..at] {
      if files[done].size > 0 and files[done].size % 4096 == 0 {
        suspects.any(suspect => suspect.file == done)
      }
    }

    file = files[id]
    hint = if file.size == 0 { empty.suspect(file) } else { blocks.hint(file.size) }
    options = [at_ceiling.get(id), on_full_disk.get(id), at_block.get(id), hint]
    var suspicion = choose(options) else continue

    // One cut file mustn't make suspects of all the whole ones of a kind with a fixed size.
    has_usual_size =
      varieties[file.kind] is :many_sizes and profiles[file.kind].usual_size == file.size
    if has_usual_size { suspicion.strength = :weak }
    suspects.push(Suspect { file: id, suspicion, has_usual_size })
  }

  suspects
}

// A disk is full for every kind or for none. A photo that was left out still shows that there was
// room, or that there wasn't.
fn find_on_full_disks(
  files: [File],
  candidates: [FileId],
  left_out: [File],
) -> Map<FileId, Suspicion> {
  if left_out.is_empty() { return full_disks.find(files, candidates) }  // This saves a copy.

  others = kinds.without_fixed_size(left_out, kinds.varieties(left_out))
  full_disks.find(files + left_out, candidates + others.map(id => files.size + id))
}

// Returns the first strong suspicion, or else the first weak one.
fn choose(options: [Suspicion?]) -> Suspicion? {
  raised = options.filter_map(option => option)
  raised.first_where(suspicion => suspicion.strength is :strong) else raised.first()
}
