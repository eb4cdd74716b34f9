// Decides, from sizes and times, which files are under suspicion and why.
import ./catalog { File, FileId }
import ./ceilings
import ./groups
import ./kinds
import ./suspicion { Suspicion }

pub data Suspect { file: FileId, suspicion: Suspicion }

pub fn find(files: [File]) -> List<Suspect> {
  candidates = kinds.of_varied_kinds(files)
  at_ceiling = ceilings.find(files, groups.by_kind_and_folder(files, candidates))

  var suspects = List<Suspect>()
  for id in candidates {
    if at_ceiling.get(id) is some(suspicion) { suspects.push(Suspect { file: id, suspicion }) }
  }

  suspects
}
