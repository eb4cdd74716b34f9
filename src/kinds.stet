// What sizes are normal for each kind of file.
import ./catalog { File, FileId }

// Returns the files whose kind comes in more than one size. Only these may be suspected.
pub fn of_varied_kinds(files: [File]) -> List<FileId> {
  var first_sizes = Map<Text, Size>(), varied = Set<Text>()
  for file in files {
    if first_sizes.get_or_insert(file.kind, file.size) != file.size { varied.add(file.kind) }
  }

  var ids = List<FileId>()
  for id, file in files {
    if varied.has(file.kind) { ids.push(id) }
  }

  ids
}
