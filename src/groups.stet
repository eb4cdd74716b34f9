// The groups of files in which the survey looks for a pattern.
import ./catalog { File, FileId }

pub data Group {
  members: List<FileId>,
  sizes: List<Size>,  // in rising order
}

// Groups the files by kind within a folder, by kind, by folder, and all together. An upload form
// shows in one folder, but mail that was filed by job only shows across them.
pub fn by_kind_and_folder(files: [File], ids: [FileId]) -> List<Group> {
  rising = ids.sorted_by(id => files[id].size)
  var members = rising.group_by(id => (files[id].folder, copy files[id].kind)).values()
  members += rising.group_by(id => copy files[id].kind).values()
  members += rising.group_by(id => files[id].folder).values()
  members.push(rising)
  members.map(group => Group { members: group, sizes: group.map(id => files[id].size) })
}
