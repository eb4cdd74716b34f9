// The groups of files in which the survey looks for a pattern.
import ./catalog { File, FileId }

pub data Group {
  members: List<FileId>,
  is_one_folder: Bool,
  // In rising order. Copies of one file count once, since an attachment that was saved three times
  // isn't a pileup.
  sizes: List<Size>,
}

// Groups the files by kind within a folder, by kind, by folder, and all together. An upload form
// shows in one folder, but mail that was filed by job only shows across them.
pub fn by_kind_and_folder(files: [File], ids: [FileId]) -> List<Group> {
  keys = files.map(file => file.content_key())
  rising = ids.sorted_by(id => keys[id])
  var members = rising.group_by(id => (files[id].folder, copy files[id].kind)).values()
  members += rising.group_by(id => copy files[id].kind).values()
  members += rising.group_by(id => files[id].folder).values()
  members.push(rising)
  members.map(group => Group {
    members: group,
    is_one_folder: group.all(id => files[id].folder == files[group[0]].folder),
    sizes: group.chunks_by(id => keys[id]).map(copies => files[copies[0]].size),
  })
}
