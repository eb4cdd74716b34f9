import system { FakeDisk }

with Fs, Disk, FileInfo, FileControl = FakeDisk.new()

test "a file that's removed as the walk reaches it isn't counted" {
  Fs.files["jobs/gone.dwg"] = List.filled(4096, u8(1))
  Fs.files["jobs/kept.dwg"] = List.filled(501, u8(1))
  top = io.Folder.open_to_read("jobs")
  if each(true, false) {
    FileInfo.stat.answer_next(:failed(:missing))
  } else {
    Disk.open.answer_next(:failed(:missing))
  }

  var walk = Walk { inventory: Inventory {}, folder_numbers: [0] }
  walk.add_tree(Tree { number: 0, top: take top, disk: 0 })
  expect walk.inventory.files.map(file => file.path) == ["kept.dwg"]
  expect walk.inventory.problems.is_empty()
}
