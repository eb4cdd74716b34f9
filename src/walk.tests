import system { FakeDisk }

with Fs, Disk, FileInfo, FileControl = FakeDisk.new()

test "a file that's removed as the walk reaches it isn't counted" {
  Fs.files["jobs/gone.dwg"] = List.filled(4096, u8(1))
  Fs.files["jobs/kept.dwg"] = List.filled(501, u8(1))
  top = io.Folder.open_to_read("jobs")
  if each(true, false) {
    FileInfo.stat.answer_next(:failed(:missing))
  } else {
    Disk.open.answer_next(:failed(:missing))
  }

  var walk = Walk { inventory: Inventory {}, folder_numbers: [0] }
  walk.add_tree(Tree { number: 0, top: take top, disk: 0 })
  expect walk.inventory.files.map(file => file.path) == ["kept.dwg"]
  expect walk.inventory.problems.is_empty()
}

test "files have the same folder exactly when they're directly in one" {
  paths: List<Text> = ["a/1", "a/m/1", "a/m/n/1", "a/m/z", "a/n/1", "a/z", "b/1", "b/m/1", "b/z"]
  for path in paths { Fs.files[path] = [] }
  roots: List<Path> = each(["a", "b"], ["a/m", "b", "a"])
  inventory = take_inventory(roots)
  expect inventory.files.map(file => inventory.name_of(file)).sorted() == paths

  for file in inventory.files {
    for other in inventory.files {
      expect (file.folder == other.folder)
        == (inventory.name_of(file).cut_last('/').0 == inventory.name_of(other).cut_last('/').0)
    }
  }
}
