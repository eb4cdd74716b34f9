import system { FakeDisk }

with Fs, Disk, FileInfo, FileControl = FakeDisk.new()

test "a file that's removed as the walk reaches it isn't counted" {
  Fs.files["jobs/gone.dwg"] = List.filled(4096, u8(1))
  Fs.files["jobs/kept.dwg"] = List.filled(501, u8(1))
  top = io.Folder.open_to_read("jobs")
  if each(true, false) {
    FileInfo.stat.answer_next(:failed(:missing))
  } else {
    Disk.open.answer_next(:failed(:missing))
  }

  var walk = Walk { inventory: Inventory {}, folder_numbers: [0] }
  walk.add_tree(Tree { number: 0, top: take top, disk: 0 })
  expect walk.inventory.files.map(file => file.path) == ["kept.dwg"]
  expect walk.inventory.problems.is_empty()
}

test "files have the same folder exactly when they're directly in one" {
  paths: List<Text> = ["a/1", "a/m/1", "a/m/n/1", "a/m/z", "a/n/1", "a/z", "b/1", "b/m/1", "b/z"]
  for path in paths { Fs.files[path] = [] }
  roots: List<Path> = each(["a", "b"], ["a/m", "b", "a"])
  inventory = take_inventory(roots)
  expect inventory.files.map(file => inventory.name_of(file)).sorted() == paths

  for file in inventory.files {
    for other in inventory.files {
      expect (file.folder == other.folder)
        == (inventory.name_of(file).cut_last('/').0 == inventory.name_of(other).cut_last('/').0)
    }
  }
}

fn inventory_of(list: Text, is_deep: Bool = false) -> Inventory {
  take_inventory(["jobs"], is_deep, only: selection.parse([list]) else panic("a wrong list"))
}

test "a file of another kind is left out unopened, and a folder is entered whatever it's called" {
  others: List<Text> = ["._plan.dwg", "dwg", "old.dwg/notes.txt", "site.jpg"]
  for path in others { Fs.files["jobs/{path}"] = List.filled(5003, u8(0)) }
  Fs.files["jobs/site.zip/plan.DWG"] = List.filled(501, u8(1))
  for path in others { file_details.chmod(system.any_path("jobs/{path}"), 0) }
  opened_before = Disk.open.calls.size

  inventory = inventory_of("dwg", is_deep: each(false, true))
  expect inventory.files.map(file => file.path) == ["site.zip/plan.DWG"]
  expect inventory.left_out.map(file => file.path) == others
  expect inventory.problems.is_empty()
  expect Disk.open.calls.size == opened_before + 4  // the three folders and the drawing
}

test "a file of another kind is still a problem if its size and time can't be looked up" {
  Fs.files["jobs/site.jpg"] = [1]
  Fs.denied = ["jobs/site.jpg"]
  expect inventory_of("dwg").problems.keys()
    == [io.Error { path: "jobs/site.jpg", reason: :denied }]
}

test "a hard-linked file is surveyed if any of its names is selected, and counts once either way" {
  Fs.files["jobs/a.bak"] = List.filled(501, u8(1))
  file_details.make_hard_link("jobs/a.bak", "jobs/b.dwg")
  file_details.make_hard_link("jobs/a.bak", "jobs/c.dwg")
  file_details.make_hard_link("jobs/a.bak", "jobs/d.old")

  (list, surveyed, left_out) =
    each(("dwg", "b.dwg", ""), ("old,bak", "a.bak", ""), ("e57", "", "a.bak"))

  inventory = inventory_of(list)
  expect inventory.files.map(file => file.path).join(" ") == surveyed
  expect inventory.left_out.map(file => file.path).join(" ") == left_out
}

type Place = Int where 0 <= it <= 3
type Changes = List<Place> where it.size <= 3
type Images = List<Changes> where it.size <= 8

test "files at a block pass for backups exactly when they have one name and the same bytes" (
  images: Images,
) {
  io.make_folders("jobs")
  contents = images.map(changes => {
    var bytes = List.filled(20_480, u8(1))
    for place in changes { bytes[[4096, 4100, 4128, 20_447][place]] += 1 }
    bytes
  })

  for n, bytes in contents { Fs.files["jobs/{n}/cutter.img"] = bytes }
  files = take_inventory(["jobs"]).files
  for a, file in files {
    for b, other in files {
      expect file.is_backup_of(other) == (contents[a] == contents[b])
    }
  }
}
