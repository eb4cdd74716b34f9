// Finds the regular files below the folders that the user named.
import file_details
import file_trees
import io
import system
import ./backups
import ./blanks
import ./catalog { File }
import ./samples { Sample }
import ./selection { Selection }

pub data Inventory {
  roots: List<Path> = [],  // the folders on the command line
  is_deep: Bool = false,   // whether every file is to be judged by its contents
  only: Selection = Selection.everything(),
  files: List<File> = [],
  left_out: List<File> = [],  // the files of other kinds, which have no samples
  problems: Set<io.Error> = Set(),
  other_disks: List<Text> = [],  // the mount points that weren't walked
}

// Spells the name as io.Folder does, so that a file has one name in the report and in a failure.
pub fn Inventory.name_of(self, file: File) -> Text {
  root = @roots[file.root].display()
  if root == "." { copy file.path } else { "{root.trim_suffix("/")}/{file.path}" }
}

// Whether it's the path of a file that's surveyed, and so may be opened.
pub spec fn Inventory.surveys(self, path: Str) -> Bool { @files.any(file => file.path == path) }

// Follows no link below the root, even one that has been swapped in since the walk.
pub fn Inventory.open(self, file: File) -> io.File {
  claim if succeeds { result.name == @name_of(file) }

  io.Folder.open_to_read(@roots[file.root]).open(file.path)
}

// Linux only tells a file's owner, and only on a local disk. Otherwise this returns false.
pub fn Inventory.is_being_written(self, file: File) -> Bool {
  io.Folder.open_to_read(@roots[file.root]).is_open_for_writing(file.path) == true
}

// Whether the file has been written to, replaced or removed since the walk.
pub fn Inventory.has_changed(self, file: File) -> Bool {
  top = io.Folder.open_to_read(@roots[file.root])
  file.has_changed(file_details.metadata_in(top, file.path) else return true)
}

// One of the folders on the command line.
type Tree { number: Int, top: io.Folder, disk: Int }

type Walk {
  inventory: Inventory,
  // Folders and hard-linked files, by disk and inode. A file that was counted once for each of its
  // names would look like a pileup.
  seen: Set<(Int, Int)> = Set(),
  mount_points: Map<(Int, Int), Text> = Map(),
  // Hard-linked files of other kinds, which may yet turn up under a name that's to be surveyed.
  other_links: Map<(Int, Int), File> = Map(),
  folder_numbers: List<Int> = [],  // the folders above the current entry, from the top down
}

// Whether none of the walk's calls to the disk has failed.
spec fn has_read_everything() -> Bool {
  io.Folder.open_to_read never failed
    and io.Folder.open never failed
    and file_details.metadata_of<io.Folder> never failed
    and file_details.metadata_of<io.File> never failed
    and file_trees.walk_in never failed
    and file_trees.metadata_of never failed
    and file_trees.open_entry never failed
    and io.File.read_exact never failed
    and samples.read_sample never failed
    and blanks.measure_tail never failed
    and Walk.visit never failed
}

// Whether the files to be surveyed are all of the selected kinds, and none that's left out is.
spec fn Inventory.is_split_by(self, only: Selection) -> Bool {
  (every file in @files { only.includes(file.kind) })
    and every file in @left_out { not only.includes(file.kind) }
}

spec fn Walk.is_split_by(self, only: Selection) -> Bool {
  @inventory.only == only
    and @inventory.is_split_by(only)
    and every _, file in @other_links { not only.includes(file.kind) }
}

// Fails if one of `roots` isn't a folder. Anything that can't be read is a problem in the result.
pub fn take_inventory(
  roots: [Path],
  is_deep: Bool = false,
  only: Selection = Selection.everything(),
) -> Inventory {
  claim if succeeds and result.problems.is_empty() { has_read_everything() }

  // No file of another kind is opened, or handed on to be surveyed.
  claim before file_trees.open_entry(entry) {
    only.includes(catalog.kind_of(system.decode_file_name(entry.name)))
  }

  claim before backups.find_versions(inventory) { inventory.is_split_by(only) }
  claim never uses io.Folder.open except [backups.find_versions]
  claim if succeeds { result.is_split_by(only) }

  // A new way to read has to be added to `has_read_everything` too.
  claim never uses files except [
    io.Folder.open_to_read,
    io.Folder.open,
    file_details.metadata_of,
    file_trees.walk_in,
    file_trees.metadata_of,
    file_trees.open_entry,
    io.File.read_exact,
  ]

  var walk = Walk { inventory: Inventory { roots: copy roots, is_deep, only } }
  for number, root in roots {
    // This step keeps the proof quick.
    invariant if walk.inventory.problems.is_empty() { has_read_everything() }
    invariant walk.is_split_by(only)

    walk.add_root(number, root) catch e {
      if e.reason is :missing | :not_folder { fail e }
      walk.inventory.problems.add(e)
    }
  }

  for identity, name in walk.mount_points {
    if not walk.seen.has(identity) { walk.inventory.other_disks.push(name) }
  }

  for identity, file in walk.other_links {
    invariant walk.is_split_by(only)

    if not walk.seen.has(identity) { walk.inventory.left_out.push(file) }
  }

  versions = backups.find_versions(walk.inventory)
  for id, version in versions.by_file { walk.inventory.files[id].version = version }
  walk.inventory.problems.add_all(versions.problems)
  take walk.inventory
}

fn Walk.add_root(edit self, number: Int, root: Path) {
  top = io.Folder.open_to_read(root)
  details = file_details.metadata_of(top)
  if @enter_folder((details.device, details.inode), depth: 0) {
    @add_tree(Tree { number, top: take top, disk: details.device })
  }
}

// Returns false if the folder has been walked already.
fn Walk.enter_folder(edit self, identity: (Int, Int), depth: Int) -> Bool {
  if not @seen.add(identity) { return false }
  @folder_numbers.truncate(depth)
  @folder_numbers.push(@seen.size)
  true
}

fn Walk.add_tree(edit self, tree: Tree) {
  claim if succeeds and @inventory.problems.is_empty() { has_read_everything() }
  claim if @inventory.problems.is_empty() { (old @inventory.problems).is_empty() }
  claim if (old self).is_split_by(old @inventory.only) { @is_split_by(old @inventory.only) }

  file_trees.walk_in(tree.top, entry => {
    path = system.decode_file_name(entry.relative_path)
    @visit(tree, entry, path) catch e {
      @inventory.problems.add(tree.top.error(path, e.reason))
      :skip
    }
  })
}

fn Walk.visit(
  edit self,
  tree: Tree,
  entry: file_trees.WalkEntry,
  path: Str,
) -> file_trees.WalkAction {
  // A folder that couldn't be listed is a failure too.
  claim if entry.event is :failed(_) { fails }

  // Whatever else fails is recorded.
  claim if succeeds and @inventory.problems.is_empty() { has_read_everything() }
  claim if @inventory.problems.is_empty() { (old @inventory.problems).is_empty() }

  // Each file goes where its kind belongs.
  claim if (old self).is_split_by(old @inventory.only) { @is_split_by(old @inventory.only) }

  match entry.event {
    :found(_) => {}
    :leaving(_) => return :skip
    :failed(reason) => fail tree.top.error(path, reason)
  }

  details = file_trees.metadata_of(entry) else return :skip  // It has just been removed.
  identity = (details.device, details.inode)
  if details.kind is :folder {
    if details.device != tree.disk {
      @mount_points[identity] = tree.top.name_of(path)
    } else if @enter_folder(identity, entry.depth) {
      return :enter
    }
  } else if details.kind is :file {
    kind = catalog.kind_of(system.decode_file_name(entry.name))
    is_selected = @inventory.only.includes(kind)
    if is_selected and details.links != 1 and not @seen.add(identity) { return :skip }
    size = Size.of(details.size) else fail tree.top.error(path, :too_large)

    // The size of a file that can't be read still counts.
    var sample: Sample? = none, blank_tail: Size = 0
    if is_selected and size > 0 {
      {
        file = file_trees.open_entry(entry) else return :skip  // It has just been removed.
        sample = samples.read_sample(file, size)
        if @inventory.is_deep and sample?.tail.last() == 0 {
          blank_tail = blanks.measure_tail(file, size)
        }
      } catch e {
        @inventory.problems.add(tree.top.error(path, e.reason))
      }
    }

    found = File {
      root: tree.number,
      path,
      folder: @folder_numbers[entry.depth - 1],
      disk: tree.disk,
      kind,
      size,
      modified: details.modified,
      changed: details.changed,
      sample,
      blank_tail,
    }

    if is_selected {
      @inventory.files.push(found)
    } else if details.links == 1 {
      @inventory.left_out.push(found)
    } else if not @other_links.has(identity) {
      @other_links[identity] = found
    }
  }

  :skip
}
