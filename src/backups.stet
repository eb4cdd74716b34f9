// Tells a file's backups from different files that have the same name, size and sample. That takes
// reading them in full, and a named folder is often all backups, so it's only done where it
// matters.
import io
import ./blanks
import ./blocks
import ./catalog { File, FileId }
import ./ceilings
import ./failures { names_every_failure }
import ./kinds
import ./padding
import ./pivots { Sorter }
import ./thresholds { smallest_block }
import ./walk { Inventory }

pub data Versions {
  by_file: Map<FileId, FileId>,  // the same for two files only if all their bytes are
  problems: Set<io.Error>,
}

// A file that can't be read or has changed is a version of its own.
pub fn find_versions(inventory: Inventory) -> Versions {
  claim names_every_failure(result.problems)

  // No file that was left out is opened.
  claim before io.Folder.open(_, path) { inventory.surveys(path) }

  files = inventory.files
  sizes = files.map(file => file.size)
  alike = worth_comparing(files)
  var by_file = Map.of(alike.flat_map(ids => copy ids), id => (id, id))
  var sorter = Sorter.new(alike, shared: 0)
  while sorter.next_group() is some(group) {
    if group.ids.size < 2 or files[group.ids[0]].sample is none { continue }
    size = sizes[group.ids[0]]
    members = sorter.split(inventory, group, sizes, shortest: size, longest: size) else continue
    same = members.filter(member => member.shared == size)
    for member in same { by_file[member.file] = same[0].file }
  }

  Versions { by_file, problems: sorter.problems }
}

// Groups the files that pass for backups, where it may matter to the report whether they are.
fn worth_comparing(files: [File]) -> List<List<FileId>> {
  unsure = may_have_fixed_size(files).union(padding.unsure_kinds(files))
  List
    .filled_by(files.size, id => id)
    .filter(id => unsure.has(files[id].kind) and files[id].size >= smallest_block)
    .group_by(id => files[id].backup_key())
    .values()
}

// Returns the kinds that seem to be one file and its backups, if there's anything that the survey
// could list that file for. It has to allow for every reason to list a file, or one of a fixed size
// could be listed. It mustn't depend on --deep, or it could change the survey by size.
fn may_have_fixed_size(files: [File]) -> Set<Text> {
  varieties = kinds.varieties(files)
  var by_kind = Map<Text, Int>(), by_size = Map<Size, Int>(), by_head = Map<u64, Int>()
  for file in files {
    if varieties[file.kind] is :one_file { by_kind.increment(file.kind) }
    by_size.increment(file.size)
    if file.sample is some(sample) { by_head.increment(sample.head_hash) }
  }

  var found = Set<Text>()
  for file in files {
    count = by_kind.get(file.kind) else continue
    if count == 1 { continue }

    // A file can only have a copy if another shares its head. It can't lack an ending, since its
    // kind has no other file to teach one.
    may_be_listed = blocks.ends_at_block(file.size)
      or ceilings.may_be_at_limit(file.size, is_size_shared: by_size[file.size] > count)
      or (file.sample is some(sample)
        and (blanks.may_have_tail(sample) or by_head[sample.head_hash] > count))
    if may_be_listed { found.add(file.kind) }
  }

  found
}
