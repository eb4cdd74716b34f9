// Works out which files begin with which, when nearly any file may be a suspect. Files from one
// template all begin alike, and there are too many pairs of them to try. So, as in a quicksort,
// each is compared with one pivot, and only those that part from it in the same way meet again.
// This only proposes copies. Each is compared in full before it's offered. Files that are the same
// throughout are found in the same way.
import io
import ./catalog { FileId }
import ./failures { check_unchanged, names_every_failure }
import ./samples { head_size }
import ./walk { Inventory }

const largest_read = 1 << 18
const most_parting_bytes = 32

pub data Member {
  file: FileId,
  shared: Int,     // how many of its first bytes are known to be the pivot's
  next: List<u8>,  // the bytes with which it parts from the pivot, if it does
}

// Each suspect is a beginning of one pivot, and so of each member that shares as much with that.
pub data Family {
  suspects: List<FileId>,  // with the shortest first
  members: List<Member>,   // with the longest first, and then in the order of the walk
}

pub data Lookalikes { families: List<Family> = [], problems: Set<io.Error> = Set() }

// Files whose first `shared` bytes are the same, in the order of a Family's members.
type Group { ids: List<FileId>, shared: Int }

// `lengths` says how much of each file is to be matched. A suspect has to fill a sample's head.
pub fn find(inventory: Inventory, suspects: Set<FileId>, lengths: [Size]) -> Lookalikes {
  require suspects.all(id => lengths[id] >= head_size)
  claim names_every_failure(result.problems)

  var by_head = Map<u64, List<FileId>>()
  for id in lengths.sorted_indexes((a, b) => a > b) {
    sample = inventory.files[id].sample else continue
    by_head.get_or_insert(sample.head_hash, []).push(id)
  }

  var found = Lookalikes {}
  var groups = by_head.values().map(ids => Group { ids, shared: head_size })
  while groups.pop() is some(group) {
    invariant names_every_failure(found.problems)

    // Nothing is read unless a suspect may have a longer copy. A file and its backups have none.
    sought = group.ids.filter(id => suspects.has(id) and lengths[id] < lengths[group.ids[0]])
    shortest = lengths[sought.last() else continue]
    ids = group.ids.filter(id => lengths[id] >= shortest)

    pivot = ids[ids.size / 2]
    round = Round { pivot, shared: group.shared, shortest, longest: lengths[sought[0]] }
    members = found.compare_each(inventory, ids, round, lengths) else {
      groups.push(Group { ids: ids.filter(id => id != pivot), shared: group.shared })
      continue
    }

    beginnings = members
      .filter(member => suspects.has(member.file) and member.shared == lengths[member.file])
      .map(member => member.file)
    groups += regroup(members)
    found.families.push(Family { suspects: beginnings.reversed(), members })
  }

  found
}

pub data Versions {
  by_file: Map<FileId, FileId>,  // the same for two files only if all their bytes are
  problems: Set<io.Error>,
}

// Each list in `alike` has files with one content key. A file that can't be read or has changed is
// a version of its own.
pub fn find_versions(inventory: Inventory, alike: [List<FileId>]) -> Versions {
  claim names_every_failure(result.problems)

  files = inventory.files
  sizes = files.map(file => file.size)
  var by_file = Map.of(alike.flat_map(ids => copy ids), id => (id, id))
  var found = Lookalikes {}, groups = alike.map(ids => Group { ids, shared: 0 })
  while groups.pop() is some(group) {
    if group.ids.size < 2 or files[group.ids[0]].sample is none { continue }
    pivot = group.ids[group.ids.size / 2]
    round = Round { pivot, shared: group.shared, shortest: sizes[pivot], longest: sizes[pivot] }
    members = found.compare_each(inventory, group.ids, round, sizes) else {
      groups.push(Group { ids: group.ids.filter(id => id != pivot), shared: group.shared })
      continue
    }

    for member in members {
      if member.shared == sizes[pivot] { by_file[member.file] = pivot }
    }

    groups += regroup(members)
  }

  Versions { by_file, problems: found.problems }
}

// Groups the members that part from the pivot in the same way.
fn regroup(members: [Member]) -> List<Group> {
  members
    .filter(member => not member.next.is_empty())
    .group_by(member => (member.shared, copy member.next))
    .map(((shared, next), alike) => Group {
      ids: alike.map(member => member.file),
      shared: shared + next.size,
    })
}

// What it takes to compare one group. `shortest` and `longest` are the lengths of its suspects.
type Round { pivot: FileId, shared: Int, shortest: Size, longest: Size }

// Leaves out a file that can't be read or has changed, and returns none if that's the pivot.
fn Lookalikes.compare_each(
  edit self,
  inventory: Inventory,
  ids: [FileId],
  round: Round,
  lengths: [Size],
) -> List<Member>? {
  claim names_every_failure(@problems)
  claim every problem in old @problems { @problems.has(problem) }

  pivot = inventory.open(inventory.files[round.pivot]) catch e {
    @problems.add(e)
    return none
  }

  var members = List<Member>()
  for id in ids {
    invariant names_every_failure(@problems)

    member = compare_with_pivot(inventory, id, pivot, round, lengths) catch e {
      @problems.add(e)
      if e.path == pivot.name { return none }
      continue
    }

    members.push(member)
  }

  check_unchanged(pivot, inventory.files[round.pivot]) catch e {
    @problems.add(e)
    return none
  }

  members
}

fn compare_with_pivot(
  inventory: Inventory,
  id: FileId,
  pivot: io.File,
  round: Round,
  lengths: [Size],
) -> Member {
  // It hides no failure, and has none of its own.
  claim every samples.read_part failed e { fails e }
  claim succeeds == names_every_failure(Set())
  claim every problem: io.Error {
    if fails problem { names_every_failure(Set.of([problem])) }
  }

  end = min(lengths[id], round.longest)
  if id == round.pivot { return Member { file: id, shared: end, next: [] } }

  opened = inventory.open(inventory.files[id])
  shared = first_difference(opened, pivot, round.shared, min(end, lengths[round.pivot]))

  // More bytes split the group further, but those past a suspect's end could lose it a copy.
  count = if shared == end { 0 } else { (round.shortest - shared).clamp(1, most_parting_bytes) }
  next = samples.read_part(opened, shared, count)
  check_unchanged(opened, inventory.files[id])
  Member { file: id, shared, next }
}

// Returns `to` if there's none. Most files differ at once, so the reads start small.
fn first_difference(a: io.File, b: io.File, from: Int, to: Int) -> Int {
  claim every io.File.read_exact failed e { fails e }
  claim every samples.read_part failed e { fails e }

  var at = from, count = 256
  while at < to {
    size = min(count, to - at)
    (ours, theirs) = (samples.read_part(a, at, size), samples.read_part(b, at, size))
    if ours != theirs {
      for offset, byte in ours {
        if byte != theirs[offset] { return at + offset }
      }
    }

    at += size
    count = min(4 * count, largest_read)
  }

  to
}
