// Sorts files by how they begin. Files from one template all begin alike, and there are too many
// pairs of them to try. So, as in a quicksort, each is compared with one pivot, and only those that
// part from it in the same way meet again.
import io
import ./catalog { FileId }
import ./failures { check_unchanged, names_every_failure }
import ./samples
import ./walk { Inventory }

const largest_read = 1 << 18
const most_parting_bytes = 32

// Files whose first `shared` bytes are the same.
pub data Group { ids: List<FileId>, shared: Int }

pub data Member {
  file: FileId,
  shared: Int,     // how many of its first bytes are known to be the pivot's
  next: List<u8>,  // the bytes with which it parts from the pivot, if it does
}

// Its user takes one group after another, and splits those that are worth reading.
pub type Sorter { groups: List<Group>, pub readonly problems: Set<io.Error> = Set() }

pub fn Sorter.new(alike: [List<FileId>], shared: Int) -> Sorter {
  Sorter { groups: alike.map(ids => Group { ids, shared }) }
}

pub fn Sorter.next_group(edit self) -> Group? { @groups.pop() }

// Compares each of the group's files with a pivot, and returns them in the same order. Those that
// part from it come round again in smaller groups. A file that can't be read or has changed is left
// out. If that's the pivot, this returns none, and all the others come round again.
//
// `lengths` says how much of each file is to be matched. `shortest` and `longest` are the lengths
// of the files whose matches are wanted.
pub fn Sorter.split(
  edit self,
  inventory: Inventory,
  group: Group,
  lengths: [Size],
  shortest: Size,
  longest: Size,
) -> List<Member>? {
  claim names_every_failure(@problems)
  claim every problem in old @problems { @problems.has(problem) }

  pivot = group.ids[group.ids.size / 2]
  round = Round { pivot, shared: group.shared, shortest, longest }
  members = @compare_each(inventory, group.ids, round, lengths) else {
    @groups.push(Group { ids: group.ids.filter(id => id != pivot), shared: group.shared })
    return none
  }

  @groups += regroup(members)
  members
}

// What it takes to compare one group.
type Round { pivot: FileId, shared: Int, shortest: Size, longest: Size }

fn Sorter.compare_each(
  edit self,
  inventory: Inventory,
  ids: [FileId],
  round: Round,
  lengths: [Size],
) -> List<Member>? {
  claim names_every_failure(@problems)
  claim every problem in old @problems { @problems.has(problem) }

  pivot = inventory.open(inventory.files[round.pivot]) catch e {
    @problems.add(e)
    return none
  }

  var members = List<Member>()
  for id in ids {
    invariant names_every_failure(@problems)

    member = compare_with_pivot(inventory, id, pivot, round, lengths) catch e {
      @problems.add(e)
      if e.path == pivot.name { return none }
      continue
    }

    members.push(member)
  }

  check_unchanged(pivot, inventory.files[round.pivot]) catch e {
    @problems.add(e)
    return none
  }

  members
}

fn compare_with_pivot(
  inventory: Inventory,
  id: FileId,
  pivot: io.File,
  round: Round,
  lengths: [Size],
) -> Member {
  // It hides no failure, and has none of its own.
  claim every samples.read_part failed e { fails e }
  claim succeeds == names_every_failure(Set())
  claim every problem: io.Error {
    if fails problem { names_every_failure(Set.of([problem])) }
  }

  end = min(lengths[id], round.longest)
  if id == round.pivot { return Member { file: id, shared: end, next: [] } }

  opened = inventory.open(inventory.files[id])
  shared = first_difference(opened, pivot, round.shared, min(end, lengths[round.pivot]))

  // More bytes split the group further, but those past a suspect's end could lose it a copy.
  count = if shared == end { 0 } else { (round.shortest - shared).clamp(1, most_parting_bytes) }
  next = samples.read_part(opened, shared, count)
  check_unchanged(opened, inventory.files[id])
  Member { file: id, shared, next }
}

// Returns `to` if there's none. Most files differ at once, so the reads start small.
fn first_difference(a: io.File, b: io.File, from: Int, to: Int) -> Int {
  claim every io.File.read_exact failed e { fails e }
  claim every samples.read_part failed e { fails e }

  var at = from, count = 256
  while at < to {
    size = min(count, to - at)
    (ours, theirs) = (samples.read_part(a, at, size), samples.read_part(b, at, size))
    if ours != theirs {
      for offset, byte in ours {
        if byte != theirs[offset] { return at + offset }
      }
    }

    at += size
    count = min(4 * count, largest_read)
  }

  to
}

// Groups the members that part from the pivot in the same way.
fn regroup(members: [Member]) -> List<Group> {
  members
    .filter(member => not member.next.is_empty())
    .group_by(member => (member.shared, copy member.next))
    .map(((shared, next), alike) => Group {
      ids: alike.map(member => member.file),
      shared: shared + next.size,
    })
}
