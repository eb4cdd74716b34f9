// Works out which files begin with which, when nearly any file may be a suspect. This only proposes
// copies. Each is compared in full before it's offered.
import io
import ./catalog { FileId }
import ./failures { names_every_failure }
import ./pivots { Group, Member, Sorter }
import ./thresholds { head_size }
import ./walk { Inventory }

// Each suspect is a beginning of one pivot, and so of each member that shares as much with that.
pub data Family {
  suspects: List<FileId>,  // with the shortest first
  members: List<Member>,   // with the longest first, and then in the order of the walk
}

pub data Lookalikes { families: List<Family>, problems: Set<io.Error> }

// `lengths` says how much of each file is to be matched. A suspect has to fill a sample's head.
pub fn find(inventory: Inventory, suspects: Set<FileId>, lengths: [Size]) -> Lookalikes {
  require suspects.all(id => lengths[id] >= head_size)
  claim names_every_failure(result.problems)

  var by_head = Map<u64, List<FileId>>()
  for id in lengths.sorted_indexes((a, b) => a > b) {
    sample = inventory.files[id].sample else continue
    by_head.get_or_insert(sample.head_hash, []).push(id)
  }

  var families = List<Family>(), sorter = Sorter.new(by_head.values(), shared: head_size)
  while sorter.next_group() is some(group) {
    invariant names_every_failure(sorter.problems)

    // Nothing is read unless a suspect may have a longer copy. A file and its backups have none.
    sought = group.ids.filter(id => suspects.has(id) and lengths[id] < lengths[group.ids[0]])
    shortest = lengths[sought.last() else continue]
    long_enough = Group { ..group, ids: group.ids.filter(id => lengths[id] >= shortest) }
    members = sorter.split(inventory, long_enough, lengths, shortest, longest: lengths[sought[0]])
      else continue

    beginnings = members
      .filter(member => suspects.has(member.file) and member.shared == lengths[member.file])
      .map(member => member.file)
    families.push(Family { suspects: beginnings.reversed(), members })
  }

  Lookalikes { families, problems: sorter.problems }
}
