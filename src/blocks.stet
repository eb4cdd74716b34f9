// Finds sizes that are unlikely multiples of a block, as they are when a transfer is interrupted.
import ./catalog { File, FileId }
import ./groups { Group }
import ./kinds { Profile }
import ./suspicion { Suspicion }
import ./thresholds { smallest_block }

const blocks: List<Size> = List.filled_by(9, doublings => Size(smallest_block << doublings))

// How often a survey of whole files may see a pattern in any of its groups, by chance.
const false_alarm_rate = 0.001

// The multiples of one block among a group's different sizes.
type Pattern {
  block: Size,
  sizes: Int,
  multiples: Int,
  expected: F64,  // how many multiples there would be by chance
} where block >= smallest_block

fn measure(files: [File], group: Group, profiles: Map<Text, Profile>, block: Size) -> Pattern {
  var pattern = Pattern { block, sizes: 0, multiples: 0, expected: 0.0 }
  for same_size in group.members.chunks_by(id => files[id].size) {
    file = files[same_size[0]]
    if file.size < block { continue }
    chance = profiles[file.kind].chance_of_multiple(block)
    if chance == 1.0 { continue }
    pattern.sizes += 1
    pattern.expected += chance
    if file.size % block == 0 { pattern.multiples += 1 }
  }

  pattern
}

// The chance of k multiples or more is at most expected^k / k!. This returns its logarithm.
fn Pattern.log_chance(self) -> F64 {
  var sum = 0.0
  for k in 1..=@multiples { sum += (@expected / F64(k)).ln() }
  sum
}

// A pattern among a folder's photos says nothing about a kind that's often a multiple anyway.
fn Pattern.covers(self, file: File, profile: Profile) -> Bool {
  is_multiple(file.size, @block)
    and profile.chance_of_multiple(@block) * 2.0 <= F64(@multiples) / F64(@sizes)
}

fn is_multiple(size: Size, block: Size) -> Bool { size > 0 and size % block == 0 }

pub fn find(
  files: [File],
  all_groups: [Group],
  profiles: Map<Text, Profile>,
) -> Map<FileId, Suspicion> {
  claim every id, suspicion in result {
    suspicion.cause is :interrupted(_)
      and files.get(id) is some(file)
      and suspicion.cause.explains(file.size)
  }

  var unlikely = List<(Pattern, Int)>()
  for number, group in all_groups {
    for block in blocks {
      if not group.sizes.any(size => is_multiple(size, block)) { break }
      pattern = measure(files, group, profiles, block)
      if pattern.log_chance() < (false_alarm_rate / F64(all_groups.size)).ln() {
        unlikely.push((pattern, number))
      }
    }
  }

  // A file may be in several patterns, and the least likely one names its block. But several cuts
  // in one folder come first, since a wider group may mix transfers that had different blocks.
  unlikely.sort_by(((pattern, number)) => {
    is_one_transfer = pattern.multiples >= 2 and all_groups[number].is_one_folder
    (not is_one_transfer, pattern.log_chance())
  })

  var found = Map<FileId, Suspicion>()
  for (pattern, number) in unlikely {
    for id in all_groups[number].members {
      if not found.has(id) and pattern.covers(files[id], profiles[files[id].kind]) {
        found[id] = Suspicion { cause: :interrupted(pattern.block), strength: :strong }
      }
    }
  }

  found
}

// No other file is blamed on a transfer or a full disk, which backups.may_have_fixed_size relies
// on.
pub fn ends_at_block(size: Size) -> Bool { size % smallest_block == 0 }

// Any file with data that ends at a block is worth a look, whatever its neighbors' sizes.
pub fn hint(size: Size) -> Suspicion? {
  if size == 0 or not ends_at_block(size) { return none }
  Suspicion { cause: :interrupted(smallest_block), strength: :weak }
}
