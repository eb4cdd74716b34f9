// Finds the sizes at which files pile up, as they do when an upload limit cuts them.
import ./catalog { File, FileId }
import ./groups { Group }
import ./kinds { smallest_block }
import ./suspicion { Strength, Suspicion }

// Smaller files have the same size by chance too often, and no limit is that low.
const lowest_limit = 4096
const smallest_pile = 3

// A form's limit may include the request's headers, which leaves each file a little short of it.
const overhead = 1024

// The limits that people choose, in rising order.
const customary_limits: List<Size> = list_customary_limits()

fn list_customary_limits() -> List<Size> {
  units = [1_000_000, 1_024_000, 1 << 20, 1_000_000_000, 1 << 30]
  counts = [
    1, 2, 3, 4, 5, 8, 10, 15, 16, 20, 25, 30, 32, 40, 50, 64, 100, 128, 200, 250, 256, 500, 512,
  ]
  var limits = List<Size>()
  for unit in units {
    for count in counts { limits.push(unit * count) }
  }

  limits.sorted()
}

// Returns the customary limit that a size is at, or just under.
fn customary_limit(size: Size) -> Size? {
  limit = try customary_limits.get(customary_limits.partition_point(each => each < size))
  if limit - size <= overhead { limit } else { none }
}

// Returns the limit that would explain a file of this size.
fn limit_for(size: Size) -> Size { customary_limit(size) else size }

// The files of one group that one limit would explain.
type Pile {
  limit: Size,
  largest: Size,
  count: Int,
  smaller: Int,  // how many of the group's other files are below the pile,
  larger: Int,   // above it,
  nearby: Int,   // and close to it on either side
}

// `has_steps` says that most of the group's sizes end at a block.
fn Pile.strength(self, has_steps: Bool) -> Strength? {
  if @limit < lowest_limit { return none }
  is_customary = customary_limit(@limit) == @limit

  // Where transfers stopped at one block or another, some block has to be the highest.
  is_at_top = @larger * 2 <= @count and not (has_steps and @limit % smallest_block == 0)
  if @count >= smallest_pile and @count > @nearby {
    // With nothing below it, an odd size may just be what this folder's files always have.
    return if is_customary or (is_at_top and @smaller > 0) { :strong } else { :weak }
  }

  // One file is enough if it hits the limit exactly. A FAT32 stick stops one byte short of 4 GiB.
  if not is_customary or @largest < @limit - 1 { return none }
  if is_at_top { :strong } else { :weak }
}

// `sizes` is in rising order.
fn piles(sizes: [Size]) -> List<Pile> {
  var found = List<Pile>(), smaller = 0
  for pile in sizes.chunks_by(size => limit_for(size)) {
    limit = limit_for(pile[0])
    reach = min(limit / 256, 8 * overhead)
    within_reach = sizes.partition_point(size => size <= limit + reach)
      - sizes.partition_point(size => size < limit - reach)
    found.push(Pile {
      limit,
      largest: pile[pile.size - 1],
      count: pile.size,
      smaller,
      larger: sizes.size - smaller - pile.size,
      nearby: within_reach - pile.size,
    })

    smaller += pile.size
  }

  found
}

fn mostly_ends_at_blocks(sizes: [Size]) -> Bool {
  different = sizes.filter(size => size > 0).chunks_by(size => size).map(same => same[0])
  at_block = different.count(size => size % smallest_block == 0)
  at_block >= 3 and at_block * 2 > different.size
}

pub fn find(files: [File], all_groups: [Group]) -> Map<FileId, Suspicion> {
  var found = Map<FileId, Suspicion>()
  for group in all_groups {
    has_steps = mostly_ends_at_blocks(group.sizes)
    strengths = Map.of_pairs(
      piles(group.sizes).filter_map(pile => (pile.limit, try pile.strength(has_steps)))
    )
    if strengths.is_empty() { continue }
    for id in group.members {
      limit = limit_for(files[id].size)
      strength = strengths.get(limit) else continue
      if strength is :strong or not found.has(id) {
        found[id] = Suspicion { cause: :upload_limit(limit), strength }
      }
    }
  }

  found
}
