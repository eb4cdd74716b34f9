// Finds the sizes at which files pile up, as they do when an upload limit cuts them.
import ./catalog { File, FileId }
import ./groups { Group }
import ./suspicion { Strength, Suspicion }
import ./thresholds { lowest_limit, smallest_block }

const smallest_pile = 3

// A form's limit may include the request's headers, which leaves each file a little short of it.
const overhead = 1024

// The limits that people choose, in rising order.
const customary_limits: List<Size> = list_customary_limits()

fn list_customary_limits() -> List<Size> {
  units = [1_000_000, 1_024_000, 1 << 20, 1_000_000_000, 1 << 30]
  counts = [
    1, 2, 3, 4, 5, 8, 10, 15, 16, 20, 25, 30, 32, 40, 50, 64, 100, 128, 200, 250, 256, 500, 512,
  ]
  var limits = List<Size>()
  for unit in units {
    for count in counts { limits.push(unit * count) }
  }

  limits.sorted()
}

// Returns the customary limit that a size is at, or just under.
fn customary_limit(size: Size) -> Size? {
  claim if result is some(found) { size <= found <= size + 1024 and size >= 4096 }

  limit = try customary_limits.get(customary_limits.partition_point(each => each < size))
  if limit - size <= overhead { limit } else { none }
}

// Returns the limit that would explain a file of this size.
fn limit_for(size: Size) -> Size { customary_limit(size) else size }

// No other file is blamed on a limit, which backups.may_have_fixed_size relies on. `is_size_shared`
// says that a different file has the same size, so that there could be a pileup.
pub fn may_be_at_limit(size: Size, is_size_shared: Bool) -> Bool {
  is_size_shared or customary_limit(size) is not none
}

// The files of one group that one limit would explain.
type Pile {
  limit: Size,
  largest: Size,
  count: Int,
  larger: Int,  // how many of the group's other files are above the pile
  nearby: Int,  // how many are close to it, on either side
}

// Returns how well the pile speaks for a limit having cut one of its files. `is_among_steps` says
// that most of the sizes around that file end at a block. Then some of them are bound to be equal,
// and one has to be the highest. `fits_transfer` says that the file is among unlikely multiples of
// a block.
fn Pile.strength(self, is_among_steps: Bool, fits_transfer: Bool) -> Strength? {
  if @limit < lowest_limit { return none }
  is_customary = customary_limit(@limit) == @limit
  is_at_top = @larger * 2 <= @count
  if @count >= smallest_pile and @count > @nearby {
    is_round = @limit % smallest_block == 0 or @limit % 1000 == 0
    return if is_customary or ((is_round or is_at_top) and not is_among_steps) {
      :strong
    } else {
      :weak
    }
  }

  // One file is enough if it hits the limit exactly. A FAT32 stick stops one byte short of 4 GiB.
  if not is_customary or @largest < @limit - 1 { return none }
  if not is_among_steps {
    return if is_at_top { :strong } else { :weak }
  }

  // Among steps it has to be the largest, and not just the longest file of an interrupted transfer.
  if @larger == 0 and not (@count == 1 and fits_transfer) { :strong } else { :weak }
}

// `sizes` is in rising order.
fn piles(sizes: [Size]) -> List<Pile> {
  var found = List<Pile>(), smaller = 0
  for pile in sizes.chunks_by(size => limit_for(size)) {
    limit = limit_for(pile[0])
    reach = min(limit / 256, 8 * overhead)
    within_reach = sizes.partition_point(size => size <= limit + reach)
      - sizes.partition_point(size => size < limit - reach)
    found.push(Pile {
      limit,
      largest: pile[pile.size - 1],
      count: pile.size,
      larger: sizes.size - smaller - pile.size,
      nearby: within_reach - pile.size,
    })

    smaller += pile.size
  }

  found
}

fn mostly_ends_at_blocks(sizes: [Size]) -> Bool {
  different = sizes.filter(size => size > 0).chunks_by(size => size).map(same => same[0])
  at_block = different.count(size => size % smallest_block == 0)
  at_block >= 3 and at_block * 2 > different.size
}

// `at_block` has the files that are unlikely multiples of a block.
pub fn find(
  files: [File],
  all_groups: [Group],
  at_block: Map<FileId, Suspicion>,
) -> Map<FileId, Suspicion> {
  claim every id, suspicion in result {
    suspicion.cause is :upload_limit(_)
      and files.get(id) is some(file)
      and suspicion.cause.explains(file.size)
  }

  var among_steps = Set<FileId>()
  for group in all_groups {
    if mostly_ends_at_blocks(group.sizes) {
      among_steps.extend(group.members.filter(id => files[id].size % smallest_block == 0))
    }
  }

  var found = Map<FileId, Suspicion>()
  for group in all_groups {
    by_limit = Map.of(piles(group.sizes), pile => (pile.limit, pile))
    for id in group.members {
      limit = limit_for(files[id].size)
      strength = by_limit[limit].strength(among_steps.has(id), at_block.has(id)) else continue
      if strength is :strong or not found.has(id) {
        found[id] = Suspicion { cause: :upload_limit(limit), strength }
      }
    }
  }

  found
}
