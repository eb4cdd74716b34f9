// Finds the sizes at which files pile up, as they do when an upload limit cuts them.
import ./catalog { File, FileId }
import ./groups { Group }
import ./suspicion { Strength, Suspicion }
import ./thresholds { lowest_limit, smallest_block }

const smallest_pile = 3

// A form's limit may include the request's headers, which leaves each file a little short of it.
const overhead = 1024

// The limits that people choose, in rising order.
const customary_limits: List<Size> = list_customary_limits()

fn list_customary_limits() -> List<Size> {
  units = [1_000_000, 1_024_000, 1 << 20, 1_000_000_000, 1 << 30]
  counts = [
    1, 2, 3, 4, 5, 8, 10, 15, 16, 20, 25, 30, 32, 40, 50, 64, 100, 128, 200, 250, 256, 500, 512,
  ]
  var limits = List<Size>()
  for unit in units {
    for count in counts { limits.push(unit * count) }
  }

  limits.sorted()
}

// Returns the customary limit that a size is at, or just under.
fn customary_limit(size: Size) -> Size? {
  claim if result is some(found) { size <= found <= size + 1024 and size >= 4096 }

  limit = try customary_limits.get(customary_limits.partition_point(each => each < size))
  if limit - size <= overhead { limit } else { none }
}

// Returns the limit that would explain a file of this size.
fn limit_for(size: Size) -> Size { customary_limit(size) else size }

// No other file is blamed on a limit, which backups.may_have_fixed_size relies on. `is_size_shared`
// says that a different file has the same size, so that there could be a pileup.
pub fn may_be_at_limit(size: Size, is_size_shared: Bool) -> Bool {
  is_size_shared or customary_limit(size) is not none
}

// The files of one group that one limit would explain.
type Pile {
  limit: Size,
  largest: Size,
  count: Int,
  larger: Int,  // how many of the group's other files are above the pile
  nearby: Int,  // how many are close to it, on either side
}

// Where a pile is in its group.
type Place =
  | top       // No file is larger.
  | near_top  // At most half as many are larger as are in the pile.
  | lower

fn Pile.place(self) -> Place {
  if @larger == 0 { :top } else if @larger * 2 <= @count { :near_top } else { :lower }
}

type Roundness = customary | round | odd

fn roundness(limit: Size) -> Roundness {
  if customary_limit(limit) == limit { return :customary }
  if limit % smallest_block == 0 or limit % 1000 == 0 { :round } else { :odd }
}

// What the sizes around a file are like. Where they go in steps of a block, some of them are bound
// to be equal, and one has to be the highest.
type Surroundings =
  | rough     // The file doesn't end at a block, or most of those around it don't.
  | steps     // It ends at a block, and so do most of those around it.
  | transfer  // The same, and it's among unlikely multiples of a block.

// Returns how well the pile speaks for a limit having cut one of its files.
fn Pile.strength(self, around: Surroundings) -> Strength? {
  if @limit < lowest_limit { return none }
  if @count >= smallest_pile and @count > @nearby {
    return strength_of_pileup(roundness(@limit), @place(), around)
  }

  // One file is enough if it hits the limit exactly. A FAT32 stick stops one byte short of 4 GiB.
  is_hit = roundness(@limit) is :customary and @largest >= @limit - 1
  if is_hit { strength_of_hit(@count, @place(), around) } else { none }
}

table strength_of_pileup(limit: Roundness, place: Place, around: Surroundings) -> Strength {
  :customary | _                 | _      => :strong
  :round     | _                 | :rough => :strong
  :odd       | :top or :near_top | :rough => :strong
  _          | _                 | _      => :weak
}

// A lone file at the top of an interrupted transfer is just the one that got furthest.
table strength_of_hit(count: Int, place: Place, around: Surroundings) -> Strength {
  1 | :top      | :transfer => :weak
  _ | :top      | _         => :strong
  _ | :near_top | :rough    => :strong
  _ | _         | _         => :weak
}

// `sizes` is in rising order.
fn piles(sizes: [Size]) -> List<Pile> {
  var found = List<Pile>(), smaller = 0
  for pile in sizes.chunks_by(size => limit_for(size)) {
    limit = limit_for(pile[0])
    reach = min(limit / 256, 8 * overhead)
    within_reach = sizes.partition_point(size => size <= limit + reach)
      - sizes.partition_point(size => size < limit - reach)
    found.push(Pile {
      limit,
      largest: pile[pile.size - 1],
      count: pile.size,
      larger: sizes.size - smaller - pile.size,
      nearby: within_reach - pile.size,
    })

    smaller += pile.size
  }

  found
}

fn mostly_ends_at_blocks(sizes: [Size]) -> Bool {
  different = sizes.filter(size => size > 0).chunks_by(size => size).map(same => same[0])
  at_block = different.count(size => size % smallest_block == 0)
  at_block >= 3 and at_block * 2 > different.size
}

// Returns each file's surroundings. It's among steps if it is in any of its groups.
fn find_surroundings(
  files: [File],
  all_groups: [Group],
  at_block: Map<FileId, Suspicion>,
) -> List<Surroundings> {
  var found = List.filled(files.size, Surroundings.rough)
  for group in all_groups {
    if not mostly_ends_at_blocks(group.sizes) { continue }
    for id in group.members {
      if files[id].size % smallest_block != 0 { continue }
      found[id] = if at_block.has(id) { :transfer } else { :steps }
    }
  }

  found
}

// `at_block` has the files that are unlikely multiples of a block.
pub fn find(
  files: [File],
  all_groups: [Group],
  at_block: Map<FileId, Suspicion>,
) -> Map<FileId, Suspicion> {
  claim every id, suspicion in result {
    suspicion.cause is :upload_limit(_)
      and files.get(id) is some(file)
      and suspicion.cause.explains(file.size)
  }

  surroundings = find_surroundings(files, all_groups, at_block)
  var found = Map<FileId, Suspicion>()
  for group in all_groups {
    by_limit = Map.of(piles(group.sizes), pile => (pile.limit, pile))
    for id in group.members {
      limit = limit_for(files[id].size)
      strength = by_limit[limit].strength(surroundings[id]) else continue
      if strength is :strong or not found.has(id) {
        found[id] = Suspicion { cause: :upload_limit(limit), strength }
      }
    }
  }

  found
}
