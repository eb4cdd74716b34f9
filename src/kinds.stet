// What sizes are normal for each kind of file: one fixed size, a usual size or a number of pages.
import ./catalog { File, FileId }
import ./thresholds { smallest_block }

// Whether these are two files, and not one file and its backup.
spec fn are_two_files(a: File, b: File) -> Bool {
  a.name() != b.name()
    or a.content_key() != b.content_key()
    or a.version != b.version
    or (a.size == 0 and a.modified != b.modified)
}

// Whether it's the only file of its kind, apart from its backups.
pub spec fn is_alone(files: [File], file: File) -> Bool {
  opaque
  every other in files {
    if other.kind == file.kind { not are_two_files(file, other) }
  }
}

// Whether its kind is always the same size. It takes two files to show that.
pub spec fn has_fixed_size(files: [File], file: File) -> Bool {
  opaque
  not is_alone(files, file) and every other in files {
    if other.kind == file.kind { other.size == file.size }
  }
}

// What a kind's files show about its size. A file and its backups are one file.
pub type Variety = one_file | one_size | many_sizes

spec fn describes(by_kind: Map<Text, Variety>, files: [File]) -> Bool {
  every file in files {
    by_kind.get(file.kind) is some(variety)
      and (variety is :one_file) == is_alone(files, file)
      and (variety is :one_size) == has_fixed_size(files, file)
  }
}

pub fn varieties(files: [File]) -> Map<Text, Variety> {
  claim describes(result, files)

  var firsts = Map<Text, FileId>(), found = Map<Text, Variety>()
  for at, file in files {
    invariant every each in files[..at] { firsts.has(each.kind) }
    invariant every kind, _ in found { firsts.has(kind) }
    invariant every kind, id in firsts {
      0 <= id < at
        and files[id].kind == kind
        and found.get(kind) is some(variety)
        and (variety is :one_file) == is_alone(files[..at], files[id])
        and (variety is :one_size) == has_fixed_size(files[..at], files[id])
    }

    first = files[firsts.get_or_insert(file.kind, at)]
    edit variety = found.get_or_insert(file.kind, :one_file)
    if file.size != first.size {
      variety = :many_sizes
    } else if variety is :one_file and not file.is_backup_of(first) {
      variety = :one_size
    }
  }

  found
}

// Returns the files that may be suspected.
pub fn without_fixed_size(files: [File], by_kind: Map<Text, Variety>) -> List<FileId> {
  proved require describes(by_kind, files)
  claim every id in result {
    0 <= id < files.size and not has_fixed_size(files, files[id])
  }

  claim every id, file in files {
    if not has_fixed_size(files, file) { result.has(id) }
  }

  var ids = List<FileId>()
  for id, file in files {
    if by_kind[file.kind] is not :one_size { ids.push(id) }
  }

  ids
}

pub type Profile {
  // The size that nearly all of the kind's files have, if there is one.
  pub readonly usual_size: Size?,
  // How many different sizes there are with each number of trailing zero bits.
  alignments: List<Int>,
}

pub fn profiles(files: [File]) -> Map<Text, Profile> {
  var counts = Map<Text, Map<Size, Int>>()
  for file in files {
    edit sizes = counts.get_or_insert(file.kind, Map())
    if file.size > 0 { sizes.increment(file.size) }
  }

  Map.of_pairs(counts.map((kind, sizes) => (copy kind, Profile.new(sizes))))
}

// `counts` says how many files have each size, apart from the empty ones.
fn Profile.new(counts: Map<Size, Int>) -> Profile {
  var alignments = List.filled(65, 0)
  for size, _ in counts { alignments[size.trailing_zeros()] += 1 }
  Profile { usual_size: find_usual_size(counts), alignments }
}

fn find_usual_size(counts: Map<Size, Int>) -> Size? {
  entries = counts.entry_list()
  commonest = try entries.max_by(entry => (entry.value, entry.key))

  // Shorter files that end at a block may be the cut ones, so they don't count against it. But if
  // they're most of the kind, they may as well be the whole files of a format that's made of pages.
  if commonest.value * 2 < entries.sum(entry => entry.value) { return none }
  total = entries
    .filter(entry => entry.key >= commonest.key or entry.key % smallest_block != 0)
    .sum(entry => entry.value)
  if commonest.value >= 2 and commonest.value * 10 > total * 9 { commonest.key } else { none }
}

// Estimates the chance that a whole file of this kind is a multiple of `block`, a power of two.
// Many formats are made of pages: a quarter of all E57 scans are multiples of 4 KiB, and every
// SQLite database is.
pub fn Profile.chance_of_multiple(self, block: Size) -> F64 {
  bits = block.trailing_zeros()
  total = @alignments.sum()
  if @alignments[bits..].sum() * 10 >= total * 9 { return 1.0 }

  // If some of the files are made of pages, half of those have an odd number of pages.
  var page_size = 1.0
  for page_bits, odd_count in @alignments[..bits] {
    // One round size among rough ones isn't a format's pages. It's chance, or another cut.
    if @alignments[page_bits..bits].sum() < 2 and @alignments[..page_bits].sum() > 0 { continue }
    page_size = max(page_size, 2.0 * F64(odd_count) / F64(total) * F64(1 << page_bits))
  }

  page_size / F64(block)
}
