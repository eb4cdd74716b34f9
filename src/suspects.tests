import random
import system
import ./samples { Sample }
import ./suspicion { Cause, Period, Strength }

const mib = 1 << 20

// Returns files that all have different contents.
fn sized(kind: Str, sizes: [Size], folder: Int = 0) -> List<File> {
  modified = system.FileTime.from_seconds(0)
  List.filled_by(sizes.size, at => {
    path = "{folder}/{at}.{kind}"
    sample = Sample {
      size: sizes[at],
      head_hash: 0,
      opening: [],
      is_text: false,
      is_blank: false,
      middle: [],
      tail: copy path.bytes,
    }

    File {
      path,
      folder,
      kind,
      size: sizes[at],
      modified,
      sample: if sizes[at] > 0 { sample } else { none },
    }
  })
}

// Returns the size and the cause of each file that's suspected with this strength.
fn suspected(files: [File], strength: Strength = :strong) -> List<(Size, Cause)> {
  find(files)
    .filter(suspect => suspect.suspicion.strength == strength)
    .map(suspect => (files[suspect.file].size, suspect.suspicion.cause))
}

fn at_limit(size: Size) -> (Size, Cause) { (size, :upload_limit(size)) }

fn in_steps(step: Size, counts: [Int]) -> List<Size> { counts.map(count => Size(step * count)) }

// Sizes with no pattern, from about 100 kB to 900 kB.
fn ordinary(count: Int) -> List<Size> {
  var rng = random.new(7)
  List.filled_by(count, _ => Size(100_000 + rng.below(800_000)))
}

fn written(minute: Int, size: Size, kind: Str = "pdf", disk: Int = 0) -> File {
  File {
    path: "{minute}.{kind}",
    disk,
    kind,
    size,
    modified: system.FileTime.from_seconds(minute * 60),
  }
}

fn full(from: Int, to: Int) -> Cause {
  :disk_full(Period { from: written(from, 0).modified, to: written(to, 0).modified })
}

fn three_empty_files() -> List<File> {
  [written(30, 0), written(0, 501), written(10, 0), written(90, 502), written(20, 0)]
}

fn blamed_on_disks(files: [File], left_out: [File] = []) -> List<(FileId, Cause)> {
  find(files, left_out)
    .filter(suspect => suspect.suspicion.cause is :disk_full(_))
    .map(suspect => (suspect.file, suspect.suspicion.cause))
}

test "no files, no suspects" { expect find([]).is_empty() }

// Upload limits

test "three files at the top of a group are a ceiling, at any size" {
  files = sized("dwg", [20_001, 55_003, 70_007, 70_007, 70_007])
  expect suspected(files) == [at_limit(70_007)].repeat(3)
  expect find(files[..4]).is_empty()
}

test "a ceiling shows in one folder, or across folders and kinds" {
  upload = sized("dwg", [20_001, 70_007, 70_007, 70_007], folder: 1)
  expect suspected(upload + sized("dwg", [80_001, 90_001, 99_001])).size == 3

  mail = sized("dwg", [20_001, 70_007], folder: 1)
    + sized("pdf", [30_001, 70_007], folder: 2)
    + sized("jpg", [40_001, 70_007], folder: 3)
  expect suspected(mail) == [at_limit(70_007)].repeat(3)
}

test "a ceiling shows in one kind, within a folder or across folders, below longer files" {
  longer: List<Size> = [80_001, 90_001, 99_001]
  upload =
    sized("dwg", [20_001, 70_007, 70_007, 70_007], folder: 1) + sized("pdf", longer, folder: 1)
  expect suspected(upload + sized("dwg", longer)) == [at_limit(70_007)].repeat(3)

  mail = [1, 2, 3].flat_map(folder => sized("dwg", [20_001 + folder, 70_007], folder))
  expect suspected(mail + sized("pdf", longer)) == [at_limit(70_007)].repeat(3)
}

test "one longer file doesn't hide a ceiling, but a pile in the middle is only a weak sign" {
  files = sized("dwg", [20_001, 70_007, 70_007, 70_007, 80_001, 90_001])
  expect suspected(files[..5]).size == 3
  expect suspected(files).is_empty()
  expect suspected(files, :weak).size == 3
}

test "a weak sign in one folder doesn't hide a ceiling across folders" {
  pile = [Size(70_007)].repeat(3)
  files = sized("dwg", pile + [80_001, 90_001]) + sized("dwg", pile, folder: 1)
  expect suspected(files) == [at_limit(70_007)].repeat(6)
}

test "a folder in which every file was cut is a ceiling too" {
  size: Size = each(8192, 70_007)
  files = sized("gz", [size, size, size], folder: 1) + sized("gz", ordinary(10))
  expect suspected(files) == [at_limit(size)].repeat(3)
}

test "a pile at a round size counts among longer files" {
  size: Size = each(500_000, 512 * 1024)
  expect suspected(sized("gz", ordinary(40) + [size, size, size])) == [at_limit(size)].repeat(3)
}

test "a ceiling may be as low as 4 KiB, and only has to outnumber the close sizes by one" {
  expect suspected(sized("txt", [100, 4096, 4096, 4096])) == [at_limit(4096)].repeat(3)
  expect suspected(sized("xml", [50_003, 50_004, 50_007, 50_007, 50_007])).size == 3
}

test "equal sizes aren't a pileup among small files, or in a crowd of close sizes" {
  expect find(sized("txt", [100, 4095, 4095, 4095])).is_empty()
  expect find(sized("xml", [50_001, 50_003, 50_004, 50_007, 50_007, 50_007])).is_empty()
}

test "copies of one file aren't a pileup, but are suspected with one" {
  files = sized("dwg", [20_001, 70_007, 70_007, 70_007])
  expect find(files[..2] + files[1..2].repeat(4)).is_empty()
  expect suspected(files + files[1..2]).size == 4
}

test "a pile at or just under a customary limit counts wherever it is" {
  files = sized("pdf", [9_999_781, 9_999_790, 10_000_000, 12_000_001, 13_000_001, 14_000_001])
  expect suspected(files).map(((_, cause)) => cause) == [Cause.upload_limit(10_000_000)].repeat(3)
}

test "a pile may be 1 KiB short of a customary limit, and no more" {
  limit = each(10_000_000, 10_240_000, 10 * mib, 2_000_000_000, 2048 * mib)
  near = [limit - 1024, limit - 500, limit - 2].map(size => Size(size))
  expect suspected(sized("pdf", near)) == near.map(size => (size, Cause.upload_limit(limit)))
  expect find(sized("pdf", [limit - 1025, limit - 500, limit - 2])).is_empty()
}

test "a lone file has to hit a customary limit exactly" {
  expect suspected(sized("e57", [7_000_001, 25 * mib])) == [at_limit(25 * mib)]
  expect suspected(sized("e57", [7_000_001, 4096 * mib - 1]))
    == [(4096 * mib - 1, :upload_limit(4096 * mib))]
  expect find(sized("e57", [7_000_001, 25 * mib - 2])).is_empty()
}

test "a limit that cut most of a kind is still a limit" {
  scans = sized("e57", List.filled(9, Size(25 * mib)) + [7_000_001])
  expect suspected(scans) == [at_limit(25 * mib)].repeat(9)
}

// Upload limits among files that end at blocks

test "a limit shows in a kind whose whole files all end at a block" {
  models = sized("rvt", in_steps(4096, List.filled_by(30, at => 50 + 7 * at)))
  cut = sized("rvt", List.filled(3, Size(10 * mib)), folder: 1)
  expect suspected(models + cut) == [at_limit(10 * mib)].repeat(3)
}

type Pages = Int where 1 <= it <= 900
type PileSize = Int where 3 <= it <= 9

test "a pile at a limit is found below or above most of its kind, whatever their sizes" (
  pages: List<Pages>,
  count: PileSize,
) {
  page_size: Size = each(1, 512, 1024, 4096, 10_240, 65_536)
  whole = sized("rvt", in_steps(page_size, pages + List.filled_by(count + 1, at => at + 1)))
  cut = sized("rvt", List.filled(count, Size(10_000_000)), folder: 1)
  expect suspected(whole + cut).last_items(count) == [at_limit(10_000_000)].repeat(count)
}

data Paged { kind: Bit, folder: Bit, pages: Pages }

test "the largest files are blamed on a limit that they hit, whatever smaller ones are around" (
  others: List<Paged>,
) {
  limit: Size = each(4_096_000, 10_000_000, 25 * mib)
  cut = sized("e57", List.filled(each(1, 2), limit))

  // Two files of one size would be a kind's fixed size.
  whole = if cut.size == 2 { sized("e57", [7001]) } else { [] }
  smaller = others.flat_map(other => {
    sized(["db", "rvt"][other.kind], [other.pages * 4096], other.folder)
  })

  expect suspected(cut + whole + smaller).first_items(cut.size)
    == [at_limit(limit)].repeat(cut.size)
}

test "among files that are made of pages, one at a limit has to be the largest of a group" {
  files = sized("db", in_steps(4096, [10, 20] + [256].repeat(each(1, 2)) + [272]))
  expect suspected(files).is_empty()
}

test "two files at a limit are blamed on it, though they're unlikely multiples of a block too" {
  files = sized("dwg", [10 * mib, 10 * mib, 70_001]) + sized("rvt", in_steps(4096, [50, 57]))
  expect suspected(files) == [at_limit(10 * mib)].repeat(2)
}

test "the highest block that a stick's files stopped at isn't an upload limit" {
  cut = in_steps(65_536, [2, 3, 3, 5, 7, 7, 7])
  files = sized("jpg", ordinary(40)) + sized("jpg", cut, folder: 1)
  expect suspected(files) == cut.map(size => (size, Cause.interrupted(65_536)))
}

test "a transfer that stopped at a customary limit isn't blamed on it, and no block is over 1 MiB" {
  cut = in_steps(2 * mib, [3, 7, 9, 10])
  expect suspected(sized("jpg", ordinary(40)) + sized("jpg", cut, folder: 1))
    == cut.map(size => (size, Cause.interrupted(mib)))
}

// Multiples of a block

test "multiples of a block are named for the block that they all share" {
  block: Size = each(4096, 32_768, 65_536)
  cut = in_steps(block, [3, 6, 7, 12, 13])
  files = sized("jpg", ordinary(40) + cut)
  expect suspected(files) == cut.map(size => (size, Cause.interrupted(block)))
}

test "a stick's folder shows a pattern across kinds" {
  stick = sized("jpg", [3 * 4096], folder: 1)
    + sized("pdf", [5 * 4096], folder: 1)
    + sized("dwg", [9 * 4096], folder: 1)
  home = sized("jpg", ordinary(900)) + sized("pdf", ordinary(900)) + sized("dwg", ordinary(900))
  expect suspected(stick + home).map(((size, _)) => size) == in_steps(4096, [3, 5, 9])
}

test "as many multiples as chance would give are only a weak sign" {
  files = sized("jpg", ordinary(20_000))
  expect suspected(files).is_empty()
  expect suspected(files, :weak).size == files.count(file => file.size % 4096 == 0)
  expect suspected(files, :weak).size > 0
}

test "a format that's made of pages isn't suspected for that" {
  pages = in_steps(each(512, 1024, 4096, 10_240), List.filled_by(90, at => at + 5))
  expect suspected(sized("db", pages)).is_empty()
}

test "a format that's made of pages isn't suspected if it shares its extension with another" {
  pages = in_steps(512, List.filled_by(200, at => at + 5))
  expect suspected(sized("doc", pages + ordinary(100))).is_empty()
}

test "a format with small pages can still be cut at large blocks" {
  whole = sized("e57", in_steps(1024, List.filled_by(30, at => 9001 + at * 7)))
  cut = sized("e57", in_steps(mib, [3, 6, 7]))
  expect suspected(whole + cut) == cut.map(file => (file.size, Cause.interrupted(mib)))
}

test "a stick's pattern doesn't take in a kind that's made of pages" {
  cut = in_steps(4096, [3, 6, 7, 12, 13])
  stick = sized("jpg", ordinary(40) + cut) + sized("db", in_steps(4096, [21, 22, 23, 24]))
  expect suspected(stick).map(((size, _)) => size) == cut
}

test "one file that was cut at a small block doesn't pass for its format's pages" {
  home = sized("png", ordinary(4) + [7 * 4096]) + sized("dwg", ordinary(4))
  stick = sized("png", [5 * 65_536], folder: 1) + sized("dwg", [3 * 65_536], folder: 1)
  expect suspected(home + stick).last_items(2).map(((_, cause)) => cause)
    == [Cause.interrupted(65_536)].repeat(2)
}

// Fixed and usual sizes

test "a kind that's always one size isn't suspected, even beside files cut at that size" {
  size: Size = each(25 * mib, 70_007)
  files = sized("cal", [size].repeat(each(2, 5))) + sized("dwg", [20_001, size, size, size])
  expect find(files).map(suspect => files[suspect.file].kind) == ["dwg", "dwg", "dwg"]
}

type Bit = Int where 0 <= it <= 1
data Scan { name: Bit, contents: Bit, minute: Bit }
type Scans = List<Scan> where it.size <= 4

test "files of one size are suspected exactly when they're one file and its backups" (
  first: Scan,
  others: Scans,
) {
  size: Size = each(0, 25 * mib - 1, 25 * mib)
  var files = List<File>()
  for root, scan in [first] + others {
    file = sized("e57", [size, size])[scan.contents]
    modified = system.FileTime.from_seconds(scan.minute * 60)
    files.push(File { ..file, root, folder: root, path: "{root}/{scan.name}.e57", modified })
  }

  is_one_file = others.all(other => {
    other.name == first.name
      and if size == 0 { other.minute == first.minute } else { other.contents == first.contents }
  })

  suspicion = if size == 0 {
    Suspicion { cause: :never_started, strength: :weak }
  } else {
    Suspicion { cause: :upload_limit(25 * mib), strength: :strong }
  }

  expect find(files).map(suspect => suspect.suspicion)
    == [suspicion].repeat(if is_one_file { files.size } else { 0 })
}

data Drawing { extension: Extension, size: Eighths, has_note: Bool }
type Extension = dwg | cal
type Eighths = Int where 0 <= it <= 24  // of a block

test "a Mac's notes aren't suspected, and bring no other file under suspicion" (
  drawings: List<Drawing>,
) {
  files = drawings.flat_map(drawing => {
    sized(drawing.extension.name, [
      if drawing.extension is :cal { mib } else { drawing.size * 512 },
    ])
  })

  // It takes two notes to show that they have one size.
  notes = sized(catalog.kind_of("._site.jpg"), [4096, 4096])
    + drawings
      .filter(drawing => drawing.has_note)
      .flat_map(drawing => sized(catalog.kind_of("._plan.{drawing.extension.name}"), [4096]))
  expect find(files + notes).map(suspect => suspect.file)
    == find(files).map(suspect => suspect.file)
}

test "a kind's usual size stays normal when one of its files is cut" {
  (count, cut) = (each(2, 30), Size(each(0, 65_536)))
  tiles = sized("raw", List.filled(count, Size(mib)) + [cut])
  expect suspected(tiles) == [(cut, Cause.never_started)].repeat(Int(count == 30 and cut == 0))
  expect suspected(sized("raw", List.filled(30, Size(mib)) + [70_001])).is_empty()
}

test "a size is usual if more than nine in ten files have it" {
  files = sized("raw", List.filled(10, Size(70_007)) + [20_001])
  expect suspected(files).is_empty()
  expect suspected(files[1..]).size == 9
}

test "a size stays usual until most of the kind is shorter and ends at a block" {
  files = sized("raw", List.filled(3, Size(70_007)) + in_steps(4096, [2, 3, 5, 7]))
  expect not suspected(files[..6]).has(at_limit(70_007))
  expect suspected(files)[..3] == [at_limit(70_007)].repeat(3)
}

// Names that are meant to be empty

test "a name is only meant to be empty if it's empty in three folders" {
  files = [0, 1, 2].map(folder => {
    File { ..written(folder * 10_000, 0), path: "{folder}/plan.pdf", folder }
  })

  expect find(files + [written(5, 501)]).is_empty()
  expect find(files[..2] + [File { ..files[2], size: 501 }]).size == 2
}

type Number = Int where 0 <= it <= 3
data Entry { name: Number, size: Number }

test "a survey with its backups suspects each file that it would without them" (
  entries: List<Entry>,
  backups: Number,
) {
  var files = List<File>()
  for folder, entry in entries {
    file = written(folder * 10_000, entry.size * 2048)
    files.push(File { ..file, path: "{folder}/{entry.name}.pdf", folder })
  }

  var all = copy files
  for root in 1..=backups {
    all += files.map(file => File { ..file, root, folder: file.folder + root * files.size })
  }

  suspected_in_all = Set.of(find(all).map(suspect => suspect.file))
  expect find(files).all(suspect => suspected_in_all.has(suspect.file))
}

// Full disks

test "three empty files in a row are a full disk" {
  expect suspected(three_empty_files()) == [(Size(0), full(10, 30))].repeat(3)
  expect suspected(three_empty_files()[1..]).is_empty()
}

test "a file with data ends the period, even in the same tick, unless it's on another disk" {
  minute = each(10, 15, 20, 30)
  kind = each("pdf", "cal")
  expect suspected(three_empty_files() + [written(minute, 503, kind)]).is_empty()
  expect suspected(three_empty_files() + [written(minute, 503, kind, disk: 1)]).size == 3
}

test "files that are always empty neither make a period nor are listed in one" {
  locks = [11, 12, 13].map(minute => written(minute, 0, "lock"))
  expect suspected(three_empty_files()[1..] + locks).is_empty()
  expect find(three_empty_files() + locks).size == 3
}

test "empty files that are weeks apart aren't a period" {
  files = [written(0, 501), written(10, 0), written(20, 0), written(30_000, 0)]
  expect suspected(files, :weak) == [(Size(0), Cause.never_started)].repeat(3)
}

test "a period goes on through gaps of 72 hours, and no longer" {
  gap = 72 * 60
  var files = [written(0, 501), written(10, 0), written(10 + gap, 0), written(10 + 2 * gap, 0)]
  expect suspected(files) == [(Size(0), full(10, 10 + 2 * gap))].repeat(3)
  files[each(2, 3)].modified.seconds += 1
  expect suspected(files).is_empty()
}

test "the file that filled the disk is blamed on it too" {
  last_tick = [written(9, 8192), written(9, 0), written(9, 503)]
  expect suspected(last_tick + three_empty_files())[..2]
    == [(8192, full(10, 30)), (0, full(10, 30))]
  expect suspected(last_tick + three_empty_files()).size == 5
}

test "the last file is only blamed if it was written in the hour before, on the same disk" {
  empty = [100, 110, 120].map(minute => written(minute, 0))
  blamed = [(Size(0), full(100, 120))].repeat(3)
  expect suspected([written(40, 12_288)] + empty) == [(Size(12_288), full(100, 120))] + blamed

  others: List<File> = each(
    [written(39, 12_288)],
    [written(99, 12_288 + 2048)],
    [written(99, 12_288, disk: each(-1, 1))],
    [written(98, 12_288), written(99, 501)],
    [written(121, 12_288)],
  )
  expect suspected(others + empty).filter(((_, cause)) => cause is :disk_full(_)) == blamed
}

test "a limit comes before a full disk, if both fit" {
  expect suspected([written(9, 25 * mib)] + three_empty_files())[0] == at_limit(25 * mib)
}

test "the earliest and latest times that a disk can store are just times" {
  var files = three_empty_files() + [written(0, 0), written(0, 0)]
  files[5].modified = system.FileTime.from_seconds(Int.min_value())
  files[6].modified = system.FileTime.from_seconds(Int.max_value())
  expect suspected(files).size == 3
}

test "empty files that are years apart aren't a period, however far off their times are" {
  minute = each(-10_000_000_000_000, 10_000_000_000_000)
  empty = [0, 1, 2].map(years => written(minute + years * 525_600, 0))
  expect suspected([written(0, 501)] + empty).is_empty()
}

type Minute = Int where 0 <= it <= 12
data Write { minute: Minute, has_data: Bool, is_on_stick: Bool }

test "a full disk is blamed for just the periods with only empty files" (writes: List<Write>) {
  var files = [written(-99, 501)] + writes.map(write => {
    written(write.minute, if write.has_data { 501 } else { 0 }, disk: Int(write.is_on_stick))
  })

  for id, edit file in files { file.path = "{id}.pdf" }

  suspects = find(files)
  for id, file in files {
    on_disk = files.filter(other => other.disk == file.disk)
    is_clear = on_disk.filter(other => {
      (from, to) = (min(file.modified, other.modified), max(file.modified, other.modified))
      on_disk.all(between => between.size == 0 or not from <= between.modified <= to)
    })

    cause = suspects.first_where(suspect => suspect.file == id)?.suspicion.cause
    if is_clear.size >= 3 {
      times = is_clear.map(other => other.modified).sorted()
      expect cause == :disk_full(Period { from: times[0], to: times[times.size - 1] })
    } else if cause is some(:disk_full(period)) {
      // It shares its tick with the last file that had data.
      expect file.size == 0 and file.modified < period.from
      expect on_disk.any(other => other.size > 0 and other.modified == file.modified)
      expect not on_disk.any(other => file.modified < other.modified < period.from)
    }
  }
}

// Full disks, when --only has left files out

test "a file with data ends a period though it's left out, unless it's on another disk" {
  minute = each(10, 15, 30)
  expect blamed_on_disks(three_empty_files(), [written(minute, 503, "jpg")]).is_empty()
  expect blamed_on_disks(three_empty_files(), [written(minute, 503, "jpg", disk: 1)]).size == 3
}

test "empty files that are left out help to make a period, unless their kind is always empty" {
  files = [written(0, 501), written(20, 0)]
  photos = [written(10, 0, "jpg"), written(30, 0, "jpg")]
  expect blamed_on_disks(files, photos + [written(0, 503, "jpg")]) == [(1, full(10, 30))]
  expect blamed_on_disks(files, photos).is_empty()
}

test "a file isn't the last before a full disk if one that's left out came later" {
  files = [written(8, 8192)] + three_empty_files()
  expect blamed_on_disks(files)[0] == (0, full(10, 30))
  expect blamed_on_disks(files, [written(9, 503, "jpg")]) == blamed_on_disks(files)[1..]
}

data Save { minute: Minute, kind: Number, size: Number, is_on_stick: Bool }

test "leaving kinds out changes nothing about which of the other files a full disk cut" (
  saves: List<Save>,
) {
  all = (
    three_empty_files() + saves.map(save => {
      kind = ["pdf", "dwg", "jpg", "lock"][save.kind]
      size: Size = if kind == "lock" { 0 } else { [0, 0, 501, 4096][save.size] }
      written(save.minute * 3, size, kind, disk: Int(save.is_on_stick))
    })
  )

  named = each(["pdf", "dwg"], ["dwg", "lock"], ["jpg", "jpg"])
  files = all.filter(file => named.has(file.kind))
  left_out = all.filter(file => not named.has(file.kind))
  expect blamed_on_disks(files, left_out).map(((id, cause)) => (files[id], cause))
    == blamed_on_disks(all)
      .map(((id, cause)) => (all[id], cause))
      .filter(((file, _)) => named.has(file.kind))
}
