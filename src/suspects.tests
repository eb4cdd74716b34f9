import random
import system
import ./samples { Sample }
import ./suspicion { Cause, Strength }

const mib = 1 << 20

// Returns files that all have different contents.
fn sized(kind: Str, sizes: [Size], folder: Int = 0) -> List<File> {
  modified = system.FileTime.from_seconds(0)
  List.filled_by(sizes.size, at => {
    path = "{folder}/{at}.{kind}"
    sample = Sample { head_hash: 0, middle: [], tail: copy path.bytes }
    File { path, folder, kind, size: sizes[at], modified, sample }
  })
}

// Returns the size and the cause of each file that's suspected with this strength.
fn suspected(files: [File], strength: Strength = :strong) -> List<(Size, Cause)> {
  find(files)
    .filter(suspect => suspect.suspicion.strength == strength)
    .map(suspect => (files[suspect.file].size, suspect.suspicion.cause))
}

fn at_limit(size: Size) -> (Size, Cause) { (size, :upload_limit(size)) }

test "three files at the top of a group are a ceiling, at any size" {
  files = sized("dwg", [20_001, 55_003, 70_007, 70_007, 70_007])
  expect suspected(files) == [at_limit(70_007)].repeat(3)
  expect find(files[..4]).is_empty()
}

test "a ceiling shows in one folder, or across folders and kinds" {
  upload = sized("dwg", [20_001, 70_007, 70_007, 70_007], folder: 1)
  expect suspected(upload + sized("dwg", [80_001, 90_001, 99_001])).size == 3

  mail = sized("dwg", [20_001, 70_007], folder: 1)
    + sized("pdf", [30_001, 70_007], folder: 2)
    + sized("jpg", [40_001, 70_007], folder: 3)
  expect suspected(mail) == [at_limit(70_007)].repeat(3)
}

test "one longer file doesn't hide a ceiling, but a pile in the middle is only a weak sign" {
  files = sized("dwg", [20_001, 70_007, 70_007, 70_007, 80_001, 90_001])
  expect suspected(files[..5]).size == 3
  expect suspected(files).is_empty()
  expect suspected(files, :weak).size == 3
}

test "a pile at or just under a customary limit counts wherever it is" {
  files = sized("pdf", [9_999_781, 9_999_790, 10_000_000, 12_000_001, 13_000_001, 14_000_001])
  expect suspected(files).map(((_, cause)) => cause) == [Cause.upload_limit(10_000_000)].repeat(3)
}

test "a lone file has to hit a customary limit exactly" {
  expect suspected(sized("e57", [7_000_001, 25 * mib])) == [at_limit(25 * mib)]
  expect suspected(sized("e57", [7_000_001, 4096 * mib - 1]))
    == [(4096 * mib - 1, :upload_limit(4096 * mib))]
  expect find(sized("e57", [7_000_001, 25 * mib - 2])).is_empty()
}

test "equal sizes aren't a pileup among small files, or in a crowd of close sizes" {
  expect find(sized("txt", [100, 4095, 4095, 4095])).is_empty()
  expect find(sized("xml", [50_001, 50_003, 50_004, 50_007, 50_007, 50_007])).is_empty()
}

test "a kind that's always one size isn't suspected, even beside files cut at that size" {
  size: Size = each(25 * mib, 70_007)
  files = sized("cal", [size].repeat(each(1, 5))) + sized("dwg", [20_001, size, size, size])
  expect find(files).map(suspect => files[suspect.file].kind) == ["dwg", "dwg", "dwg"]
}

test "copies of one file aren't a pileup, but are suspected with one" {
  files = sized("dwg", [20_001, 70_007, 70_007, 70_007])
  expect find(files[..2] + files[1..2].repeat(4)).is_empty()
  expect suspected(files + files[1..2]).size == 4
}

test "a kind's usual size stays normal when one of its files is cut" {
  tiles = sized("raw", List.filled(each(2, 30), Size(mib)) + [each(0, 65_536)])
  expect suspected(tiles).is_empty()
  expect suspected(sized("raw", List.filled(30, Size(mib)) + [70_001])).is_empty()
}

test "a limit that cut most of a kind is still a limit" {
  scans = sized("e57", List.filled(9, Size(25 * mib)) + [7_000_001])
  expect suspected(scans) == [at_limit(25 * mib)].repeat(9)
}

fn in_steps(step: Size, counts: [Int]) -> List<Size> { counts.map(count => Size(step * count)) }

// Sizes with no pattern, from about 100 kB to 900 kB.
fn ordinary(count: Int) -> List<Size> {
  var rng = random.new(7)
  List.filled_by(count, _ => Size(100_000 + rng.below(800_000)))
}

test "multiples of a block are named for the block that they all share" {
  block: Size = each(4096, 32_768, 65_536)
  cut = in_steps(block, [3, 6, 7, 12, 13])
  files = sized("jpg", ordinary(40) + cut)
  expect suspected(files) == cut.map(size => (size, Cause.interrupted(block)))
}

test "a stick's folder shows a pattern across kinds" {
  stick = sized("jpg", [3 * 4096], folder: 1)
    + sized("pdf", [5 * 4096], folder: 1)
    + sized("dwg", [9 * 4096], folder: 1)
  home = sized("jpg", ordinary(900)) + sized("pdf", ordinary(900)) + sized("dwg", ordinary(900))
  expect suspected(stick + home).map(((size, _)) => size) == in_steps(4096, [3, 5, 9])
}

test "as many multiples as chance would give are only a weak sign" {
  files = sized("jpg", ordinary(20_000))
  expect suspected(files).is_empty()
  expect suspected(files, :weak).size == files.count(file => file.size % 4096 == 0)
  expect suspected(files, :weak).size > 0
}

test "a format that's made of pages isn't suspected for that" {
  pages = in_steps(each(512, 1024, 4096, 10_240), List.filled_by(90, at => at + 5))
  expect suspected(sized("db", pages)).is_empty()
}

test "nor is one that shares its extension with another format" {
  pages = in_steps(512, List.filled_by(200, at => at + 5))
  expect suspected(sized("doc", pages + ordinary(100))).is_empty()
}

test "a format with small pages can still be cut at large blocks" {
  whole = sized("e57", in_steps(1024, List.filled_by(30, at => 9001 + at * 7)))
  cut = sized("e57", in_steps(mib, [3, 6, 7]))
  expect suspected(whole + cut) == cut.map(file => (file.size, Cause.interrupted(mib)))
}

test "no files, no suspects" { expect find([]).is_empty() }
