import system
import ./samples { Sample }
import ./suspicion { Cause, Strength }

const mib = 1 << 20

// Returns files that all have different contents.
fn sized(kind: Str, sizes: [Size], folder: Int = 0) -> List<File> {
  modified = system.FileTime.from_seconds(0)
  List.filled_by(sizes.size, at => {
    path = "{folder}/{at}.{kind}"
    sample = Sample { head_hash: 0, middle: [], tail: copy path.bytes }
    File { path, folder, kind, size: sizes[at], modified, sample }
  })
}

// Returns the size and the cause of each file that's suspected with this strength.
fn suspected(files: [File], strength: Strength = :strong) -> List<(Size, Cause)> {
  find(files)
    .filter(suspect => suspect.suspicion.strength == strength)
    .map(suspect => (files[suspect.file].size, suspect.suspicion.cause))
}

fn at_limit(size: Size) -> (Size, Cause) { (size, :upload_limit(size)) }

test "three files at the top of a group are a ceiling, at any size" {
  files = sized("dwg", [20_001, 55_003, 70_007, 70_007, 70_007])
  expect suspected(files) == [at_limit(70_007)].repeat(3)
  expect find(files[..4]).is_empty()
}

test "a ceiling shows in one folder, or across folders and kinds" {
  upload = sized("dwg", [20_001, 70_007, 70_007, 70_007], folder: 1)
  expect suspected(upload + sized("dwg", [80_001, 90_001, 99_001])).size == 3

  mail = sized("dwg", [20_001, 70_007], folder: 1)
    + sized("pdf", [30_001, 70_007], folder: 2)
    + sized("jpg", [40_001, 70_007], folder: 3)
  expect suspected(mail) == [at_limit(70_007)].repeat(3)
}

test "one longer file doesn't hide a ceiling, but a pile in the middle is only a weak sign" {
  files = sized("dwg", [20_001, 70_007, 70_007, 70_007, 80_001, 90_001])
  expect suspected(files[..5]).size == 3
  expect suspected(files).is_empty()
  expect suspected(files, :weak).size == 3
}

test "a pile at or just under a customary limit counts wherever it is" {
  files = sized("pdf", [9_999_781, 9_999_790, 10_000_000, 12_000_001, 13_000_001, 14_000_001])
  expect suspected(files).map(((_, cause)) => cause) == [Cause.upload_limit(10_000_000)].repeat(3)
}

test "a lone file has to hit a customary limit exactly" {
  expect suspected(sized("e57", [7_000_001, 25 * mib])) == [at_limit(25 * mib)]
  expect suspected(sized("e57", [7_000_001, 4096 * mib - 1]))
    == [(4096 * mib - 1, :upload_limit(4096 * mib))]
  expect find(sized("e57", [7_000_001, 25 * mib - 2])).is_empty()
}

test "equal sizes aren't a pileup among small files, or in a crowd of close sizes" {
  expect find(sized("txt", [100, 4095, 4095, 4095])).is_empty()
  expect find(sized("xml", [50_001, 50_003, 50_004, 50_007, 50_007, 50_007])).is_empty()
}

test "a kind that's always one size isn't suspected, even beside files cut at that size" {
  size: Size = each(25 * mib, 70_007)
  files = sized("cal", [size].repeat(each(1, 5))) + sized("dwg", [20_001, size, size, size])
  expect find(files).map(suspect => files[suspect.file].kind) == ["dwg", "dwg", "dwg"]
}

test "copies of one file aren't a pileup, but are suspected with one" {
  files = sized("dwg", [20_001, 70_007, 70_007, 70_007])
  expect find(files[..2] + files[1..2].repeat(4)).is_empty()
  expect suspected(files + files[1..2]).size == 4
}

test "no files, no suspects" { expect find([]).is_empty() }
