import file_details
import system { FakeDisk }

with Fs, Disk, FileInfo, FileControl = FakeDisk.new()

test "a file that becomes unreadable after the walk is named once, beside the walk's problems" {
  Fs.files["jobs/cut.dwg"] = List.filled(4096, u8(1))
  Fs.files["jobs/other.dwg"] = List.filled(8192, u8(1))
  Fs.files["jobs/whole.dwg"] = List.filled(9001, u8(1))
  Fs.files["jobs/locked.dwg"] = List.filled(501, u8(2))
  file_details.chmod("jobs/locked.dwg", 0)
  inventory = walk.take_inventory(["jobs"])

  lost = each("cut", "other", "whole")
  file_details.chmod("jobs/{lost}.dwg", 0)
  expect run(inventory).problems.keys()
    == ["locked", lost].map(name => io.Error { path: "jobs/{name}.dwg", reason: :denied })
}

test "a file is named if it can't be asked whether it's being written" {
  Fs.files["jobs/cut.dwg"] = List.filled(1 << 20, u8(1))
  Fs.files["jobs/small.dwg"] = List.filled(501, u8(2))
  inventory = walk.take_inventory(["jobs"])
  file_details.chmod("jobs", 0)

  survey = run(inventory)
  expect survey.findings.map(finding => finding.file) == [0]
  expect survey.problems.keys() == [io.Error { path: "jobs", reason: :denied }]
}

type Blocks = Int where 0 <= it <= 2
type Tail = Int where 0 <= it <= 3
type Others = List<Tail> where it.size <= 12

test "cut files never get the whole ones of a fixed size listed, however those end" (
  tails: Others,
  cut: (Blocks, Blocks),
) {
  size = each(12_288, 16_384)
  for number, tail in [Tail(0)].repeat(3) + tails {
    ending = ["DEFAULT", "DEFAULT", "DEFAULTS", "line\n"][tail]
    Fs.files["jobs/{number}.cal"] = concat([List.filled(size - ending.size, u8(number)), ending])
  }

  Fs.files["jobs/a.cal"] = List.filled(cut.0 * 4096, u8(0))
  Fs.files["jobs/b.cal"] = List.filled(cut.1 * 4096, u8(0))
  inventory = walk.take_inventory(["jobs"])
  expect run(inventory).findings.all(finding => inventory.files[finding.file].size < size)
}
