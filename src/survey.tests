import file_details
import system { FakeDisk }
import ./fixtures { cut_scan, whole_scan }

with Fs, Disk, FileInfo, FileControl = FakeDisk.new()

test "a file that becomes unreadable after the walk is named once, beside the walk's problems" {
  Fs.files["jobs/cut.dwg"] = List.filled(4096, u8(1))
  Fs.files["jobs/other.dwg"] = List.filled(8192, u8(1))
  Fs.files["jobs/whole.dwg"] = List.filled(9001, u8(1))
  Fs.files["jobs/locked.dwg"] = List.filled(501, u8(2))
  file_details.chmod("jobs/locked.dwg", 0)
  inventory = walk.take_inventory(["jobs"])

  lost = each("cut", "other", "whole")
  file_details.chmod("jobs/{lost}.dwg", 0)
  expect run(inventory).problems.keys()
    == ["locked", lost].map(name => io.Error { path: "jobs/{name}.dwg", reason: :denied })
}

test "a file is named if it can't be asked whether it's being written" {
  Fs.files["jobs/cut.dwg"] = List.filled(1 << 20, u8(1))
  Fs.files["jobs/small.dwg"] = List.filled(501, u8(2))
  inventory = walk.take_inventory(["jobs"])
  file_details.chmod("jobs", 0)

  survey = run(inventory)
  expect survey.findings.map(finding => finding.file) == [0]
  expect survey.problems.keys() == [io.Error { path: "jobs", reason: :denied }]
}

type Blocks = Int where 0 <= it <= 2
type Tail = Int where 0 <= it <= 3
type Others = List<Tail> where it.size <= 12

test "cut files never get the whole ones of a fixed size listed, however those end" (
  tails: Others,
  cut: (Blocks, Blocks),
) {
  size = each(12_288, 16_384)
  for number, tail in [Tail(0)].repeat(3) + tails {
    ending = ["DEFAULT", "DEFAULT", "DEFAULTS", "line\n"][tail]
    Fs.files["jobs/{number}.cal"] = concat([List.filled(size - ending.size, u8(number)), ending])
  }

  Fs.files["jobs/a.cal"] = List.filled(cut.0 * 4096, u8(0))
  Fs.files["jobs/b.cal"] = List.filled(cut.1 * 4096, u8(0))
  inventory = walk.take_inventory(["jobs"])
  expect run(inventory).findings.all(finding => inventory.files[finding.file].size < size)
}

type Length = Int where 4097 <= it <= 12_300

fn expect_doubts_about_copy(length: Length) {
  for n in 1..=3 { Fs.files["jobs/oak/{n}.scan"] = whole_scan(n, 505 + n) }

  // These hide that ending from the rest of the kind.
  for n in 4..=6 { Fs.files["jobs/elm/{n}.scan"] = cut_scan(n, 502 + n) }

  is_whole = each(true, false)
  longer = if is_whole { whole_scan(9, length + 5) } else { cut_scan(9, length + 2) }
  Fs.files["jobs/oak/cut.scan"] = copy longer[..4096]
  Fs.files[each("jobs/oak/b.scan", "jobs/b.scan", "jobs/oak/b.scan.part", "jobs/ATT0001")] = longer

  survey = run(walk.take_inventory(["jobs"]))
  [offer] = survey.findings.flat_map(finding => copy finding.copies) else panic("no single copy")
  is_listed = survey.findings.any(finding => finding.file == offer.file)
  expect survey.doubtful_copies.has(offer.file) == (is_listed or not is_whole)
}

test "a copy is doubted if it's listed or lacks its suspect's ending, wherever it is" (
  length: Length,
) {
  expect_doubts_about_copy(length)
}

test "a whole copy that ends at a block is only doubted if it's listed" {
  expect_doubts_about_copy(8187)
}

type WholeFiles = Int where 3 <= it <= 6
type Layout = all_together | neighbors_elsewhere | other_format_elsewhere

test "a copy is doubted if it lacks its own neighbors' ending, whichever files are suspects" (
  count: WholeFiles,
  layout: Layout,
) {
  folder = if layout is :neighbors_elsewhere { "elm" } else { "oak" }
  for n in 1..=count { Fs.files["jobs/{folder}/{n}.scan"] = whole_scan(n, 505 + n) }

  if layout is :other_format_elsewhere {
    for n in 100..130 {
      Fs.files["jobs/elm/{n}.scan"] = whole_scan(n, 506 + n, ending: "STOP")
    }
  }

  is_whole = each(true, false)
  longer = if is_whole { whole_scan(99, 5005) } else { cut_scan(99, 5002) }
  Fs.files["jobs/oak/site.scan"] = copy longer
  Fs.files["jobs/site.part"] = copy longer[..4096]

  // This suspect has nothing to do with the copy.
  other = each("jobs/oak/other.scan", "jobs/yew/other.scan", "jobs/oak/other.dwg")
  Fs.files[other] = cut_scan(98, 4096)

  survey = run(walk.take_inventory(["jobs"]))
  [offer] = survey.findings.flat_map(finding => copy finding.copies) else panic("no single copy")
  expect survey.doubtful_copies.has(offer.file) == not is_whole
}
