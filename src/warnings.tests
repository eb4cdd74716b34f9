import system { FakeDisk }
import ./fixtures { cut_scan, whole_scan }
import ./results { Results }
import ./survey
import ./walk

with Fs, Disk, FileInfo, FileControl = FakeDisk.new()

fn only_offer(found: Results) -> (Finding, Offer) {
  offers = found.findings.flat_map(finding => finding.copies.map(offer => (finding, offer)))
  [only] = offers else panic("no single copy")
  only
}

type Length = Int where 4097 <= it <= 12_300

fn expect_doubts_about_copy(length: Length) {
  for n in 1..=3 { Fs.files["jobs/oak/{n}.scan"] = whole_scan(n, 505 + n) }

  // These hide that ending from the rest of the kind.
  for n in 4..=6 { Fs.files["jobs/elm/{n}.scan"] = cut_scan(n, 502 + n) }

  is_whole = each(true, false)
  longer = if is_whole { whole_scan(9, length + 5) } else { cut_scan(9, length + 2) }
  Fs.files["jobs/oak/cut.scan"] = copy longer[..4096]
  Fs.files[each("jobs/oak/b.scan", "jobs/b.scan", "jobs/oak/b.scan.part", "jobs/ATT0001")] = longer

  found = survey.run(walk.take_inventory(["jobs"]))
  (suspect, offer) = only_offer(found)
  is_listed = found.findings.any(finding => finding.file == offer.file)
  expect found.warnings.has(suspect, offer) == (is_listed or not is_whole)
}

test "a copy is doubted if it's listed or lacks its suspect's ending, wherever it is" (
  length: Length,
) {
  expect_doubts_about_copy(length)
}

test "a whole copy that ends at a block is only doubted if it's listed" {
  expect_doubts_about_copy(8187)
}

type WholeFiles = Int where 3 <= it <= 6
type Layout = all_together | neighbors_elsewhere | other_format_elsewhere

test "a copy is doubted if it lacks its own neighbors' ending, whichever files are suspects" (
  count: WholeFiles,
  layout: Layout,
) {
  folder = if layout is :neighbors_elsewhere { "elm" } else { "oak" }
  for n in 1..=count { Fs.files["jobs/{folder}/{n}.scan"] = whole_scan(n, 505 + n) }

  if layout is :other_format_elsewhere {
    for n in 100..130 {
      Fs.files["jobs/elm/{n}.scan"] = whole_scan(n, 506 + n, ending: "STOP")
    }
  }

  is_whole = each(true, false)
  longer = if is_whole { whole_scan(99, 5005) } else { cut_scan(99, 5002) }
  Fs.files["jobs/oak/site.scan"] = copy longer
  Fs.files["jobs/site.part"] = copy longer[..4096]

  // This suspect has nothing to do with the copy.
  other = each("jobs/oak/other.scan", "jobs/yew/other.scan", "jobs/oak/other.dwg")
  Fs.files[other] = cut_scan(98, 4096)

  found = survey.run(walk.take_inventory(["jobs"]))
  (suspect, offer) = only_offer(found)
  expect found.warnings.has(suspect, offer) == not is_whole
}
