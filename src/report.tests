import file_details
import system { FakeDisk }
import ./fixtures { cut_scan, whole_scan }
import ./survey
import ./walk

with Fs, Disk, FileInfo, FileControl = FakeDisk.new()

test "likely files come first, an open file is set aside, and no name can forge a line" {
  Fs.files["jobs/a\n.dwg"] = List.filled(1 << 20, u8(1))
  Fs.files["jobs/b\n.dwg"] = List.filled(1 << 20, u8(2))
  Fs.files["jobs/c\n.dwg"] = List.filled(1 << 20, u8(3))
  Fs.files["jobs/whole\n.dwg"] = List.filled((1 << 20) + 50_001, u8(3))
  Fs.folders["jobs/stick\n"] = true
  Fs.mount("jobs/stick\n")
  inventory = walk.take_inventory(["jobs"])
  FileInfo.has_writer_in.answer_next(:yes)

  expect describe(inventory, survey.run(inventory), Zone.new_utc()) == """
    Upload limit: cut at 1 MiB
      likely   jobs/c\u{fffd}.dwg  (1,048,576 bytes)
               longer copy: jobs/whole\u{fffd}.dwg  (1,098,577 bytes)
      suspect  jobs/b\u{fffd}.dwg  (1,048,576 bytes)

    Not entered, since it's another disk: jobs/stick\u{fffd}
    Not judged, since it's still being written: jobs/a\u{fffd}.dwg
    Surveyed 4 files of 1 kind.
    Likely truncated: 1. Suspect by size alone: 1.
    The survey is incomplete: 1 couldn't be judged.

    """
}

test "a download that ends during the survey isn't called truncated" {
  for n in 1..=4 { Fs.files["jobs/{n}.scan"] = whole_scan(n, 9005 + n) }

  Fs.files["jobs/new\n.scan"] = cut_scan(9, 4096)
  inventory = walk.take_inventory(["jobs"])

  match each("finished", "renamed") {
    "finished" => Fs.files["jobs/new\n.scan"].extend("END")
    else => io.rename("jobs/new\n.scan", "jobs/done.scan")
  }

  expect describe(inventory, survey.run(inventory), Zone.new_utc()) == """
    Not judged, since it changed during the survey: jobs/new\u{fffd}.scan
    Surveyed 5 files of 1 kind.
    None looks truncated.
    The survey is incomplete: 1 couldn't be judged.

    """
}

type Fate = untouched | open | grown | removed
type Fates = List<Fate> where it.size <= 8

test "each file that wasn't judged is named, and they're counted on the last line" (fates: Fates) {
  for n in 1..=3 { Fs.files["jobs/whole{n}.scan"] = whole_scan(n, 505 + n) }

  for n, _ in fates { Fs.files["jobs/{n}.scan"] = cut_scan(n, 4096) }

  Fs.files["jobs/notes"] = [1]
  is_locked = each(false, true)
  if is_locked { file_details.chmod("jobs/notes", 0) }
  inventory = walk.take_inventory(["jobs"])

  var named = List<Text>()
  for n, fate in fates {
    FileInfo.has_writer_in.answer_next(if fate is :open { :yes } else { :no })
    match fate {
      :untouched => continue
      :open => {}
      :grown => Fs.files["jobs/{n}.scan"].extend("END")
      :removed => io.remove("jobs/{n}.scan")
    }

    reason = if fate is :open { "it's still being written" } else { "it changed during the survey" }
    named.push("Not judged, since {reason}: jobs/{n}.scan")
  }

  var ending = ""
  if is_locked {
    ending.add("The survey is incomplete: 1 couldn't be read.\n")
  }

  if not named.is_empty() {
    ending.add("The survey is incomplete: {named.size} couldn't be judged.\n")
  }

  report = describe(inventory, survey.run(inventory), Zone.new_utc())
  expect report.lines()
      .filter(line => line.starts_with("Not judged"))
      .map(line => copy line)
      .sorted()
    == named.sorted()
  expect report[(report.find_bytes("The survey is incomplete") else report.size)..] == ending
}

test "with --deep, the files that weren't judged are named once each, in the order of the walk" {
  for n in 1..=6 { Fs.files["jobs/whole{n}.scan"] = whole_scan(n, 505 + n) }

  cut = [("a", 5003), ("b", 4096), ("c", 5009)]
  for (name, size) in cut { Fs.files["jobs/{name}.scan"] = cut_scan(name[0], size) }

  inventory = walk.take_inventory(["jobs"], is_deep: true)

  is_open = each(true, false)
  for (name, _) in cut {
    FileInfo.has_writer_in.answer_next(if is_open { :yes } else { :no })
    if not is_open { Fs.files["jobs/{name}.scan"].extend("END") }
  }

  reason = if is_open { "it's still being written" } else { "it changed during the survey" }
  expect describe(inventory, survey.run(inventory), Zone.new_utc()) == """
    Not judged, since {reason}: jobs/a.scan
    Not judged, since {reason}: jobs/b.scan
    Not judged, since {reason}: jobs/c.scan
    Surveyed 9 files of 1 kind.
    None looks truncated.
    The survey is incomplete: 3 couldn't be judged.

    """
}

test "a copy that's still being written has a warning under a file that --deep adds" {
  Fs.files["jobs/site.e57"] = List.filled(1 << 20, u8(1))
  Fs.files["jobs/site.part"] = List.filled(5003, u8(1))
  inventory = walk.take_inventory(["jobs"], is_deep: true)
  FileInfo.has_writer_in.answer_next(:yes)

  report = describe(inventory, survey.run(inventory), Zone.new_utc())
  expect report.contains("Not judged, since it's still being written: jobs/site.e57")
  expect report.contains("longer copy: jobs/site.e57  (1,048,576 bytes, but may be cut too)")
}

test "a copy that lacks the ending of a file that's set aside has a warning under one that --deep adds" {
  for n in 1..=3 { Fs.files["jobs/whole{n}.scan"] = whole_scan(n, 505 + n) }
  Fs.files["jobs/site.scan"] = cut_scan(9, 4096)
  Fs.files["jobs/site.part"] = cut_scan(9, 4501)
  Fs.files["jobs/site.bak"] = cut_scan(9, 5003)
  inventory = walk.take_inventory(["jobs"], is_deep: true)
  FileInfo.has_writer_in.answer_next(:yes)

  report = describe(inventory, survey.run(inventory), Zone.new_utc())
  expect report.lines()[1..5] == [
    "  suspect  jobs/site.part  (4,501 bytes)",
    "           longer copy: jobs/site.bak  (5,003 bytes, but may be cut too)",
    "",
    "Not judged, since it's still being written: jobs/site.scan",
  ]
}
