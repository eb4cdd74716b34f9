import system { FakeDisk }
import ./survey
import ./walk

with Fs, Disk, FileInfo, FileControl = FakeDisk.new()

test "likely files come first, an open file is set aside, and no name can forge a line" {
  Fs.files["jobs/a\n.dwg"] = List.filled(1 << 20, u8(1))
  Fs.files["jobs/b\n.dwg"] = List.filled(1 << 20, u8(2))
  Fs.files["jobs/c\n.dwg"] = List.filled(1 << 20, u8(3))
  Fs.files["jobs/whole\n.dwg"] = List.filled((1 << 20) + 50_001, u8(3))
  Fs.folders["jobs/stick\n"] = true
  Fs.mount("jobs/stick\n")
  inventory = walk.take_inventory(["jobs"])
  FileInfo.has_writer_in.answer_next(:yes)

  expect describe(inventory, survey.run(inventory), Zone.new_utc()) == """
    Upload limit: cut at 1 MiB
      likely   jobs/c\u{fffd}.dwg  (1,048,576 bytes)
               longer copy: jobs/whole\u{fffd}.dwg  (1,098,577 bytes)
      suspect  jobs/b\u{fffd}.dwg  (1,048,576 bytes)

    Not entered, since it's another disk: jobs/stick\u{fffd}
    Not judged, since it's still being written: jobs/a\u{fffd}.dwg
    Surveyed 4 files of 1 kind.
    Likely truncated: 1. Suspect by size alone: 1.
    The survey is incomplete: 1 couldn't be judged.

    """
}

test "a download that ends during the survey isn't called truncated" {
  for n in 1..=4 {
    Fs.files["jobs/{n}.scan"] = concat(["SC", List.filled(9000 + n, u8(n)), "END"])
  }

  Fs.files["jobs/new\n.scan"] = concat(["SC", List.filled(4094, u8(9))])
  inventory = walk.take_inventory(["jobs"])

  match each("finished", "renamed") {
    "finished" => Fs.files["jobs/new\n.scan"].extend("END")
    else => io.rename("jobs/new\n.scan", "jobs/done.scan")
  }

  expect describe(inventory, survey.run(inventory), Zone.new_utc()) == """
    Not judged, since it changed during the survey: jobs/new\u{fffd}.scan
    Surveyed 5 files of 1 kind.
    None looks truncated.
    The survey is incomplete: 1 couldn't be judged.

    """
}
