// What becomes of a file or a folder that can't be read.
import file_details
import server/scenarios { CommandResult, main_host, run_command, write_file }
import ../fixtures { blanked, letters, noise, photo }
import ../main { fail_each_call, listed_lines, with_tool, write_photos }

test "a folder that can't be read is named, and the rest is surveyed" with scenarios {
  with_tool(() => {
    write_file("jobs/locked/plan.dwg", "plan")
    write_file("jobs/site.jpg", "site")
    main_host().run_function(() => file_details.chmod("jobs/locked", 0))
    expect run_command("jobs") == CommandResult {
      exit_code: 2,
      stdout: "Surveyed 1 file of 1 kind.\nNone looks truncated.\nThe survey is incomplete: 1 couldn't be read.\n",
      stderr: "ceiling: \"jobs/locked\": access is denied\n",
    }
  })
}

test "each folder on the command line that can't be read is named, and the rest is surveyed"
    with scenarios {
  with_tool(() => {
    whole = noise(1, 9001)
    write_file("mail/plan.dwg", "plan")
    write_file("jobs/locked/plan.dwg", "plan")
    write_file("jobs/cut.dwg", whole[..4096])
    write_file("backup/whole.dwg", whole)
    main_host().run_function(() => {
      file_details.chmod("mail", each(0, 0x100))  // Or it can be opened, but not entered.
      file_details.chmod("jobs/locked", 0)
    })

    expect run_command(each("mail jobs backup", "mail jobs jobs/locked backup")) == CommandResult {
      exit_code: 2,
      stdout: """
        Interrupted transfer: cut at a multiple of 4 KiB
          likely   jobs/cut.dwg  (4,096 bytes)
                   longer copy: backup/whole.dwg  (9,001 bytes)

        Surveyed 2 files of 1 kind.
        Likely truncated: 1. Suspect by size alone: 0.
        The survey is incomplete: 2 couldn't be read.

        """,
      stderr: "ceiling: \"mail\": access is denied\nceiling: \"jobs/locked\": access is denied\n",
    }
  })
}

test "an unreadable folder is named once, even if it comes before the one above it" with scenarios {
  with_tool(() => {
    write_file("jobs/locked/plan.dwg", "plan")
    main_host().run_function(() => file_details.chmod("jobs/locked", 0))
    result = run_command("jobs/locked jobs")
    expect result.stderr == "ceiling: \"jobs/locked\": access is denied\n"
    expect result.stdout.ends_with("The survey is incomplete: 1 couldn't be read.\n")
  })
}

test "a file that can't be read is named, and still counted" with scenarios {
  with_tool(() => {
    write_file("jobs/plan.dwg", "plan")
    main_host().run_function(() => file_details.chmod("jobs/plan.dwg", 0))
    expect run_command("jobs") == CommandResult {
      exit_code: 2,
      stdout: "Surveyed 1 file of 1 kind.\nNone looks truncated.\nThe survey is incomplete: 1 couldn't be read.\n",
      stderr: "ceiling: \"jobs/plan.dwg\": access is denied\n",
    }
  })
}

test "an unreadable file is named in full, on one line" with scenarios {
  with_tool(() => {
    folder = "jobs/" + "{"d".repeat(200)}/".repeat(6)
    write_file("{folder}a\n\u{1b}[31m.dwg", "plan")
    main_host().edit_disk(disk => { disk.denied = ["{folder}a\n\u{1b}[31m.dwg"] })
    expect run_command("jobs").stderr
      == "ceiling: \"{folder}a\u{fffd}\u{fffd}[31m.dwg\": access is denied\n"
  })
}

test "a file that can't be read is never more than a suspect" with scenarios {
  with_tool(() => {
    write_photos("jobs")
    write_file("jobs/cut.jpg", photo(4, 70_001)[..65_536])
    write_file("jobs/original.jpg", photo(4, 70_001))
    main_host().run_function(() => file_details.chmod("jobs/cut.jpg", 0))
    result = run_command("jobs")
    expect result.exit_code == 2
    expect result.stdout.lines()[1..3] == ["  suspect  jobs/cut.jpg  (65,536 bytes)", ""]
  })
}

test "a file that can't be compared is named, and doesn't pass for a backup" with scenarios {
  with_tool(() => {
    for n in 1..=3 {
      var image = blanked([1], 1_000_000)
      image[5000 + n] = 1
      write_file("jobs/{n}/cutter.img", image)
    }

    expect run_command("jobs").exit_code == 0
    for result in fail_each_call("jobs") {
      if result.stdout.contains("Surveyed 3 files") { expect listed_lines(result).is_empty() }
    }

    main_host().run_function(() => {
      for n in 1..=3 { file_details.chmod("jobs/{n}/cutter.img", 0) }
    })

    expect run_command("jobs").stdout.lines()[1..]
      == ["None looks truncated.", "The survey is incomplete: 3 couldn't be read."]
  })
}

test "whichever call to the disk fails, it's named and the survey is incomplete" with scenarios {
  with_tool(() => {
    whole = noise(1, 9001)
    write_file("jobs/oak/plan.dwg", whole[..4096])
    write_file("backup/plan.dwg", whole)
    complete = run_command("jobs backup")
    expect complete.exit_code == 1 and complete.stdout.contains("longer copy: backup/plan.dwg")

    messages = Set.of(fail_each_call("jobs backup").map(result => result.stderr))
    names = ["jobs", "jobs/oak", "jobs/oak/plan.dwg", "backup", "backup/plan.dwg"]
    expect messages.keys()
      == names.map(name => "ceiling: \"{name}\": the system reported an error\n")
  })
}

test "with --deep, a call that fails is named, and no file that it spares is dropped"
    with scenarios {
  with_tool(() => {
    write_file("jobs/plan.dwg", blanked(letters(1, 4200), 1_000_000))
    write_file("jobs/plan.bak", letters(1, 9001) + blanked([], 991_002) + letters(2, 50))
    write_file("jobs/plan.part", letters(1, 5003))
    complete = run_command("--deep jobs")
    expect complete.exit_code == 1 and complete.stdout.contains("fuller copy: jobs/plan.bak")
    expect complete.stdout.contains("longer copy: jobs/plan.bak")

    results =
      fail_each_call("--deep jobs").filter(result => result.stdout.contains("Surveyed 3 files"))
    expect results.all(result => result.stdout.starts_with("Upload limit: cut at 1 MB\n"))

    names = ["jobs", "jobs/plan.bak", "jobs/plan.dwg", "jobs/plan.part"]
    expect Set.of(results.map(result => result.stderr))
      == Set.of(names.map(name => "ceiling: \"{name}\": the system reported an error\n"))
  })
}
