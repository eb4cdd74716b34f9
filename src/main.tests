// Runs the real main on a simulated machine. The tests in command/ use these helpers, and have a
// file for each subject.
import file_details
import system
import server/scenarios { CommandResult, main_host, run_command, write_file }
import ./fixtures {
  blanked, cut_dxf, cut_pdf, drawing, letters, noise, photo, whole_dxf, whole_pdf,
}

pub fn with_tool(scene: fn()) { scenarios.run(main, autostart: false, scene) }

// Runs the command once for each of its calls to the disk, with just that call failing. Returns the
// results that differ from a complete survey's, each of which has to say that it's incomplete.
pub fn fail_each_call(command: Str) -> List<CommandResult> {
  complete = run_command(command)
  var results = List<CommandResult>(), calls_before = 0
  loop {
    main_host().edit_disk(disk => { disk.failing_calls = [calls_before] })
    result = run_command(command)
    if not main_host().edit_disk(disk => disk.failing_calls.is_empty()) { break }
    calls_before += 1

    // A few calls don't read any of the user's files, such as the one for the time zone.
    if result == complete { continue }
    expect result.exit_code == 2
    expect result.stdout.ends_with("The survey is incomplete: 1 couldn't be read.\n")
    results.push(result)
  }

  main_host().edit_disk(disk => disk.failing_calls.clear())  // The last one was never reached.
  results
}

pub fn listed_lines(result: CommandResult) -> List<Text> {
  result.stdout.lines().filter(line => line.ends_with(" bytes)")).map(line => copy line.trim())
}

pub fn write_at(minute: Int, path: Path, contents: [u8]) {
  write_file(path.display(), contents)
  time = system.FileTime.from_seconds(1_790_000_000 + minute * 60)
  main_host().run_function(() => file_details.set_times(path, time, time))
}

pub fn mount(folder: Str) {
  main_host().edit_disk(disk => {
    disk.folders[folder] = true
    disk.mount(folder)
  })
}

pub fn write_photos(folder: Str, ending: [u8] = [0xff, 0xd9]) {
  for n in 1..=3 {
    write_file("{folder}/whole{n}.jpg", photo(n, 3000 + n, ending))
  }
}

pub fn write_small_pdfs(count: Int = 3) {
  for n in 0..count { write_file("job/{n}.pdf", whole_pdf(100 + n, 150 + 21 * n)) }
}

pub fn write_whole_dxfs() {
  for n, name in ["ash", "elm", "oak", "yew"] {
    write_file("jobs/{name}.dxf", whole_dxf(100 + n, 300 + 111 * n))
  }
}

pub fn write_whole_dwgs(count: Int) {
  for n in 0..count {
    write_at(0, "jobs/whole{n}.dwg", concat(["AC1032", [0, 0], noise(n, 293 + 116 * n)]))
  }
}

test "a full disk's period is given in the user's time zone" with scenarios {
  scenarios.run(main, autostart: false, settings: ["TZ=CET-1"], () => {
    write_at(0, "jobs/before.dwg", noise(1, 3001))
    write_at(10, "jobs/a.dwg", "")
    write_at(20, "jobs/b.dwg", "")
    write_at(30, "jobs/c.dwg", "")
    expect run_command("jobs").stdout.lines()[..2] == [
      "Full disk: every new file came out empty from 2026-09-21 15:23 CET to 2026-09-21 15:43 CET",
      "  suspect  jobs/a.dwg  (0 bytes)",
    ]
  })
}

test "a file that can't be read is never more than a suspect" with scenarios {
  with_tool(() => {
    write_photos("jobs")
    write_file("jobs/cut.jpg", photo(4, 70_001)[..65_536])
    write_file("jobs/original.jpg", photo(4, 70_001))
    main_host().run_function(() => file_details.chmod("jobs/cut.jpg", 0))
    result = run_command("jobs")
    expect result.exit_code == 2
    expect result.stdout.lines()[1..3] == ["  suspect  jobs/cut.jpg  (65,536 bytes)", ""]
  })
}

test "an empty file is only likely truncated if the disk was full" with scenarios {
  with_tool(() => {
    write_photos("jobs")
    for n in 1..=2 { write_at(n, "jobs/{n}.jpg", "") }
    expect listed_lines(run_command("jobs")).map(line => line[..7]) == ["suspect", "suspect"]
    write_at(3, "jobs/3.jpg", "")
    expect listed_lines(run_command("jobs")).map(line => line[..6]) == ["likely"].repeat(3)
  })
}

test "two empty files and their backups aren't a full disk" with scenarios {
  with_tool(() => {
    write_photos("jobs")
    for n in 1..=2 {
      write_at(n, "jobs/{n}.jpg", "")
      write_at(n, "backup/{n}.jpg", "")
    }

    result = run_command("jobs backup")
    expect result.stdout.starts_with("Interrupted transfer: nothing arrived\n")
    expect listed_lines(result).map(line => line[..7]) == ["suspect"].repeat(4)
  })
}

test "a name that's empty in many folders is meant to be" with scenarios {
  with_tool(() => {
    write_photos("jobs")
    for n in 1..=3 { write_at(n * 10_000, "jobs/{n}/placeholder.jpg", "") }
    expect run_command("jobs").exit_code == 0
  })
}

test "naming two backups doesn't make an empty file seem to be meant" with scenarios {
  with_tool(() => {
    write_photos("jobs")
    for folder in ["jobs", "stick", "backup"] { write_at(0, "./{folder}/site.jpg", "") }
    expect listed_lines(run_command("jobs stick backup")).has("suspect  jobs/site.jpg  (0 bytes)")
  })
}

test "a file is counted once, however many names lead to it" with scenarios {
  with_tool(() => {
    write_file("jobs/oak/plan.dwg", "plan")
    write_file("jobs/oak/site.JPG", "site")
    write_file("jobs/ash.jpg", "ash")
    write_file("elsewhere/other.pdf", "other")
    main_host().run_function(() => {
      file_details.make_hard_link("jobs/ash.jpg", "jobs/hard.jpg")
      file_details.make_symlink("ash.jpg", "jobs/soft.jpg")
      file_details.make_symlink("../elsewhere", "jobs/outside")
    })

    folders = each("jobs", "jobs jobs", "jobs jobs/oak", "jobs/oak jobs")
    expect run_command(folders)
      == CommandResult { stdout: "Surveyed 3 files of 2 kinds.\nNone looks truncated.\n" }
  })
}

test "each disk has a timeline of its own, whichever named folders are on it" with scenarios {
  with_tool(() => {
    mount("stick")
    write_at(0, "jobs/before.dwg", noise(1, 3001))
    write_at(10, "jobs/a.dwg", "")
    write_at(20, "mail/b.dwg", "")
    write_at(25, "stick/c.dwg", "")
    folders = each("jobs mail stick", "stick mail jobs")

    // The stick's empty file isn't the third of a period.
    expect run_command(folders).exit_code == 0

    // Room on the stick says nothing about the other disk.
    write_at(30, "jobs/d.dwg", "")
    write_at(15, "stick/whole.dwg", noise(2, 3001))
    expect listed_lines(run_command(folders)).sorted() == [
      "suspect  jobs/a.dwg  (0 bytes)",
      "suspect  jobs/d.dwg  (0 bytes)",
      "suspect  mail/b.dwg  (0 bytes)",
    ]

    // Room in any folder of that disk does. It's the third drawing with data, too.
    write_at(15, "mail/whole.dwg", noise(3, 3001))
    result = run_command(folders)
    expect result.stdout.starts_with("Interrupted transfer: nothing arrived\n")
    expect listed_lines(result).size == 4 and not result.stdout.contains("Full disk")
  })
}

test "another disk is only entered if it's named" with scenarios {
  with_tool(() => {
    write_file("jobs/plan.dwg", "plan")
    write_file("jobs/stick/site.jpg", "site")
    mount("jobs/stick")
    expect run_command("jobs").stdout
      == "Not entered, since it's another disk: jobs/stick\nSurveyed 1 file of 1 kind.\nNone looks truncated.\n"
    expect run_command("jobs jobs/stick").stdout
      == "Surveyed 2 files of 2 kinds.\nNone looks truncated.\n"
  })
}

test "a kind is the same in any folder, however it's spelled" with scenarios {
  with_tool(() => {
    write_file("jobs/rev.1/whole.tif", noise(1, 3001))
    write_file("jobs/rev.2/cut.TIFF", noise(1, 30_001)[..8192])
    write_file("jobs/rev.1/backup", noise(1, 30_001))
    write_file("jobs/rev.2/notes", "notes")
    result = run_command("jobs")
    expect listed_lines(result)[0] == "likely   jobs/rev.2/cut.TIFF  (8,192 bytes)"
    expect result.stdout.contains("Surveyed 4 files of 2 kinds.")
  })
}

test "a folder that can't be read is named, and the rest is surveyed" with scenarios {
  with_tool(() => {
    write_file("jobs/locked/plan.dwg", "plan")
    write_file("jobs/site.jpg", "site")
    main_host().run_function(() => file_details.chmod("jobs/locked", 0))
    expect run_command("jobs") == CommandResult {
      exit_code: 2,
      stdout: "Surveyed 1 file of 1 kind.\nNone looks truncated.\nThe survey is incomplete: 1 couldn't be read.\n",
      stderr: "ceiling: \"jobs/locked\": access is denied\n",
    }
  })
}

test "each folder on the command line that can't be read is named, and the rest is surveyed"
    with scenarios {
  with_tool(() => {
    whole = noise(1, 9001)
    write_file("mail/plan.dwg", "plan")
    write_file("jobs/locked/plan.dwg", "plan")
    write_file("jobs/cut.dwg", whole[..4096])
    write_file("backup/whole.dwg", whole)
    main_host().run_function(() => {
      file_details.chmod("mail", each(0, 0x100))  // Or it can be opened, but not entered.
      file_details.chmod("jobs/locked", 0)
    })

    expect run_command(each("mail jobs backup", "mail jobs jobs/locked backup")) == CommandResult {
      exit_code: 2,
      stdout: """
        Interrupted transfer: cut at a multiple of 4 KiB
          likely   jobs/cut.dwg  (4,096 bytes)
                   longer copy: backup/whole.dwg  (9,001 bytes)

        Surveyed 2 files of 1 kind.
        Likely truncated: 1. Suspect by size alone: 0.
        The survey is incomplete: 2 couldn't be read.

        """,
      stderr: "ceiling: \"mail\": access is denied\nceiling: \"jobs/locked\": access is denied\n",
    }
  })
}

test "an unreadable folder is named once, even if it comes before the one above it" with scenarios {
  with_tool(() => {
    write_file("jobs/locked/plan.dwg", "plan")
    main_host().run_function(() => file_details.chmod("jobs/locked", 0))
    result = run_command("jobs/locked jobs")
    expect result.stderr == "ceiling: \"jobs/locked\": access is denied\n"
    expect result.stdout.ends_with("The survey is incomplete: 1 couldn't be read.\n")
  })
}

test "whichever call to the disk fails, it's named and the survey is incomplete" with scenarios {
  with_tool(() => {
    whole = noise(1, 9001)
    write_file("jobs/oak/plan.dwg", whole[..4096])
    write_file("backup/plan.dwg", whole)
    complete = run_command("jobs backup")
    expect complete.exit_code == 1 and complete.stdout.contains("longer copy: backup/plan.dwg")

    messages = Set.of(fail_each_call("jobs backup").map(result => result.stderr))
    names = ["jobs", "jobs/oak", "jobs/oak/plan.dwg", "backup", "backup/plan.dwg"]
    expect messages.keys()
      == names.map(name => "ceiling: \"{name}\": the system reported an error\n")
  })
}

test "a file that can't be read is named, and still counted" with scenarios {
  with_tool(() => {
    write_file("jobs/plan.dwg", "plan")
    main_host().run_function(() => file_details.chmod("jobs/plan.dwg", 0))
    expect run_command("jobs") == CommandResult {
      exit_code: 2,
      stdout: "Surveyed 1 file of 1 kind.\nNone looks truncated.\nThe survey is incomplete: 1 couldn't be read.\n",
      stderr: "ceiling: \"jobs/plan.dwg\": access is denied\n",
    }
  })
}

test "an unreadable file is named in full, on one line" with scenarios {
  with_tool(() => {
    folder = "jobs/" + "{"d".repeat(200)}/".repeat(6)
    write_file("{folder}a\n\u{1b}[31m.dwg", "plan")
    main_host().edit_disk(disk => { disk.denied = ["{folder}a\n\u{1b}[31m.dwg"] })
    expect run_command("jobs").stderr
      == "ceiling: \"{folder}a\u{fffd}\u{fffd}[31m.dwg\": access is denied\n"
  })
}

test "a wrong command line is refused" with scenarios {
  with_tool(() => {
    write_file("plan.dwg", "plan")
    expect run_command("").exit_code == 2
    expect run_command("plan.dwg")
      == CommandResult { exit_code: 2, stderr: "ceiling: \"plan.dwg\": it isn't a folder\n" }
    expect run_command("jobs")
      == CommandResult { exit_code: 2, stderr: "ceiling: \"jobs\": no such file or folder\n" }
    expect run_command("--help").stdout.contains("usage")
  })
}

test "--deep lists a file of 4 KiB or more that lacks the usual ending" with scenarios {
  with_tool(() => {
    for n in 1..=6 { write_file("job/{n}.pdf", whole_pdf(n, 5000 + n)) }
    write_file("job/mailed.pdf", cut_pdf(7, 4097))
    write_file("job/note.pdf", cut_pdf(8, 4095))
    expect run_command("job").exit_code == 0
    expect run_command(each("--deep job", "job --deep")) == CommandResult {
      exit_code: 1,
      stdout: """
        Cause unknown: no pattern in the size
          suspect  job/mailed.pdf  (4,097 bytes)
                   lacks the usual ending, learned from 8 neighbors

        Surveyed 8 files of 1 kind.
        Likely truncated: 0. Suspect: 1.

        """,
    }
  })
}

test "--deep doesn't hold an ending against a kind that's always one size" with scenarios {
  with_tool(() => {
    for n in 1..=3 { write_file("job/{n}.pdf", whole_pdf(n, 5003)) }
    write_file("job/4.pdf", cut_pdf(4, 5003))
    expect run_command("--deep job").exit_code == 0
  })
}

test "with --deep, one sign of a cut makes a suspect, and both make it likely" with scenarios {
  with_tool(() => {
    write_small_pdfs(4)
    write_file("job/terms.pdf", whole_pdf(1, 4200))
    write_file("job/terms-signed.pdf", whole_pdf(1, 4200) + whole_pdf(2, 107))
    write_file("job/plan.pdf", cut_pdf(3, 5003))
    write_file("job/mailed.pdf", cut_pdf(4, 4097))
    write_file("job/newel.dwg", drawing(5, 4400))
    write_file("backup/plan.pdf", whole_pdf(3, 6001))
    write_file("backup/newel.dwg", drawing(5, 4700))
    expect run_command("--deep job backup") == CommandResult {
      exit_code: 1,
      stdout: """
        Cause unknown: no pattern in the size
          likely   job/plan.pdf  (5,003 bytes)
                   lacks the usual ending, learned from 8 neighbors
                   longer copy: backup/plan.pdf  (6,001 bytes)
          suspect  job/mailed.pdf  (4,097 bytes)
                   lacks the usual ending, learned from 8 neighbors
          suspect  job/newel.dwg  (4,400 bytes)
                   longer copy: backup/newel.dwg  (4,700 bytes)

        Surveyed 11 files of 2 kinds.
        Likely truncated: 1. Suspect: 2.

        """,
    }
  })
}

test "--deep finds no longer copy for a small file, or for a kind with one size" with scenarios {
  with_tool(() => {
    write_small_pdfs()
    write_file("job/note.pdf", cut_pdf(1, 4095))
    write_file("backup/note.pdf", whole_pdf(1, 4600))
    write_file("job/saw.cal", letters(2, 4500))
    write_file("job/router.cal", letters(3, 4500))
    write_file("backup/saw.log", letters(2, 4550))
    expect run_command("--deep job backup")
      == CommandResult { stdout: "Surveyed 8 files of 3 kinds.\nNone looks truncated.\n" }
  })
}

test "a blank tail makes a suspect, and another sign makes it likely" with scenarios {
  with_tool(() => {
    write_small_pdfs(6)
    write_file("job/plan.pdf", blanked(cut_pdf(1, 4500), 9000))
    write_file("job/ash.dwg", blanked(drawing(2, 4096), 8400))
    write_file("backup/ash.bak", blanked(drawing(2, 4096), 8400) + drawing(3, 101))

    // This has too little to match, and the next is one zero short of a blank tail.
    write_file("job/elm.e57", blanked(drawing(4, 4095), 8500))
    write_file("backup/elm.bak", blanked(drawing(4, 4095), 8500) + drawing(3, 101))
    write_file("job/oak.dwg", blanked(drawing(5, 4205), 8300))

    expect run_command("job backup").exit_code == 0
    expect run_command("--deep job backup") == CommandResult {
      exit_code: 1,
      stdout: """
        Interrupted transfer: the end is blank
          likely   job/ash.dwg  (8,400 bytes)
                   ends in 4,304 zero bytes
                   longer copy: backup/ash.bak  (8,501 bytes)
          likely   job/plan.pdf  (9,000 bytes)
                   ends in 4,500 zero bytes
                   lacks the usual ending, learned from 7 neighbors
          suspect  job/elm.e57  (8,500 bytes)
                   ends in 4,405 zero bytes

        Surveyed 12 files of 4 kinds.
        Likely truncated: 2. Suspect: 1.

        """,
    }
  })
}

test "a blank tail counts in a kind that's always one size" with scenarios {
  with_tool(() => {
    write_file("job/saw.cal", letters(1, 8192))
    write_file("job/router.cal", blanked([], 8192))
    expect run_command("--deep job").stdout.lines()[..4] == [
      "Interrupted transfer: the end is blank",
      "  suspect  job/router.cal  (8,192 bytes)",
      "           ends in 8,192 zero bytes",
      "",
    ]
  })
}

test "a file that's listed for its size keeps its cause and verdict, and gains a line for its tail"
    with scenarios {
  with_tool(() => {
    write_file("job/site.e57", blanked(letters(1, 5000), 1_000_000))
    expect run_command("--deep job").stdout.lines()[..4] == [
      "Upload limit: cut at 1 MB",
      "  suspect  job/site.e57  (1,000,000 bytes)",
      "           ends in 995,000 zero bytes",
      "",
    ]
  })
}

test "a fuller copy has any name, and matches every byte before the tail" with scenarios {
  with_tool(() => {
    var other = whole_pdf(1, 9001)
    other[4499] ^= 1
    write_small_pdfs()
    write_file("job/plan.pdf", blanked(cut_pdf(1, 4500), 9000))
    write_file("backup/flight.pdf", whole_pdf(1, 9000))
    write_file("backup/other.pdf", other)
    expect run_command("--deep job backup") == CommandResult {
      exit_code: 1,
      stdout: """
        Interrupted transfer: the end is blank
          likely   job/plan.pdf  (9,000 bytes)
                   ends in 4,500 zero bytes
                   lacks the usual ending, learned from 4 neighbors
                   fuller copy: backup/flight.pdf  (9,000 bytes)

        Surveyed 6 files of 1 kind.
        Likely truncated: 1. Suspect: 0.

        """,
    }
  })
}

fn write_three_tries_at_a_scan() {
  for (folder, arrived) in [("job", 4500), ("stick", 6300), ("backup", 10_500)] {
    write_file("{folder}/site.e57", blanked(concat(["ASTM-E57", letters(1, arrived - 8)]), 10_500))
  }
}

test "the fullest copy comes first, and one that's listed itself has a warning" with scenarios {
  with_tool(() => {
    write_three_tries_at_a_scan()
    expect run_command("--deep job stick backup") == CommandResult {
      exit_code: 1,
      stdout: """
        Interrupted transfer: the end is blank
          likely   job/site.e57  (10,500 bytes)
                   ends in 6,000 zero bytes
                   fuller copy: backup/site.e57  (10,500 bytes)
                   fuller copy: stick/site.e57  (10,500 bytes, but may be cut too)
          likely   stick/site.e57  (10,500 bytes)
                   ends in 4,200 zero bytes
                   fuller copy: backup/site.e57  (10,500 bytes)

        Surveyed 3 files of 1 kind.
        Likely truncated: 2. Suspect: 0.

        """,
    }
  })
}

test "without --deep, neither a blank tail nor a cut at an odd size is listed" with scenarios {
  with_tool(() => {
    write_small_pdfs()
    write_three_tries_at_a_scan()
    write_file("job/plan.pdf", cut_pdf(2, 5003))
    write_file("backup/plan.pdf", whole_pdf(2, 6001))
    expect run_command("job stick backup")
      == CommandResult { stdout: "Surveyed 8 files of 2 kinds.\nNone looks truncated.\n" }
  })
}

test "a fuller copy takes 4,096 bytes before the tail, and 4,096 in it" with scenarios {
  with_tool(() => {
    for n, (name, arrived, size) in [
      ("ash", 4205, 8300),
      ("elm", 4096, 8400),
      ("oak", 4095, 8500),
    ] {
      write_file("job/{name}.dwg", blanked(drawing(n, arrived), size))
      write_file("backup/{name}.dwg", drawing(n, size))
    }

    write_file("job/x.e57", blanked([], 4200))
    write_file("job/y.e57", blanked([], 4300))
    expect run_command("--deep job backup") == CommandResult {
      exit_code: 1,
      stdout: """
        Interrupted transfer: the end is blank
          likely   job/elm.dwg  (8,400 bytes)
                   ends in 4,304 zero bytes
                   fuller copy: backup/elm.dwg  (8,400 bytes)
          suspect  job/oak.dwg  (8,500 bytes)
                   ends in 4,405 zero bytes
          suspect  job/x.e57  (4,200 bytes)
                   ends in 4,200 zero bytes
          suspect  job/y.e57  (4,300 bytes)
                   ends in 4,300 zero bytes

        Surveyed 8 files of 2 kinds.
        Likely truncated: 1. Suspect: 3.

        """,
    }
  })
}

test "files that are listed for their sizes come first, and gain what --deep finds" with scenarios {
  with_tool(() => {
    write_small_pdfs()
    write_file("job/plan.pdf", blanked(cut_pdf(1, 5000), 12_288))
    write_file("backup/plan.pdf", whole_pdf(1, 12_288))
    write_file("job/newel.dwg", drawing(2, 4096))
    write_file("job/newel2.dwg", drawing(2, 4600))
    write_file("backup/newel.dwg", drawing(2, 5200))
    write_file("job/site.e57", blanked(letters(3, 4200), 8900))
    expect run_command("--deep job backup") == CommandResult {
      exit_code: 1,
      stdout: """
        Interrupted transfer: cut at a multiple of 4 KiB
          likely   job/newel.dwg  (4,096 bytes)
                   longer copy: backup/newel.dwg  (5,200 bytes)
                   longer copy: job/newel2.dwg  (4,600 bytes, but may be cut too)
          likely   job/plan.pdf  (12,288 bytes)
                   ends in 7,288 zero bytes
                   lacks the usual ending, learned from 3 neighbors
                   fuller copy: backup/plan.pdf  (12,288 bytes)

        Interrupted transfer: the end is blank
          suspect  job/site.e57  (8,900 bytes)
                   ends in 4,700 zero bytes

        Cause unknown: no pattern in the size
          suspect  job/newel2.dwg  (4,600 bytes)
                   longer copy: backup/newel.dwg  (5,200 bytes)

        Surveyed 9 files of 3 kinds.
        Likely truncated: 2. Suspect: 2.
        Cleared: 1 with a suspicious size but the usual ending.

        """,
    }
  })
}

test "in a padded kind, a tail only counts where there's a fuller copy" with scenarios {
  with_tool(() => {
    write_file("job/a.tar", blanked(letters(1, 4200), 8700))
    write_file("job/b.tar", blanked(letters(2, 300), 4500))
    write_file("job/c.tar", blanked(letters(3, 400), 4700))
    write_file("backup/a.tar", letters(1, 8700))
    expect run_command("--deep job backup") == CommandResult {
      exit_code: 1,
      stdout: """
        Interrupted transfer: the end is blank
          likely   job/a.tar  (8,700 bytes)
                   ends in 4,500 zero bytes
                   fuller copy: backup/a.tar  (8,700 bytes)

        Surveyed 4 files of 1 kind.
        Likely truncated: 1. Suspect: 0.

        """,
    }
  })
}

test "padding takes three blank files and over half of the large ones, without their backups"
    with scenarios {
  with_tool(() => {
    (blank, whole, is_padded) = each((2, 0, false), (3, 2, true), (3, 3, false), (4, 3, true))
    for n in 0..blank {
      write_file("job/blank{n}.tar", blanked(letters(n, 300), 4500 + n))
    }

    for n in 0..whole { write_file("job/whole{n}.tar", letters(10 + n, 4600 + n)) }

    for n in 0..5 { write_file("job/small{n}.tar", letters(20 + n, 4095 - n)) }

    backup = each("blank", "whole")
    if backup == "blank" {
      write_file("job/old/blank0.tar", blanked(letters(0, 300), 4500))
    }

    if backup == "whole" and whole > 0 { write_file("job/old/whole0.tar", letters(10, 4600)) }
    expect listed_lines(run_command("--deep job")).size
      == if is_padded { 0 } else { blank + Int(backup == "blank") }
  })
}

test "a padded file gets no line for its zeros, whatever else it's listed for" with scenarios {
  with_tool(() => {
    write_file("job/a.tar", blanked(letters(1, 4200), 8700))
    write_file("job/b.tar", blanked(letters(2, 300), 4500))
    write_file("job/c.tar", blanked(letters(3, 400), 1_000_000))
    write_file("job/joined.bin", blanked(letters(1, 4200), 8700) + letters(4, 101))
    expect run_command("--deep job").stdout.lines()[..7] == [
      "Upload limit: cut at 1 MB",
      "  suspect  job/c.tar  (1,000,000 bytes)",
      "",
      "Cause unknown: no pattern in the size",
      "  suspect  job/a.tar  (8,700 bytes)",
      "           longer copy: job/joined.bin  (8,801 bytes)",
      "",
    ]
  })
}

test "with --deep, a call that fails is named, and no file that it spares is dropped"
    with scenarios {
  with_tool(() => {
    write_file("jobs/plan.dwg", blanked(letters(1, 4200), 1_000_000))
    write_file("jobs/plan.bak", letters(1, 9001) + blanked([], 991_002) + letters(2, 50))
    write_file("jobs/plan.part", letters(1, 5003))
    complete = run_command("--deep jobs")
    expect complete.exit_code == 1 and complete.stdout.contains("fuller copy: jobs/plan.bak")
    expect complete.stdout.contains("longer copy: jobs/plan.bak")

    results =
      fail_each_call("--deep jobs").filter(result => result.stdout.contains("Surveyed 3 files"))
    expect results.all(result => result.stdout.starts_with("Upload limit: cut at 1 MB\n"))

    names = ["jobs", "jobs/plan.bak", "jobs/plan.dwg", "jobs/plan.part"]
    expect Set.of(results.map(result => result.stderr))
      == Set.of(names.map(name => "ceiling: \"{name}\": the system reported an error\n"))
  })
}

test "a fuller copy makes a suspect by size likely, and is warned of like a longer one"
    with scenarios {
  with_tool(() => {
    write_small_pdfs()
    write_file("job/plan.pdf", blanked(concat([[1, 2], letters(1, 5000)]), 1_000_000))
    write_file(
      "job/plan.bak",
      blanked(concat([[1, 2], letters(1, 6000)]), 1_000_000) + letters(2, 9),
    )
    write_file("job/yew.pdf", blanked(cut_pdf(3, 5000), 12_288))
    write_file("job/yew.bak", cut_pdf(3, 12_301))
    expect run_command("job").stdout.contains("  suspect  job/plan.pdf")
    expect run_command("--deep job").stdout.lines()[..10] == [
      "Upload limit: cut at 1 MB",
      "  likely   job/plan.pdf  (1,000,000 bytes)",
      "           ends in 994,998 zero bytes",
      "           fuller copy: job/plan.bak  (1,000,009 bytes)",
      "",
      "Interrupted transfer: cut at a multiple of 4 KiB",
      "  likely   job/yew.pdf  (12,288 bytes)",
      "           ends in 7,288 zero bytes",
      "           lacks the usual ending, learned from 3 neighbors",
      "           fuller copy: job/yew.bak  (12,301 bytes, but may be cut too)",
    ]
  })
}

const cut_flight = """
  Interrupted transfer: cut at a multiple of 4 KiB
    likely   jobs/flight.dxf  (12,288 bytes)
             lacks the usual ending, learned from 4 neighbors
  """

test "--only leaves out the suspects of other kinds" with scenarios {
  with_tool(() => {
    write_whole_dxfs()
    write_file("jobs/flight.dxf", cut_dxf(1, 12_288))
    write_file("backup/flight.dxf", whole_dxf(1, 13_001))
    for n, size in [5000, 5000, 5000, 213] { write_file("jobs/cache/t{n}.log", letters(n, size)) }

    expect run_command("jobs backup").stdout.contains("jobs/cache/t1.log")
    expect run_command(each("--only dxf jobs backup", "jobs backup --only=dxf")) == CommandResult {
      exit_code: 1,
      stdout: """
        {cut_flight}
                   longer copy: backup/flight.dxf  (13,001 bytes)

        Surveyed 6 files of 1 kind.
        Left out by --only: 4 files.
        Likely truncated: 1. Suspect by size alone: 0.

        """,
    }
  })
}

test "--only spells kinds as the survey does, and doesn't go by folders' names" with scenarios {
  with_tool(() => {
    for name in ["hall.JPG", "newel.jpeg", "plan.dxf", "._plan.dxf", "dxf"] {
      write_file("jobs/{name}", name)
    }

    write_file("jobs/old.dxf/notes.txt", "notes")
    write_file("jobs/site.zip/tread.jpg", "a tread, from above")
    expect run_command("--only .DXF,jpeg jobs") == CommandResult {
      stdout: "Surveyed 4 files of 2 kinds.\nLeft out by --only: 3 files.\nNone looks truncated.\n",
    }
  })
}

test "with --only, a copy is only offered if its kind is named too" with scenarios {
  with_tool(() => {
    write_whole_dxfs()
    write_file("jobs/flight.dxf", cut_dxf(1, 12_288))
    write_file("jobs/flight.bak", whole_dxf(1, 13_001))
    expect run_command("--only dxf jobs") == CommandResult {
      exit_code: 1,
      stdout: """
        {cut_flight}

        Surveyed 5 files of 1 kind.
        Left out by --only: 1 file.
        Likely truncated: 1. Suspect by size alone: 0.

        """,
    }

    expect run_command("--only dxf --only bak jobs") == CommandResult {
      exit_code: 1,
      stdout: """
        {cut_flight}
                   longer copy: jobs/flight.bak  (13,001 bytes)

        Surveyed 6 files of 2 kinds.
        Likely truncated: 1. Suspect by size alone: 0.

        """,
    }
  })
}

test "kinds that --only leaves out don't help to make a pileup" with scenarios {
  with_tool(() => {
    for n, name in ["a.xyz", "b.xyz", "d.pts"] { write_file("jobs/{name}", letters(n, 5000)) }
    write_file("jobs/c.xyz", letters(3, 152))
    write_file("jobs/e.pts", letters(4, 263))
    expect listed_lines(run_command("jobs")).size == 3
    expect run_command("--only xyz jobs") == CommandResult {
      stdout: "Surveyed 3 files of 1 kind.\nLeft out by --only: 2 files.\nNone looks truncated.\n",
    }
  })
}

test "kinds that --only leaves out don't help to show a block" with scenarios {
  with_tool(() => {
    for n, name in ["a.xyz", "b.pts", "c.las", "d.ply"] {
      write_file("jobs/stick/{name}", letters(n, 4096 * (2 * n + 1)))
      write_file("jobs/{name}", letters(10 + n, 301 + 2 * n))
    }

    expect listed_lines(run_command("jobs")).has("suspect  jobs/stick/a.xyz  (4,096 bytes)")
    expect run_command("--only xyz jobs").exit_code == 0
  })
}

test "--only works with --deep" with scenarios {
  with_tool(() => {
    write_file("jobs/hall.xyz", blanked(letters(1, 4500), 9003))
    write_file("jobs/old/hall.xyz", letters(1, 9003))
    write_file("jobs/void.xyz", blanked([], 4096))
    write_file("jobs/cache.tmp", each(blanked(letters(2, 101), 4197), letters(1, 9501)))
    expect run_command("--deep --only xyz jobs") == CommandResult {
      exit_code: 1,
      stdout: """
        Interrupted transfer: the end is blank
          likely   jobs/hall.xyz  (9,003 bytes)
                   ends in 4,503 zero bytes
                   fuller copy: jobs/old/hall.xyz  (9,003 bytes)
          suspect  jobs/void.xyz  (4,096 bytes)
                   ends in 4,096 zero bytes

        Surveyed 3 files of 1 kind.
        Left out by --only: 1 file.
        Likely truncated: 1. Suspect: 1.

        """,
    }
  })
}

test "each named kind with no files is mentioned once, just before the count" with scenarios {
  with_tool(() => {
    write_whole_dxfs()
    write_file("jobs/landing.dwg", "AC1032 landing\n")
    expect run_command("--only dgw,dxf,tiff,DGW jobs") == CommandResult {
      stdout: """
        No files of this kind: dgw
        No files of this kind: tif
        Surveyed 4 files of 1 kind.
        Left out by --only: 1 file.
        None looks truncated.

        """,
    }

    mount("jobs/stick")
    expect run_command("--only .X\u{1b}y jobs") == CommandResult {
      stdout: """
        Not entered, since it's another disk: jobs/stick
        No files of this kind: x\u{fffd}y
        Surveyed 0 files of 0 kinds.
        Left out by --only: 5 files.
        None looks truncated.

        """,
    }
  })
}

test "a name that can't be a kind is refused" with scenarios {
  with_tool(() => {
    write_whole_dxfs()
    only = each("--only dxf,tar.gz", "--only=", "--only dxf,", "--only dxf --only a/b")
    result = run_command("{only} jobs")
    expect result.exit_code == 2 and result.stdout == ""
    expect result.stderr.starts_with("ceiling: --only takes extensions")
  })
}

test "with --only, an unreadable file only matters if its kind is named" with scenarios {
  with_tool(() => {
    write_file("jobs/plan.dwg", "plan")
    write_file("jobs/site.jpg", "site")
    main_host().run_function(() => file_details.chmod("jobs/site.jpg", 0))
    summary = "Surveyed 1 file of 1 kind.\nLeft out by --only: 1 file.\nNone looks truncated.\n"
    expect run_command("--only dwg jobs") == CommandResult { stdout: summary }
    expect run_command("--only jpg jobs") == CommandResult {
      exit_code: 2,
      stdout: "{summary}The survey is incomplete: 1 couldn't be read.\n",
      stderr: "ceiling: \"jobs/site.jpg\": access is denied\n",
    }
  })
}

test "with --only, a photo still shows whether the disk had room" with scenarios {
  with_tool(() => {
    command = each("--only dwg jobs", "--deep --only dwg jobs")
    write_at(0, "jobs/before.dwg", noise(1, 3001))
    write_at(1, "jobs/before.jpg", noise(2, 3001))
    for n in 1..=3 { write_at(10 * n, "jobs/{n}.dwg", "") }
    write_at(40, "jobs/empty.jpg", "")
    expect run_command(command).stdout.lines()[..5] == [
      "Full disk: every new file came out empty from 2026-09-21 14:23 UTC to 2026-09-21 14:53 UTC",
      "  suspect  jobs/1.dwg  (0 bytes)",
      "  suspect  jobs/2.dwg  (0 bytes)",
      "  suspect  jobs/3.dwg  (0 bytes)",
      "",
    ]

    write_at(25, "jobs/whole.jpg", noise(3, 3001))
    expect run_command(command) == CommandResult {
      stdout: "Surveyed 4 files of 1 kind.\nLeft out by --only: 3 files.\nNone looks truncated.\n",
    }
  })
}

test "an empty drawing is a suspect beside three whole ones, and an empty text isn't"
    with scenarios {
  with_tool(() => {
    write_whole_dwgs(2)
    write_at(0, "jobs/plan.dwg", "")
    expect run_command("jobs")
      == CommandResult { stdout: "Surveyed 3 files of 1 kind.\nNone looks truncated.\n" }

    write_whole_dwgs(3)
    write_at(0, "jobs/todo.txt", "")
    for n in 0..3 {
      write_file("jobs/{n}.txt", concat([letters(n, 100 + 14 * n), "\n"]))
    }

    expect run_command("jobs") == CommandResult {
      exit_code: 1,
      stdout: """
        Interrupted transfer: nothing arrived
          suspect  jobs/plan.dwg  (0 bytes)

        Surveyed 8 files of 2 kinds.
        Likely truncated: 0. Suspect by size alone: 1.

        """,
    }
  })
}

test "the empty drawings on a stick that filled within one tick are suspects" with scenarios {
  with_tool(() => {
    write_whole_dwgs(6)
    write_at(10, "jobs/cut.dwg", concat(["AC1032", [0, 0], noise(9, 28_664)]))
    for n in 0..10 { write_at(10, "jobs/{n}.dwg", "") }
    lines = List.filled_by(10, n => "  suspect  jobs/{n}.dwg  (0 bytes)\n").join("")
    expect run_command(each("jobs", "--deep jobs")).stdout
      .starts_with("Interrupted transfer: nothing arrived\n{lines}\n")
  })
}

test "a file that can't be compared is named, and doesn't pass for a backup" with scenarios {
  with_tool(() => {
    for n in 1..=3 {
      var image = blanked([1], 1_000_000)
      image[5000 + n] = 1
      write_file("jobs/{n}/cutter.img", image)
    }

    expect run_command("jobs").exit_code == 0
    for result in fail_each_call("jobs") {
      if result.stdout.contains("Surveyed 3 files") { expect listed_lines(result).is_empty() }
    }

    main_host().run_function(() => {
      for n in 1..=3 { file_details.chmod("jobs/{n}/cutter.img", 0) }
    })

    expect run_command("jobs").stdout.lines()[1..]
      == ["None looks truncated.", "The survey is incomplete: 3 couldn't be read."]
  })
}
