// How --deep judges a file that ends in zeros, offers fuller copies and tells padding apart.
import server/scenarios { CommandResult, run_command, write_file }
import ../fixtures { blanked, cut_pdf, drawing, letters, whole_pdf }
import ../main { listed_lines, with_tool, write_small_pdfs }

fn write_three_tries_at_a_scan() {
  for (folder, arrived) in [("job", 4500), ("stick", 6300), ("backup", 10_500)] {
    write_file("{folder}/site.e57", blanked(concat(["ASTM-E57", letters(1, arrived - 8)]), 10_500))
  }
}

test "a blank tail makes a suspect, and another sign makes it likely" with scenarios {
  with_tool(() => {
    write_small_pdfs(6)
    write_file("job/plan.pdf", blanked(cut_pdf(1, 4500), 9000))
    write_file("job/ash.dwg", blanked(drawing(2, 4096), 8400))
    write_file("backup/ash.bak", blanked(drawing(2, 4096), 8400) + drawing(3, 101))

    // This has too little to match, and the next is one zero short of a blank tail.
    write_file("job/elm.e57", blanked(drawing(4, 4095), 8500))
    write_file("backup/elm.bak", blanked(drawing(4, 4095), 8500) + drawing(3, 101))
    write_file("job/oak.dwg", blanked(drawing(5, 4205), 8300))

    expect run_command("job backup").exit_code == 0
    expect run_command("--deep job backup") == CommandResult {
      exit_code: 1,
      stdout: """
        Interrupted transfer: the end is blank
          likely   job/ash.dwg  (8,400 bytes)
                   ends in 4,304 zero bytes
                   longer copy: backup/ash.bak  (8,501 bytes)
          likely   job/plan.pdf  (9,000 bytes)
                   ends in 4,500 zero bytes
                   lacks the usual ending, learned from 7 neighbors
          suspect  job/elm.e57  (8,500 bytes)
                   ends in 4,405 zero bytes

        Surveyed 12 files of 4 kinds.
        Likely truncated: 2. Suspect: 1.

        """,
    }
  })
}

test "a blank tail counts in a kind that's always one size" with scenarios {
  with_tool(() => {
    write_file("job/saw.cal", letters(1, 8192))
    write_file("job/router.cal", blanked([], 8192))
    expect run_command("--deep job").stdout.lines()[..4] == [
      "Interrupted transfer: the end is blank",
      "  suspect  job/router.cal  (8,192 bytes)",
      "           ends in 8,192 zero bytes",
      "",
    ]
  })
}

test "a file that's listed for its size keeps its cause and verdict, and gains a line for its tail"
    with scenarios {
  with_tool(() => {
    write_file("job/site.e57", blanked(letters(1, 5000), 1_000_000))
    expect run_command("--deep job").stdout.lines()[..4] == [
      "Upload limit: cut at 1 MB",
      "  suspect  job/site.e57  (1,000,000 bytes)",
      "           ends in 995,000 zero bytes",
      "",
    ]
  })
}

test "without --deep, neither a blank tail nor a cut at an odd size is listed" with scenarios {
  with_tool(() => {
    write_small_pdfs()
    write_three_tries_at_a_scan()
    write_file("job/plan.pdf", cut_pdf(2, 5003))
    write_file("backup/plan.pdf", whole_pdf(2, 6001))
    expect run_command("job stick backup")
      == CommandResult { stdout: "Surveyed 8 files of 2 kinds.\nNone looks truncated.\n" }
  })
}

test "a fuller copy has any name, and matches every byte before the tail" with scenarios {
  with_tool(() => {
    var other = whole_pdf(1, 9001)
    other[4499] ^= 1
    write_small_pdfs()
    write_file("job/plan.pdf", blanked(cut_pdf(1, 4500), 9000))
    write_file("backup/flight.pdf", whole_pdf(1, 9000))
    write_file("backup/other.pdf", other)
    expect run_command("--deep job backup") == CommandResult {
      exit_code: 1,
      stdout: """
        Interrupted transfer: the end is blank
          likely   job/plan.pdf  (9,000 bytes)
                   ends in 4,500 zero bytes
                   lacks the usual ending, learned from 4 neighbors
                   fuller copy: backup/flight.pdf  (9,000 bytes)

        Surveyed 6 files of 1 kind.
        Likely truncated: 1. Suspect: 0.

        """,
    }
  })
}

test "a fuller copy takes 4,096 bytes before the tail, and 4,096 in it" with scenarios {
  with_tool(() => {
    for n, (name, arrived, size) in [
      ("ash", 4205, 8300),
      ("elm", 4096, 8400),
      ("oak", 4095, 8500),
    ] {
      write_file("job/{name}.dwg", blanked(drawing(n, arrived), size))
      write_file("backup/{name}.dwg", drawing(n, size))
    }

    write_file("job/x.e57", blanked([], 4200))
    write_file("job/y.e57", blanked([], 4300))
    expect run_command("--deep job backup") == CommandResult {
      exit_code: 1,
      stdout: """
        Interrupted transfer: the end is blank
          likely   job/elm.dwg  (8,400 bytes)
                   ends in 4,304 zero bytes
                   fuller copy: backup/elm.dwg  (8,400 bytes)
          suspect  job/oak.dwg  (8,500 bytes)
                   ends in 4,405 zero bytes
          suspect  job/x.e57  (4,200 bytes)
                   ends in 4,200 zero bytes
          suspect  job/y.e57  (4,300 bytes)
                   ends in 4,300 zero bytes

        Surveyed 8 files of 2 kinds.
        Likely truncated: 1. Suspect: 3.

        """,
    }
  })
}

test "the fullest copy comes first, and one that's listed itself has a warning" with scenarios {
  with_tool(() => {
    write_three_tries_at_a_scan()
    expect run_command("--deep job stick backup") == CommandResult {
      exit_code: 1,
      stdout: """
        Interrupted transfer: the end is blank
          likely   job/site.e57  (10,500 bytes)
                   ends in 6,000 zero bytes
                   fuller copy: backup/site.e57  (10,500 bytes)
                   fuller copy: stick/site.e57  (10,500 bytes, but may be cut too)
          likely   stick/site.e57  (10,500 bytes)
                   ends in 4,200 zero bytes
                   fuller copy: backup/site.e57  (10,500 bytes)

        Surveyed 3 files of 1 kind.
        Likely truncated: 2. Suspect: 0.

        """,
    }
  })
}

test "a fuller copy makes a suspect by size likely, and is warned of like a longer one"
    with scenarios {
  with_tool(() => {
    write_small_pdfs()
    write_file("job/plan.pdf", blanked(concat([[1, 2], letters(1, 5000)]), 1_000_000))
    write_file(
      "job/plan.bak",
      blanked(concat([[1, 2], letters(1, 6000)]), 1_000_000) + letters(2, 9),
    )
    write_file("job/yew.pdf", blanked(cut_pdf(3, 5000), 12_288))
    write_file("job/yew.bak", cut_pdf(3, 12_301))
    expect run_command("job").stdout.contains("  suspect  job/plan.pdf")
    expect run_command("--deep job").stdout.lines()[..10] == [
      "Upload limit: cut at 1 MB",
      "  likely   job/plan.pdf  (1,000,000 bytes)",
      "           ends in 994,998 zero bytes",
      "           fuller copy: job/plan.bak  (1,000,009 bytes)",
      "",
      "Interrupted transfer: cut at a multiple of 4 KiB",
      "  likely   job/yew.pdf  (12,288 bytes)",
      "           ends in 7,288 zero bytes",
      "           lacks the usual ending, learned from 3 neighbors",
      "           fuller copy: job/yew.bak  (12,301 bytes, but may be cut too)",
    ]
  })
}

test "in a padded kind, a tail only counts where there's a fuller copy" with scenarios {
  with_tool(() => {
    write_file("job/a.tar", blanked(letters(1, 4200), 8700))
    write_file("job/b.tar", blanked(letters(2, 300), 4500))
    write_file("job/c.tar", blanked(letters(3, 400), 4700))
    write_file("backup/a.tar", letters(1, 8700))
    expect run_command("--deep job backup") == CommandResult {
      exit_code: 1,
      stdout: """
        Interrupted transfer: the end is blank
          likely   job/a.tar  (8,700 bytes)
                   ends in 4,500 zero bytes
                   fuller copy: backup/a.tar  (8,700 bytes)

        Surveyed 4 files of 1 kind.
        Likely truncated: 1. Suspect: 0.

        """,
    }
  })
}

test "padding takes three blank files and over half of the large ones, without their backups"
    with scenarios {
  with_tool(() => {
    (blank, whole, is_padded) = each((2, 0, false), (3, 2, true), (3, 3, false), (4, 3, true))
    for n in 0..blank {
      write_file("job/blank{n}.tar", blanked(letters(n, 300), 4500 + n))
    }

    for n in 0..whole { write_file("job/whole{n}.tar", letters(10 + n, 4600 + n)) }

    for n in 0..5 { write_file("job/small{n}.tar", letters(20 + n, 4095 - n)) }

    backup = each("blank", "whole")
    if backup == "blank" {
      write_file("job/old/blank0.tar", blanked(letters(0, 300), 4500))
    }

    if backup == "whole" and whole > 0 { write_file("job/old/whole0.tar", letters(10, 4600)) }
    expect listed_lines(run_command("--deep job")).size
      == if is_padded { 0 } else { blank + Int(backup == "blank") }
  })
}

test "three blank files of one name are padded if they differ in a byte, and not if they're backups"
    with scenarios {
  with_tool(() => {
    write_file("jobs/small.img", letters(1, 101))
    write_file("jobs/small.e57", letters(2, 103))
    for n, folder in ["ash", "elm", "oak"] {
      var image = blanked(letters(3, 4500), 13_001)
      image[4200] = u8(n + 1)
      write_file("jobs/{folder}/cutter.img", image)
      write_file("jobs/{folder}/site.e57", blanked(letters(4, 4600), 9003))
    }

    expect run_command("--deep jobs") == CommandResult {
      exit_code: 1,
      stdout: """
        Interrupted transfer: the end is blank
          suspect  jobs/ash/site.e57  (9,003 bytes)
                   ends in 4,403 zero bytes
          suspect  jobs/elm/site.e57  (9,003 bytes)
                   ends in 4,403 zero bytes
          suspect  jobs/oak/site.e57  (9,003 bytes)
                   ends in 4,403 zero bytes

        Surveyed 8 files of 2 kinds.
        Likely truncated: 0. Suspect: 3.

        """,
    }
  })
}

test "a padded file gets no line for its zeros, whatever else it's listed for" with scenarios {
  with_tool(() => {
    write_file("job/a.tar", blanked(letters(1, 4200), 8700))
    write_file("job/b.tar", blanked(letters(2, 300), 4500))
    write_file("job/c.tar", blanked(letters(3, 400), 1_000_000))
    write_file("job/joined.bin", blanked(letters(1, 4200), 8700) + letters(4, 101))
    expect run_command("--deep job").stdout.lines()[..7] == [
      "Upload limit: cut at 1 MB",
      "  suspect  job/c.tar  (1,000,000 bytes)",
      "",
      "Cause unknown: no pattern in the size",
      "  suspect  job/a.tar  (8,700 bytes)",
      "           longer copy: job/joined.bin  (8,801 bytes)",
      "",
    ]
  })
}
