// Which longer copies are offered, and which of them come with a warning.
import server/scenarios { CommandResult, run_command, write_file }
import ../fixtures { cut_pdf, letters, noise, photo }
import ../main { listed_lines, with_tool, write_photos, write_small_pdfs }

fn write_cut_plan_and_its_copy() {
  write_small_pdfs()
  write_file("job/plan.part", cut_pdf(1, 4096))
  write_file("job/note.part", "note")
  write_file("job/plan.pdf", cut_pdf(1, 4321))
}

test "only a copy that matches every byte is offered, whatever its name" with scenarios {
  with_tool(() => {
    whole = noise(1, 30_001)
    var revised = copy whole
    revised[6000] ^= 1
    write_file("jobs/plan.dwg", whole[..8192])
    write_file("jobs/other.dwg", noise(2, 5003))
    write_file("backup/plan.dwg", revised)
    write_file("backup/ATT0001.bin", whole)
    write_file("backup/second try.dwg", whole[..20_480])
    expect run_command("jobs backup") == CommandResult {
      exit_code: 1,
      stdout: """
        Interrupted transfer: cut at a multiple of 4 KiB
          likely   jobs/plan.dwg  (8,192 bytes)
                   longer copy: backup/ATT0001.bin  (30,001 bytes)
                   longer copy: backup/second try.dwg  (20,480 bytes, but may be cut too)
          likely   backup/second try.dwg  (20,480 bytes)
                   longer copy: backup/ATT0001.bin  (30,001 bytes)

        Surveyed 5 files of 2 kinds.
        Likely truncated: 2. Suspect by size alone: 0.

        """,
    }
  })
}

test "the three longest copies are offered, and those that tie come in the order of the walk"
    with scenarios {
  with_tool(() => {
    start = letters(1, 4096)
    write_file("jobs/plan.dwg", start)
    for n, (name, size) in [("a.bak", 5001), ("c.bak", 6001), ("b.bak", 6001), ("d.old", 7001)] {
      write_file("backup/{name}", start + letters(2 + n, size - 4096))
    }

    expect run_command("jobs backup") == CommandResult {
      exit_code: 1,
      stdout: """
        Interrupted transfer: cut at a multiple of 4 KiB
          likely   jobs/plan.dwg  (4,096 bytes)
                   longer copy: backup/d.old  (7,001 bytes)
                   longer copy: backup/b.bak  (6,001 bytes)
                   longer copy: backup/c.bak  (6,001 bytes)

        Surveyed 5 files of 3 kinds.
        Likely truncated: 1. Suspect by size alone: 0.

        """,
    }
  })
}

test "each copy is printed under its own suspect, and both are named alike" with scenarios {
  with_tool(() => {
    for (name, seed) in [("ash", 1), ("elm", 2)] {
      write_file("jobs/{name}.dwg", noise(seed, 4096))
      write_file("backup/{name}.dwg", noise(seed, 9001))
    }

    (folders, start) = each((".", ""), ("./", "./"), ("backup/ jobs", ""))
    expect run_command(folders).stdout.lines()[1..5] == [
      "  likely   {start}jobs/ash.dwg  (4,096 bytes)",
      "           longer copy: {start}backup/ash.dwg  (9,001 bytes)",
      "  likely   {start}jobs/elm.dwg  (4,096 bytes)",
      "           longer copy: {start}backup/elm.dwg  (9,001 bytes)",
    ]
  })
}

test "a whole file isn't listed for being the beginning of its next version" with scenarios {
  with_tool(() => {
    write_photos("jobs")
    write_file("jobs/first.jpg", photo(4, 8192))
    write_file("jobs/second.jpg", photo(4, 8192) + photo(5, 1001))
    expect run_command("jobs").exit_code == 0
  })
}

test "a copy that lacks the usual ending comes with a warning, though it isn't listed"
    with scenarios {
  with_tool(() => {
    write_photos("jobs")
    write_file("jobs/cut.jpg", photo(4, 12_001)[..4096])
    write_file("jobs/second try.jpg", photo(4, 12_001)[..9001])
    result = run_command("jobs")
    expect listed_lines(result) == ["likely   jobs/cut.jpg  (4,096 bytes)"]
    expect result.stdout.contains("jobs/second try.jpg  (9,001 bytes, but may be cut too)")
  })
}

test "an unfinished download is offered with a warning, though its name hides its kind"
    with scenarios {
  with_tool(() => {
    write_photos("jobs")
    write_file("jobs/cut.jpg", photo(4, 12_001)[..4096])
    write_file("jobs/cut.jpg.part", photo(4, 12_001)[..8192])
    expect run_command("jobs").stdout
      .contains("jobs/cut.jpg.part  (8,192 bytes, but may be cut too)")
  })
}

test "a copy that lacks its own neighbors' ending has a warning, with no suspect among them"
    with scenarios {
  with_tool(() => {
    write_cut_plan_and_its_copy()
    expect run_command("job") == CommandResult {
      exit_code: 1,
      stdout: """
        Interrupted transfer: cut at a multiple of 4 KiB
          likely   job/plan.part  (4,096 bytes)
                   longer copy: job/plan.pdf  (4,321 bytes, but may be cut too)

        Surveyed 6 files of 2 kinds.
        Likely truncated: 1. Suspect by size alone: 0.

        """,
    }
  })
}

test "a copy that lacks its own neighbors' ending has a warning, with a suspect among them"
    with scenarios {
  with_tool(() => {
    write_cut_plan_and_its_copy()
    write_file("job/yew.pdf", cut_pdf(2, 12_288))
    expect run_command("job") == CommandResult {
      exit_code: 1,
      stdout: """
        Interrupted transfer: cut at a multiple of 4 KiB
          likely   job/plan.part  (4,096 bytes)
                   longer copy: job/plan.pdf  (4,321 bytes, but may be cut too)
          likely   job/yew.pdf  (12,288 bytes)
                   lacks the usual ending, learned from 4 neighbors

        Surveyed 7 files of 2 kinds.
        Likely truncated: 2. Suspect by size alone: 0.

        """,
    }
  })
}

test "a copy that the survey by size offered only gains a warning if --deep lists it"
    with scenarios {
  with_tool(() => {
    write_small_pdfs(6)
    write_file("job/plan.part", cut_pdf(1, 4096))
    write_file("job/plan.pdf", cut_pdf(1, 5003))
    write_file("job/plan.bak", cut_pdf(1, 6001))
    expect run_command("--deep job").stdout.lines()[..9] == [
      "Interrupted transfer: cut at a multiple of 4 KiB",
      "  likely   job/plan.part  (4,096 bytes)",
      "           longer copy: job/plan.bak  (6,001 bytes)",
      "           longer copy: job/plan.pdf  (5,003 bytes, but may be cut too)",
      "",
      "Cause unknown: no pattern in the size",
      "  likely   job/plan.pdf  (5,003 bytes)",
      "           lacks the usual ending, learned from 7 neighbors",
      "           longer copy: job/plan.bak  (6,001 bytes, but may be cut too)",
    ]
  })
}

test "a copy that's listed for its size has a warning under a file that --deep adds"
    with scenarios {
  with_tool(() => {
    write_file("job/site.e57", letters(1, 1_000_000))
    write_file("job/site.part", letters(1, 5003))
    expect run_command("--deep job").stdout
      .contains("longer copy: job/site.e57  (1,000,000 bytes, but may be cut too)")
  })
}
