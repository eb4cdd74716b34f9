// Which sizes raise a suspicion, and how a kind that's always one size is let off.
import server/scenarios { CommandResult, run_command, write_file }
import ../fixtures { blanked, cut_pdf, letters, noise, photo, whole_pdf }
import ../main { listed_lines, with_tool, write_photos, write_small_pdfs }

fn write_pdfs_at_a_limit() {
  write_small_pdfs()
  for n, name in ["ash", "elm", "oak"] { write_file("job/{name}.pdf", cut_pdf(n, 5000)) }
}

const pdfs_at_a_limit = """
  Upload limit: cut at 5,000 bytes
    likely   job/ash.pdf  (5,000 bytes)
             lacks the usual ending, learned from 3 neighbors
    likely   job/elm.pdf  (5,000 bytes)
             lacks the usual ending, learned from 3 neighbors
    likely   job/oak.pdf  (5,000 bytes)
             lacks the usual ending, learned from 3 neighbors
  """

test "files at a ceiling are listed, with names that can't forge a line" with scenarios {
  with_tool(() => {
    write_file("mail/small.dwg", noise(1, 3001))
    write_file("mail/a.dwg", noise(2, 9000))
    write_file("mail/b.dwg", noise(3, 9000))
    write_file("mail/c\n.dwg", noise(4, 9000))
    expect run_command(each("mail", "mail/")) == CommandResult {
      exit_code: 1,
      stdout: """
        Upload limit: cut at 9,000 bytes
          suspect  mail/a.dwg  (9,000 bytes)
          suspect  mail/b.dwg  (9,000 bytes)
          suspect  mail/c\u{fffd}.dwg  (9,000 bytes)

        Surveyed 4 files of 1 kind.
        Likely truncated: 0. Suspect by size alone: 3.

        """,
    }
  })
}

test "an attachment that was saved three times isn't a pileup" with scenarios {
  with_tool(() => {
    write_file("mail/small.dwg", noise(1, 3001))
    for name in ["a", "b", "c"] { write_file("mail/{name}.dwg", noise(2, 9000)) }
    expect run_command("mail")
      == CommandResult { stdout: "Surveyed 4 files of 1 kind.\nNone looks truncated.\n" }
  })
}

test "two databases don't hide a scan that was cut at an upload limit" with scenarios {
  with_tool(() => {
    write_file("jobs/site.e57", concat(["ASTM-E57", letters(1, (1 << 20) - 8)]))
    write_file("jobs/quote.pdf", whole_pdf(2, 5001))
    write_file("jobs/orders.db", noise(3, 12_288))
    write_file("jobs/stock.db", noise(4, 20_480))
    expect run_command("jobs") == CommandResult {
      exit_code: 1,
      stdout: """
        Upload limit: cut at 1 MiB
          suspect  jobs/site.e57  (1,048,576 bytes)

        Surveyed 4 files of 3 kinds.
        Likely truncated: 0. Suspect by size alone: 1.

        """,
    }
  })
}

test "the only scan is suspected with the other files at its limit, and so is its backup"
    with scenarios {
  with_tool(() => {
    write_pdfs_at_a_limit()
    write_file("job/site.e57", letters(9, 5000))
    expect run_command("job") == CommandResult {
      exit_code: 1,
      stdout: """
        {pdfs_at_a_limit}
          suspect  job/site.e57  (5,000 bytes)

        Surveyed 7 files of 2 kinds.
        Likely truncated: 3. Suspect by size alone: 1.

        """,
    }

    write_file("stick/site.e57", letters(9, 5000))
    expect run_command("job stick") == CommandResult {
      exit_code: 1,
      stdout: """
        {pdfs_at_a_limit}
          suspect  job/site.e57  (5,000 bytes)
          suspect  stick/site.e57  (5,000 bytes)

        Surveyed 8 files of 2 kinds.
        Likely truncated: 3. Suspect by size alone: 2.

        """,
    }
  })
}

test "the only scan is likely truncated if it has a longer copy" with scenarios {
  with_tool(() => {
    write_file("job/site.e57", letters(9, 4096))
    write_file("stick/site.bak", letters(9, 4321))
    expect run_command("job stick") == CommandResult {
      exit_code: 1,
      stdout: """
        Interrupted transfer: cut at a multiple of 4 KiB
          likely   job/site.e57  (4,096 bytes)
                   longer copy: stick/site.bak  (4,321 bytes)

        Surveyed 2 files of 2 kinds.
        Likely truncated: 1. Suspect by size alone: 0.

        """,
    }
  })
}

test "the only scan isn't listed just for ending at a block" with scenarios {
  with_tool(() => {
    write_small_pdfs()
    write_file("job/site.e57", letters(9, 4096))
    expect run_command("job")
      == CommandResult { stdout: "Surveyed 4 files of 2 kinds.\nNone looks truncated.\n" }
  })
}

test "a kind that's always one size isn't listed, even if it begins a longer file" with scenarios {
  with_tool(() => {
    for n in 1..=4 { write_file("jobs/{n}.header", noise(n, 8192)) }
    write_file("jobs/1.scan", noise(1, 30_001))
    expect run_command("jobs").exit_code == 0
  })
}

test "two files show a fixed size if they differ in name or in contents" with scenarios {
  with_tool(() => {
    (folders, path, seed) = each(("job stick", "stick/saw.cal", 8), ("job", "job/router.cal", 7))
    write_pdfs_at_a_limit()
    write_file("job/saw.cal", letters(7, 5000))
    write_file(path, letters(seed, 5000))
    expect run_command(folders) == CommandResult {
      exit_code: 1,
      stdout: """
        {pdfs_at_a_limit}

        Surveyed 8 files of 2 kinds.
        Likely truncated: 3. Suspect by size alone: 0.

        """,
    }
  })
}

test "two files of one name show a fixed size if they differ in one byte" with scenarios {
  with_tool(() => {
    write_pdfs_at_a_limit()
    var settings = letters(1, 5000)
    write_file("job/saw.cal", settings)
    settings[4500] ^= 1
    write_file("stick/saw.cal", settings)
    expect run_command("job stick") == CommandResult {
      exit_code: 1,
      stdout: """
        {pdfs_at_a_limit}

        Surveyed 8 files of 2 kinds.
        Likely truncated: 3. Suspect by size alone: 0.

        """,
    }
  })
}

test "five disk images of one size and one name aren't flagged for that size" with scenarios {
  with_tool(() => {
    for n in 1..=5 {
      write_file("jobs/{n}/cutter.img", blanked(noise(0, 4096) + noise(n, 9000), 1 << 20))
    }

    expect run_command(each("jobs", "--deep jobs"))
      == CommandResult { stdout: "Surveyed 5 files of 1 kind.\nNone looks truncated.\n" }
  })
}

test "the notes that a Mac leaves on a memory stick aren't cut photos" with scenarios {
  with_tool(() => {
    write_photos("stick")
    for n in 1..=3 { write_file("stick/._whole{n}.jpg", noise(n, 4096)) }
    expect listed_lines(run_command("stick")).is_empty()
  })
}

test "the whole files of a kind with a usual size expose the cut one" with scenarios {
  with_tool(() => {
    for n in 1..=5 { write_file("jobs/{n}.raw", photo(n, 16_384)) }
    write_file("jobs/cut.raw", photo(6, 16_384)[..8192])
    expect listed_lines(run_command("jobs")) == ["likely   jobs/cut.raw  (8,192 bytes)"]
  })
}

test "one empty file doesn't get a whole file of a fixed size listed" with scenarios {
  with_tool(() => {
    for n in 1..=5 {
      write_file("jobs/{n}.cal", photo(n, 8192, ending: "DEFAULT"))
    }

    write_file("jobs/tuned.cal", photo(6, 8192, ending: "wide"))
    write_file("jobs/new.cal", "")
    expect listed_lines(run_command("jobs")) == ["suspect  jobs/new.cal  (0 bytes)"]
  })
}
