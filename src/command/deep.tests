// Which files --deep lists though their sizes show no pattern, and where its sections go.
import server/scenarios { CommandResult, run_command, write_file }
import ../fixtures { blanked, cut_pdf, drawing, letters, whole_pdf }
import ../main { with_tool, write_at, write_small_pdfs }

test "--deep lists a file of 4 KiB or more that lacks the usual ending" with scenarios {
  with_tool(() => {
    for n in 1..=6 { write_file("job/{n}.pdf", whole_pdf(n, 5000 + n)) }
    write_file("job/mailed.pdf", cut_pdf(7, 4097))
    write_file("job/note.pdf", cut_pdf(8, 4095))
    expect run_command("job").exit_code == 0
    expect run_command(each("--deep job", "job --deep")) == CommandResult {
      exit_code: 1,
      stdout: """
        Cause unknown: no pattern in the size
          suspect  job/mailed.pdf  (4,097 bytes)
                   lacks the usual ending, learned from 8 neighbors

        Surveyed 8 files of 1 kind.
        Likely truncated: 0. Suspect: 1.

        """,
    }
  })
}

test "--deep doesn't hold an ending against a kind that's always one size" with scenarios {
  with_tool(() => {
    for n in 1..=3 { write_file("job/{n}.pdf", whole_pdf(n, 5003)) }
    write_file("job/4.pdf", cut_pdf(4, 5003))
    expect run_command("--deep job").exit_code == 0
  })
}

test "with --deep, one sign of a cut makes a suspect, and both make it likely" with scenarios {
  with_tool(() => {
    write_small_pdfs(4)
    write_file("job/terms.pdf", whole_pdf(1, 4200))
    write_file("job/terms-signed.pdf", whole_pdf(1, 4200) + whole_pdf(2, 107))
    write_file("job/plan.pdf", cut_pdf(3, 5003))
    write_file("job/mailed.pdf", cut_pdf(4, 4097))
    write_file("job/newel.dwg", drawing(5, 4400))
    write_file("backup/plan.pdf", whole_pdf(3, 6001))
    write_file("backup/newel.dwg", drawing(5, 4700))
    expect run_command("--deep job backup") == CommandResult {
      exit_code: 1,
      stdout: """
        Cause unknown: no pattern in the size
          likely   job/plan.pdf  (5,003 bytes)
                   lacks the usual ending, learned from 8 neighbors
                   longer copy: backup/plan.pdf  (6,001 bytes)
          suspect  job/mailed.pdf  (4,097 bytes)
                   lacks the usual ending, learned from 8 neighbors
          suspect  job/newel.dwg  (4,400 bytes)
                   longer copy: backup/newel.dwg  (4,700 bytes)

        Surveyed 11 files of 2 kinds.
        Likely truncated: 1. Suspect: 2.

        """,
    }
  })
}

test "--deep finds no longer copy for a small file, or for a kind with one size" with scenarios {
  with_tool(() => {
    write_small_pdfs()
    write_file("job/note.pdf", cut_pdf(1, 4095))
    write_file("backup/note.pdf", whole_pdf(1, 4600))
    write_file("job/saw.cal", letters(2, 4500))
    write_file("job/router.cal", letters(3, 4500))
    write_file("backup/saw.log", letters(2, 4550))
    expect run_command("--deep job backup")
      == CommandResult { stdout: "Surveyed 8 files of 3 kinds.\nNone looks truncated.\n" }
  })
}

test "files that are listed for their sizes come first, and gain what --deep finds" with scenarios {
  with_tool(() => {
    write_small_pdfs()
    write_file("job/plan.pdf", blanked(cut_pdf(1, 5000), 12_288))
    write_file("backup/plan.pdf", whole_pdf(1, 12_288))
    write_file("job/newel.dwg", drawing(2, 4096))
    write_file("job/newel2.dwg", drawing(2, 4600))
    write_file("backup/newel.dwg", drawing(2, 5200))
    write_file("job/site.e57", blanked(letters(3, 4200), 8900))
    expect run_command("--deep job backup") == CommandResult {
      exit_code: 1,
      stdout: """
        Interrupted transfer: cut at a multiple of 4 KiB
          likely   job/newel.dwg  (4,096 bytes)
                   longer copy: backup/newel.dwg  (5,200 bytes)
                   longer copy: job/newel2.dwg  (4,600 bytes, but may be cut too)
          likely   job/plan.pdf  (12,288 bytes)
                   ends in 7,288 zero bytes
                   lacks the usual ending, learned from 3 neighbors
                   fuller copy: backup/plan.pdf  (12,288 bytes)

        Interrupted transfer: the end is blank
          suspect  job/site.e57  (8,900 bytes)
                   ends in 4,700 zero bytes

        Cause unknown: no pattern in the size
          suspect  job/newel2.dwg  (4,600 bytes)
                   longer copy: backup/newel.dwg  (5,200 bytes)

        Surveyed 9 files of 3 kinds.
        Likely truncated: 2. Suspect: 2.
        Cleared: 1 with a suspicious size but the usual ending.

        """,
    }
  })
}

test "blank tails come after a full disk, and before an unknown cause" with scenarios {
  with_tool(() => {
    write_at(0, "jobs/ash.e57", letters(1, 5003))
    write_at(0, "jobs/ash.bak", letters(1, 6001))
    write_at(1, "jobs/elm.e57", blanked(letters(2, 4200), 8900))
    for n in 1..=3 { write_at(10 * n, "jobs/yew{n}.e57", "") }
    expect run_command("--deep jobs") == CommandResult {
      exit_code: 1,
      stdout: """
        Full disk: every new file came out empty from 2026-09-21 14:23 UTC to 2026-09-21 14:43 UTC
          suspect  jobs/yew1.e57  (0 bytes)
          suspect  jobs/yew2.e57  (0 bytes)
          suspect  jobs/yew3.e57  (0 bytes)

        Interrupted transfer: the end is blank
          suspect  jobs/elm.e57  (8,900 bytes)
                   ends in 4,700 zero bytes

        Cause unknown: no pattern in the size
          suspect  jobs/ash.e57  (5,003 bytes)
                   longer copy: jobs/ash.bak  (6,001 bytes)

        Surveyed 6 files of 2 kinds.
        Likely truncated: 0. Suspect: 5.

        """,
    }
  })
}
