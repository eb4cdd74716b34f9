// Which files a survey counts, and under which kinds.
import file_details
import server/scenarios { CommandResult, main_host, run_command, write_file }
import ../fixtures { cut_pdf, letters, noise, whole_pdf }
import ../main { listed_lines, mount, with_tool }

test "a file is counted once, however many names lead to it" with scenarios {
  with_tool(() => {
    write_file("jobs/oak/plan.dwg", "plan")
    write_file("jobs/oak/site.JPG", "site")
    write_file("jobs/ash.jpg", "ash")
    write_file("elsewhere/other.pdf", "other")
    main_host().run_function(() => {
      file_details.make_hard_link("jobs/ash.jpg", "jobs/hard.jpg")
      file_details.make_symlink("ash.jpg", "jobs/soft.jpg")
      file_details.make_symlink("../elsewhere", "jobs/outside")
    })

    folders = each("jobs", "jobs jobs", "jobs jobs/oak", "jobs/oak jobs")
    expect run_command(folders)
      == CommandResult { stdout: "Surveyed 3 files of 2 kinds.\nNone looks truncated.\n" }
  })
}

test "a folder that's named beside its parent is surveyed once, with a Mac's notes as one kind"
    with scenarios {
  with_tool(() => {
    for n in 0..3 { write_file("jobs/{n}.pdf", whole_pdf(100 + n, 150 + 21 * n)) }
    write_file("jobs/mail/oak.pdf", whole_pdf(2, 5000))
    for n, name in ["ash", "elm"] {
      write_file("jobs/mail/{name}.pdf", cut_pdf(n, 5000))
      write_file("jobs/mail/._{name}.pdf", letters(10 + n, 4096))
    }

    expect run_command("jobs jobs/mail") == CommandResult {
      exit_code: 1,
      stdout: """
        Upload limit: cut at 5,000 bytes
          likely   jobs/mail/ash.pdf  (5,000 bytes)
                   lacks the usual ending, learned from 3 neighbors
          likely   jobs/mail/elm.pdf  (5,000 bytes)
                   lacks the usual ending, learned from 3 neighbors

        Surveyed 8 files of 2 kinds.
        Likely truncated: 2. Suspect by size alone: 0.
        Cleared: 1 with a suspicious size but the usual ending.

        """,
    }
  })
}

test "another disk is only entered if it's named" with scenarios {
  with_tool(() => {
    write_file("jobs/plan.dwg", "plan")
    write_file("jobs/stick/site.jpg", "site")
    mount("jobs/stick")
    expect run_command("jobs").stdout
      == "Not entered, since it's another disk: jobs/stick\nSurveyed 1 file of 1 kind.\nNone looks truncated.\n"
    expect run_command("jobs jobs/stick").stdout
      == "Surveyed 2 files of 2 kinds.\nNone looks truncated.\n"
  })
}

test "a kind is the same in any folder, however it's spelled" with scenarios {
  with_tool(() => {
    write_file("jobs/rev.1/whole.tif", noise(1, 3001))
    write_file("jobs/rev.2/cut.TIFF", noise(1, 30_001)[..8192])
    write_file("jobs/rev.1/backup", noise(1, 30_001))
    write_file("jobs/rev.2/notes", "notes")
    result = run_command("jobs")
    expect listed_lines(result)[0] == "likely   jobs/rev.2/cut.TIFF  (8,192 bytes)"
    expect result.stdout.contains("Surveyed 4 files of 2 kinds.")
  })
}
