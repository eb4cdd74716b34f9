// Which files a survey counts, and under which kinds.
import file_details
import server/scenarios { CommandResult, main_host, run_command, write_file }
import ../fixtures { noise }
import ../main { listed_lines, mount, with_tool }

test "a file is counted once, however many names lead to it" with scenarios {
  with_tool(() => {
    write_file("jobs/oak/plan.dwg", "plan")
    write_file("jobs/oak/site.JPG", "site")
    write_file("jobs/ash.jpg", "ash")
    write_file("elsewhere/other.pdf", "other")
    main_host().run_function(() => {
      file_details.make_hard_link("jobs/ash.jpg", "jobs/hard.jpg")
      file_details.make_symlink("ash.jpg", "jobs/soft.jpg")
      file_details.make_symlink("../elsewhere", "jobs/outside")
    })

    folders = each("jobs", "jobs jobs", "jobs jobs/oak", "jobs/oak jobs")
    expect run_command(folders)
      == CommandResult { stdout: "Surveyed 3 files of 2 kinds.\nNone looks truncated.\n" }
  })
}

test "another disk is only entered if it's named" with scenarios {
  with_tool(() => {
    write_file("jobs/plan.dwg", "plan")
    write_file("jobs/stick/site.jpg", "site")
    mount("jobs/stick")
    expect run_command("jobs").stdout
      == "Not entered, since it's another disk: jobs/stick\nSurveyed 1 file of 1 kind.\nNone looks truncated.\n"
    expect run_command("jobs jobs/stick").stdout
      == "Surveyed 2 files of 2 kinds.\nNone looks truncated.\n"
  })
}

test "a kind is the same in any folder, however it's spelled" with scenarios {
  with_tool(() => {
    write_file("jobs/rev.1/whole.tif", noise(1, 3001))
    write_file("jobs/rev.2/cut.TIFF", noise(1, 30_001)[..8192])
    write_file("jobs/rev.1/backup", noise(1, 30_001))
    write_file("jobs/rev.2/notes", "notes")
    result = run_command("jobs")
    expect listed_lines(result)[0] == "likely   jobs/rev.2/cut.TIFF  (8,192 bytes)"
    expect result.stdout.contains("Surveyed 4 files of 2 kinds.")
  })
}
