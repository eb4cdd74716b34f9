// Which empty files are listed, and when a full disk is blamed for them.
import server/scenarios { CommandResult, run_command, write_file }
import ../fixtures { drawing, letters, noise }
import ../main {
  listed_lines, mount, with_tool, with_tool_in_zone, write_at, write_photos, write_whole_dwgs,
}

test "an empty drawing is a suspect beside three whole ones, and an empty text isn't"
    with scenarios {
  with_tool(() => {
    write_whole_dwgs(2)
    write_at(0, "jobs/plan.dwg", "")
    expect run_command("jobs")
      == CommandResult { stdout: "Surveyed 3 files of 1 kind.\nNone looks truncated.\n" }

    write_whole_dwgs(3)
    write_at(0, "jobs/todo.txt", "")
    for n in 0..3 {
      write_file("jobs/{n}.txt", concat([letters(n, 100 + 14 * n), "\n"]))
    }

    expect run_command("jobs") == CommandResult {
      exit_code: 1,
      stdout: """
        Interrupted transfer: nothing arrived
          suspect  jobs/plan.dwg  (0 bytes)

        Surveyed 8 files of 2 kinds.
        Likely truncated: 0. Suspect by size alone: 1.

        """,
    }
  })
}

test "an empty file is a suspect if three of its kind's four are binary, but not two of three"
    with scenarios {
  with_tool(() => {
    write_whole_dwgs(3)
    write_at(0, "jobs/text.dwg", drawing(3, 657))
    write_at(0, "jobs/plan.dwg", "")

    for n in 0..2 {
      write_at(0, "jobs/{n}.ply", concat(["ply\n", [0], letters(n, 200 + 50 * n)]))
    }

    write_at(0, "jobs/text.ply", concat(["ply\n", letters(2, 333)]))
    write_at(0, "jobs/site.ply", "")
    expect run_command("jobs") == CommandResult {
      exit_code: 1,
      stdout: """
        Interrupted transfer: nothing arrived
          suspect  jobs/plan.dwg  (0 bytes)

        Surveyed 9 files of 2 kinds.
        Likely truncated: 0. Suspect by size alone: 1.

        """,
    }
  })
}

test "a name that's empty in many folders is meant to be" with scenarios {
  with_tool(() => {
    write_photos("jobs")
    for n in 1..=3 { write_at(n * 10_000, "jobs/{n}/placeholder.jpg", "") }
    expect run_command("jobs").exit_code == 0
  })
}

test "naming two backups doesn't make an empty file seem to be meant" with scenarios {
  with_tool(() => {
    write_photos("jobs")
    for folder in ["jobs", "stick", "backup"] { write_at(0, "./{folder}/site.jpg", "") }
    expect listed_lines(run_command("jobs stick backup")).has("suspect  jobs/site.jpg  (0 bytes)")
  })
}

test "an empty file is only likely truncated if the disk was full" with scenarios {
  with_tool(() => {
    write_photos("jobs")
    for n in 1..=2 { write_at(n, "jobs/{n}.jpg", "") }
    expect listed_lines(run_command("jobs")).map(line => line[..7]) == ["suspect", "suspect"]
    write_at(3, "jobs/3.jpg", "")
    expect listed_lines(run_command("jobs")).map(line => line[..6]) == ["likely"].repeat(3)
  })
}

test "two empty files and their backups aren't a full disk" with scenarios {
  with_tool(() => {
    write_photos("jobs")
    for n in 1..=2 {
      write_at(n, "jobs/{n}.jpg", "")
      write_at(n, "backup/{n}.jpg", "")
    }

    result = run_command("jobs backup")
    expect result.stdout.starts_with("Interrupted transfer: nothing arrived\n")
    expect listed_lines(result).map(line => line[..7]) == ["suspect"].repeat(4)
  })
}

test "the empty drawings on a stick that filled within one tick are suspects" with scenarios {
  with_tool(() => {
    write_whole_dwgs(6)
    write_at(10, "jobs/cut.dwg", concat(["AC1032", [0, 0], noise(9, 28_664)]))
    for n in 0..10 { write_at(10, "jobs/{n}.dwg", "") }
    lines = List.filled_by(10, n => "  suspect  jobs/{n}.dwg  (0 bytes)\n").join("")
    expect run_command(each("jobs", "--deep jobs")).stdout
      .starts_with("Interrupted transfer: nothing arrived\n{lines}\n")
  })
}

test "each disk has a timeline of its own, whichever named folders are on it" with scenarios {
  with_tool(() => {
    mount("stick")
    write_at(0, "jobs/before.dwg", noise(1, 3001))
    write_at(10, "jobs/a.dwg", "")
    write_at(20, "mail/b.dwg", "")
    write_at(25, "stick/c.dwg", "")
    folders = each("jobs mail stick", "stick mail jobs")

    // The stick's empty file isn't the third of a period.
    expect run_command(folders).exit_code == 0

    // Room on the stick says nothing about the other disk.
    write_at(30, "jobs/d.dwg", "")
    write_at(15, "stick/whole.dwg", noise(2, 3001))
    expect listed_lines(run_command(folders)).sorted() == [
      "suspect  jobs/a.dwg  (0 bytes)",
      "suspect  jobs/d.dwg  (0 bytes)",
      "suspect  mail/b.dwg  (0 bytes)",
    ]

    // Room in any folder of that disk does. It's the third drawing with data, too.
    write_at(15, "mail/whole.dwg", noise(3, 3001))
    result = run_command(folders)
    expect result.stdout.starts_with("Interrupted transfer: nothing arrived\n")
    expect listed_lines(result).size == 4 and not result.stdout.contains("Full disk")
  })
}

test "a full disk's period is given in the user's time zone" with scenarios {
  with_tool_in_zone("CET-1", () => {
    write_at(0, "jobs/before.dwg", noise(1, 3001))
    write_at(10, "jobs/a.dwg", "")
    write_at(20, "jobs/b.dwg", "")
    write_at(30, "jobs/c.dwg", "")
    expect run_command("jobs").stdout.lines()[..2] == [
      "Full disk: every new file came out empty from 2026-09-21 15:23 CET to 2026-09-21 15:43 CET",
      "  suspect  jobs/a.dwg  (0 bytes)",
    ]
  })
}
