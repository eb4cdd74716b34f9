// What --only surveys, and what the kinds that it leaves out still bear on.
import file_details
import server/scenarios { CommandResult, main_host, run_command, write_file }
import ../fixtures { blanked, cut_dxf, letters, noise, whole_dxf }
import ../main { listed_lines, mount, with_tool, write_at, write_whole_dxfs }

const cut_flight = """
  Interrupted transfer: cut at a multiple of 4 KiB
    likely   jobs/flight.dxf  (12,288 bytes)
             lacks the usual ending, learned from 4 neighbors
  """

test "--only leaves out the suspects of other kinds" with scenarios {
  with_tool(() => {
    write_whole_dxfs()
    write_file("jobs/flight.dxf", cut_dxf(1, 12_288))
    write_file("backup/flight.dxf", whole_dxf(1, 13_001))
    for n, size in [5000, 5000, 5000, 213] { write_file("jobs/cache/t{n}.log", letters(n, size)) }

    expect run_command("jobs backup").stdout.contains("jobs/cache/t1.log")
    expect run_command(each("--only dxf jobs backup", "jobs backup --only=dxf")) == CommandResult {
      exit_code: 1,
      stdout: """
        {cut_flight}
                   longer copy: backup/flight.dxf  (13,001 bytes)

        Surveyed 6 files of 1 kind.
        Left out by --only: 4 files.
        Likely truncated: 1. Suspect by size alone: 0.

        """,
    }
  })
}

test "--only spells kinds as the survey does, and doesn't go by folders' names" with scenarios {
  with_tool(() => {
    for name in ["hall.JPG", "newel.jpeg", "plan.dxf", "._plan.dxf", "dxf"] {
      write_file("jobs/{name}", name)
    }

    write_file("jobs/old.dxf/notes.txt", "notes")
    write_file("jobs/site.zip/tread.jpg", "a tread, from above")
    expect run_command("--only .DXF,jpeg jobs") == CommandResult {
      stdout: "Surveyed 4 files of 2 kinds.\nLeft out by --only: 3 files.\nNone looks truncated.\n",
    }
  })
}

test "with --only, a copy is only offered if its kind is named too" with scenarios {
  with_tool(() => {
    write_whole_dxfs()
    write_file("jobs/flight.dxf", cut_dxf(1, 12_288))
    write_file("jobs/flight.bak", whole_dxf(1, 13_001))
    expect run_command("--only dxf jobs") == CommandResult {
      exit_code: 1,
      stdout: """
        {cut_flight}

        Surveyed 5 files of 1 kind.
        Left out by --only: 1 file.
        Likely truncated: 1. Suspect by size alone: 0.

        """,
    }

    expect run_command("--only dxf --only bak jobs") == CommandResult {
      exit_code: 1,
      stdout: """
        {cut_flight}
                   longer copy: jobs/flight.bak  (13,001 bytes)

        Surveyed 6 files of 2 kinds.
        Likely truncated: 1. Suspect by size alone: 0.

        """,
    }
  })
}

test "each named kind with no files is mentioned once, just before the count" with scenarios {
  with_tool(() => {
    write_whole_dxfs()
    write_file("jobs/landing.dwg", "AC1032 landing\n")
    expect run_command("--only dgw,dxf,tiff,DGW jobs") == CommandResult {
      stdout: """
        No files of this kind: dgw
        No files of this kind: tif
        Surveyed 4 files of 1 kind.
        Left out by --only: 1 file.
        None looks truncated.

        """,
    }

    mount("jobs/stick")
    expect run_command("--only .X\u{1b}y jobs") == CommandResult {
      stdout: """
        Not entered, since it's another disk: jobs/stick
        No files of this kind: x\u{fffd}y
        Surveyed 0 files of 0 kinds.
        Left out by --only: 5 files.
        None looks truncated.

        """,
    }
  })
}

test "kinds that --only leaves out don't help to make a pileup" with scenarios {
  with_tool(() => {
    for n, name in ["a.xyz", "b.xyz", "d.pts"] { write_file("jobs/{name}", letters(n, 5000)) }
    write_file("jobs/c.xyz", letters(3, 152))
    write_file("jobs/e.pts", letters(4, 263))
    expect listed_lines(run_command("jobs")).size == 3
    expect run_command("--only xyz jobs") == CommandResult {
      stdout: "Surveyed 3 files of 1 kind.\nLeft out by --only: 2 files.\nNone looks truncated.\n",
    }
  })
}

test "kinds that --only leaves out don't help to show a block" with scenarios {
  with_tool(() => {
    for n, name in ["a.xyz", "b.pts", "c.las", "d.ply"] {
      write_file("jobs/stick/{name}", letters(n, 4096 * (2 * n + 1)))
      write_file("jobs/{name}", letters(10 + n, 301 + 2 * n))
    }

    expect listed_lines(run_command("jobs")).has("suspect  jobs/stick/a.xyz  (4,096 bytes)")
    expect run_command("--only xyz jobs").exit_code == 0
  })
}

test "with --only, an unreadable file only matters if its kind is named" with scenarios {
  with_tool(() => {
    write_file("jobs/plan.dwg", "plan")
    write_file("jobs/site.jpg", "site")
    main_host().run_function(() => file_details.chmod("jobs/site.jpg", 0))
    summary = "Surveyed 1 file of 1 kind.\nLeft out by --only: 1 file.\nNone looks truncated.\n"
    expect run_command("--only dwg jobs") == CommandResult { stdout: summary }
    expect run_command("--only jpg jobs") == CommandResult {
      exit_code: 2,
      stdout: "{summary}The survey is incomplete: 1 couldn't be read.\n",
      stderr: "ceiling: \"jobs/site.jpg\": access is denied\n",
    }
  })
}

test "with --only, a photo still shows whether the disk had room" with scenarios {
  with_tool(() => {
    command = each("--only dwg jobs", "--deep --only dwg jobs")
    write_at(0, "jobs/before.dwg", noise(1, 3001))
    write_at(1, "jobs/before.jpg", noise(2, 3001))
    for n in 1..=3 { write_at(10 * n, "jobs/{n}.dwg", "") }
    write_at(40, "jobs/empty.jpg", "")
    expect run_command(command).stdout.lines()[..5] == [
      "Full disk: every new file came out empty from 2026-09-21 14:23 UTC to 2026-09-21 14:53 UTC",
      "  suspect  jobs/1.dwg  (0 bytes)",
      "  suspect  jobs/2.dwg  (0 bytes)",
      "  suspect  jobs/3.dwg  (0 bytes)",
      "",
    ]

    write_at(25, "jobs/whole.jpg", noise(3, 3001))
    expect run_command(command) == CommandResult {
      stdout: "Surveyed 4 files of 1 kind.\nLeft out by --only: 3 files.\nNone looks truncated.\n",
    }
  })
}

test "--only works with --deep" with scenarios {
  with_tool(() => {
    write_file("jobs/hall.xyz", blanked(letters(1, 4500), 9003))
    write_file("jobs/old/hall.xyz", letters(1, 9003))
    write_file("jobs/void.xyz", blanked([], 4096))
    write_file("jobs/cache.tmp", each(blanked(letters(2, 101), 4197), letters(1, 9501)))
    expect run_command("--deep --only xyz jobs") == CommandResult {
      exit_code: 1,
      stdout: """
        Interrupted transfer: the end is blank
          likely   jobs/hall.xyz  (9,003 bytes)
                   ends in 4,503 zero bytes
                   fuller copy: jobs/old/hall.xyz  (9,003 bytes)
          suspect  jobs/void.xyz  (4,096 bytes)
                   ends in 4,096 zero bytes

        Surveyed 3 files of 1 kind.
        Left out by --only: 1 file.
        Likely truncated: 1. Suspect: 1.

        """,
    }
  })
}

test "with --deep, files that were left out bear on which are suspects, and no suspect is a neighbor"
    with scenarios {
  with_tool(() => {
    for n in 0..6 {
      write_at(0, "jobs/whole{n}.dxf", whole_dxf(100 + n, 300 + 111 * n))
    }

    write_at(0, "jobs/mailed.dxf", cut_dxf(1, 5003))
    write_at(5, "jobs/last.dxf", cut_dxf(2, 12_288))

    // This name passes for one that's meant to be empty, unless the photos show a full disk.
    for (folder, minute) in [("ash", 0), ("elm", 0), ("oak", 20)] {
      write_at(minute, "jobs/{folder}/new.dxf", "")
    }

    write_at(0, "jobs/before.jpg", noise(1, 3001))
    for minute in [10, 30] { write_at(minute, "jobs/{minute}.jpg", "") }
    expect run_command("--deep --only dxf jobs") == CommandResult {
      exit_code: 1,
      stdout: """
        Full disk: every new file came out empty from 2026-09-21 14:23 UTC to 2026-09-21 14:43 UTC
          likely   jobs/last.dxf  (12,288 bytes)
                   lacks the usual ending, learned from 7 neighbors
          likely   jobs/oak/new.dxf  (0 bytes)
                   lacks the usual ending, learned from 7 neighbors

        Cause unknown: no pattern in the size
          suspect  jobs/mailed.dxf  (5,003 bytes)
                   lacks the usual ending, learned from 7 neighbors

        Surveyed 11 files of 1 kind.
        Left out by --only: 3 files.
        Likely truncated: 2. Suspect: 1.

        """,
    }

    // The last drawing is still no neighbor, since it ends at a block.
    write_at(25, "jobs/whole.jpg", noise(2, 3001))
    expect run_command("--deep --only dxf jobs") == CommandResult {
      exit_code: 1,
      stdout: """
        Interrupted transfer: cut at a multiple of 4 KiB
          likely   jobs/last.dxf  (12,288 bytes)
                   lacks the usual ending, learned from 7 neighbors

        Cause unknown: no pattern in the size
          suspect  jobs/mailed.dxf  (5,003 bytes)
                   lacks the usual ending, learned from 7 neighbors

        Surveyed 11 files of 1 kind.
        Left out by --only: 4 files.
        Likely truncated: 1. Suspect: 1.

        """,
    }
  })
}
