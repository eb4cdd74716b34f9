// Which neighbors teach an ending, and which files it confirms or clears.
import server/scenarios { CommandResult, run_command, write_file }
import ../fixtures { Encoding, blanked, letters, noise, photo, whole_dxf, whole_pdf }
import ../main { listed_lines, with_tool, write_photos }

fn whole_file(kind: Str, seed: Int, size: Int) -> List<u8> {
  match kind {
    "gif" => concat(["GIF89a", noise(seed, size - 8), [0, 0x3b]])
    "xml" => Encoding.utf16_le.encode(concat([
      "<Staircase>",
      letters(seed, size / 2 - 23),
      "</Staircase>",
    ]))
    else => {
      treads = noise(seed, size / 10).map(byte => "\"t{byte}\":{Int(byte) * 37}").join(",")
      concat([`{"flight":{"treads":{`, treads, "}}}"])
    }
  }
}

fn cutting_list(seed: Int, rows: Int) -> List<u8> {
  text = noise(seed, rows).map(byte => "{Int(byte) * 391},{Int(byte) * 37},mm\r\n").join("")
  Encoding.utf16_le.encode(text)
}

test "an ending confirms or clears a suspicion" with scenarios {
  with_tool(() => {
    write_photos("jobs/oak")
    write_file("jobs/mail/a.jpg", photo(4, 12_001)[..9000])
    write_file("jobs/mail/b.jpg", photo(5, 12_001)[..9000])
    write_file("jobs/mail/just fits.jpg", photo(6, 9000))
    write_file("jobs/oak/stopped.jpg", photo(7, 12_001)[..4096])
    write_file("jobs/oak/by chance.jpg", photo(8, 4096))
    write_file("jobs/oak/empty.jpg", "")
    expect run_command("jobs") == CommandResult {
      exit_code: 1,
      stdout: """
        Upload limit: cut at 9,000 bytes
          likely   jobs/mail/a.jpg  (9,000 bytes)
                   lacks the usual ending, learned from 3 neighbors
          likely   jobs/mail/b.jpg  (9,000 bytes)
                   lacks the usual ending, learned from 3 neighbors

        Interrupted transfer: cut at a multiple of 4 KiB
          likely   jobs/oak/stopped.jpg  (4,096 bytes)
                   lacks the usual ending, learned from 3 neighbors

        Interrupted transfer: nothing arrived
          suspect  jobs/oak/empty.jpg  (0 bytes)
                   lacks the usual ending, learned from 3 neighbors

        Surveyed 9 files of 1 kind.
        Likely truncated: 3. Suspect by size alone: 1.
        Cleared: 1 with a suspicious size but the usual ending.

        """,
    }
  })
}

test "a file is compared with its own folder first" with scenarios {
  with_tool(() => {
    for n in 10..30 { write_file("jobs/camera/{n}.jpg", photo(n, 1000 + n)) }
    write_photos("jobs/phone", ending: "SEFT")
    write_file("jobs/phone/by chance.jpg", photo(4, 4096, ending: "SEFT"))
    expect run_command("jobs").exit_code == 0
  })
}

test "a file is never compared with another kind" with scenarios {
  with_tool(() => {
    write_photos("jobs")
    write_file("jobs/small.raw", photo(4, 3001, ending: "RAW"))
    write_file("jobs/by chance.raw", photo(5, 4096, ending: "RAW"))
    expect run_command("jobs").exit_code == 0
  })
}

test "a binary file isn't accused of lacking the line break that its text neighbors have"
    with scenarios {
  with_tool(() => {
    for n in 1..=3 {
      write_file("jobs/text{n}.ply", "ply\nformat ascii\n" + "{n}.5 1 2\n".repeat(9 * n))
    }

    write_file("jobs/binary.ply", concat(["ply\nformat binary\n", noise(1, 9000)])[..8192])
    expect listed_lines(run_command("jobs")) == ["suspect  jobs/binary.ply  (8,192 bytes)"]
  })
}

test "a drawing that begins with a comment is judged by its ending, and a binary one isn't"
    with scenarios {
  with_tool(() => {
    start = each("999\ndxfrw 0.6.3\n", "\u{feff}")
    for n in 0..12 {
      write_file("jobs/{n}.dxf", whole_dxf(100 + n, 301 + 116 * n))
    }

    write_file("jobs/flight.dxf", concat([start, whole_dxf(1, 30_001)])[..12_288])
    write_file("jobs/landing.dxf", concat([start, whole_dxf(2, 30_001)])[..5001])
    write_file("jobs/newel.dxf", concat([start, whole_dxf(3, 4587)]))
    write_file("jobs/winder.dxf", concat(["AutoCAD Binary DXF\r\n", [0x1a, 0], noise(4, 4485)]))
    expect listed_lines(run_command("jobs")) == ["likely   jobs/flight.dxf  (12,288 bytes)"]
    expect run_command("--deep jobs") == CommandResult {
      exit_code: 1,
      stdout: """
        Interrupted transfer: cut at a multiple of 4 KiB
          likely   jobs/flight.dxf  (12,288 bytes)
                   lacks the usual ending, learned from 15 neighbors

        Cause unknown: no pattern in the size
          suspect  jobs/landing.dxf  (5,001 bytes)
                   lacks the usual ending, learned from 15 neighbors

        Surveyed 16 files of 1 kind.
        Likely truncated: 1. Suspect: 1.

        """,
    }
  })
}

test "a file that's all zeros lacks the usual ending" with scenarios {
  with_tool(() => {
    for n in 0..8 { write_file("jobs/{n}.pdf", whole_pdf(n, 301 + 116 * n)) }
    write_file("jobs/void.pdf", blanked([], 5001))
    expect run_command("--deep jobs") == CommandResult {
      exit_code: 1,
      stdout: """
        Interrupted transfer: the end is blank
          likely   jobs/void.pdf  (5,001 bytes)
                   ends in 5,001 zero bytes
                   lacks the usual ending, learned from 9 neighbors

        Surveyed 9 files of 1 kind.
        Likely truncated: 1. Suspect: 0.

        """,
    }
  })
}

test "GIFs, UTF-16 XML and one-line JSON teach their endings" with scenarios {
  with_tool(() => {
    kind = each("gif", "xml", "json")
    for n in 0..12 {
      write_file("jobs/{n}.{kind}", whole_file(kind, 100 + n, 302 + 116 * n))
    }

    write_file("jobs/hall.{kind}", whole_file(kind, 1, 40_000)[..28_672])
    write_file("jobs/rail.{kind}", whole_file(kind, 2, 40_000)[..20_001])
    expect listed_lines(run_command("jobs")) == ["likely   jobs/hall.{kind}  (28,672 bytes)"]
    expect run_command("--deep jobs") == CommandResult {
      exit_code: 1,
      stdout: """
        Interrupted transfer: cut at a multiple of 4 KiB
          likely   jobs/hall.{kind}  (28,672 bytes)
                   lacks the usual ending, learned from 13 neighbors

        Cause unknown: no pattern in the size
          suspect  jobs/rail.{kind}  (20,001 bytes)
                   lacks the usual ending, learned from 13 neighbors

        Surveyed 14 files of 1 kind.
        Likely truncated: 1. Suspect: 1.

        """,
    }
  })
}

test "beside two different bytes, a repeat only adds to an ending at the very end" with scenarios {
  with_tool(() => {
    for n in 0..4 {
      write_file("jobs/{n}.cut", concat(["CUT ", letters(n, 300 + 116 * n), "]]END"]))
    }

    // It has the brackets just where its neighbors do.
    write_file("jobs/flight.cut", concat(["CUT ", letters(4, 12_279), "]]abc"]))
    expect run_command("jobs") == CommandResult {
      exit_code: 1,
      stdout: """
        Interrupted transfer: cut at a multiple of 4 KiB
          likely   jobs/flight.cut  (12,288 bytes)
                   lacks the usual ending, learned from 4 neighbors

        Surveyed 5 files of 1 kind.
        Likely truncated: 1. Suspect by size alone: 0.

        """,
    }
  })
}

test "a byte that's repeated eight times is an ending, and nine times is padding" with scenarios {
  with_tool(() => {
    for (kind, repeats, cut_size) in [("prn", 8, 5001), ("plt", 9, 5603)] {
      for n in 0..3 {
        body = letters(10 * repeats + n, 300 + 116 * n)
        write_file("jobs/{n}.{kind}", concat(["IN;", body, "{n}", "~".repeat(repeats)]))
      }

      write_file("jobs/flight.{kind}", concat(["IN;", letters(repeats, cut_size - 3)]))
    }

    expect run_command("--deep jobs") == CommandResult {
      exit_code: 1,
      stdout: """
        Cause unknown: no pattern in the size
          suspect  jobs/flight.prn  (5,001 bytes)
                   lacks the usual ending, learned from 4 neighbors

        Surveyed 8 files of 2 kinds.
        Likely truncated: 0. Suspect: 1.

        """,
    }
  })
}

test "a table in UTF-16 that stops inside a row lacks its neighbors' final line break"
    with scenarios {
  with_tool(() => {
    for n in 0..9 { write_file("jobs/list{n}.csv", cutting_list(n, 12 + 3 * n)) }
    write_file("jobs/cuts.csv", cutting_list(9, 400)[..5002])
    expect run_command("--deep jobs") == CommandResult {
      exit_code: 1,
      stdout: """
        Cause unknown: no pattern in the size
          suspect  jobs/cuts.csv  (5,002 bytes)
                   lacks the usual ending, learned from 10 neighbors

        Surveyed 10 files of 1 kind.
        Likely truncated: 0. Suspect: 1.

        """,
    }
  })
}
