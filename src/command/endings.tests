// Which neighbors teach an ending, and which files it confirms or clears.
import server/scenarios { CommandResult, run_command, write_file }
import ../fixtures { Encoding, blanked, letters, noise, photo, whole_dxf, whole_pdf }
import ../main { listed_lines, with_tool, write_photos }

fn whole_file(kind: Str, seed: Int, size: Int) -> List<u8> {
  match kind {
    "gif" => concat(["GIF89a", noise(seed, size - 8), [0, 0x3b]])
    "xml" => Encoding.utf16_le.encode(concat([
      "<Staircase>",
      letters(seed, size / 2 - 23),
      "</Staircase>",
    ]))
    else => {
      treads = noise(seed, size / 10).map(byte => "\"t{byte}\":{Int(byte) * 37}").join(",")
      concat([`{"flight":{"treads":{`, treads, "}}}"])
    }
  }
}

test "an ending confirms or clears a suspicion" with scenarios {
  with_tool(() => {
    write_photos("jobs/oak")
    write_file("jobs/mail/a.jpg", photo(4, 12_001)[..9000])
    write_file("jobs/mail/b.jpg", photo(5, 12_001)[..9000])
    write_file("jobs/mail/just fits.jpg", photo(6, 9000))
    write_file("jobs/oak/stopped.jpg", photo(7, 12_001)[..4096])
    write_file("jobs/oak/by chance.jpg", photo(8, 4096))
    write_file("jobs/oak/empty.jpg", "")
    expect run_command("jobs") == CommandResult {
      exit_code: 1,
      stdout: """
        Upload limit: cut at 9,000 bytes
          likely   jobs/mail/a.jpg  (9,000 bytes)
                   lacks the usual ending, learned from 3 neighbors
          likely   jobs/mail/b.jpg  (9,000 bytes)
                   lacks the usual ending, learned from 3 neighbors

        Interrupted transfer: cut at a multiple of 4 KiB
          likely   jobs/oak/stopped.jpg  (4,096 bytes)
                   lacks the usual ending, learned from 3 neighbors

        Interrupted transfer: nothing arrived
          suspect  jobs/oak/empty.jpg  (0 bytes)
                   lacks the usual ending, learned from 3 neighbors

        Surveyed 9 files of 1 kind.
        Likely truncated: 3. Suspect by size alone: 1.
        Cleared: 1 with a suspicious size but the usual ending.

        """,
    }
  })
}

test "a file is compared with its own folder first" with scenarios {
  with_tool(() => {
    for n in 10..30 { write_file("jobs/camera/{n}.jpg", photo(n, 1000 + n)) }
    write_photos("jobs/phone", ending: "SEFT")
    write_file("jobs/phone/by chance.jpg", photo(4, 4096, ending: "SEFT"))
    expect run_command("jobs").exit_code == 0
  })
}

test "a file is never compared with another kind" with scenarios {
  with_tool(() => {
    write_photos("jobs")
    write_file("jobs/small.raw", photo(4, 3001, ending: "RAW"))
    write_file("jobs/by chance.raw", photo(5, 4096, ending: "RAW"))
    expect run_command("jobs").exit_code == 0
  })
}

test "a binary file isn't accused of lacking the line break that its text neighbors have"
    with scenarios {
  with_tool(() => {
    for n in 1..=3 {
      write_file("jobs/text{n}.ply", "ply\nformat ascii\n" + "{n}.5 1 2\n".repeat(9 * n))
    }

    write_file("jobs/binary.ply", concat(["ply\nformat binary\n", noise(1, 9000)])[..8192])
    expect listed_lines(run_command("jobs")) == ["suspect  jobs/binary.ply  (8,192 bytes)"]
  })
}

test "a drawing that begins with a comment is judged by its ending, and a binary one isn't"
    with scenarios {
  with_tool(() => {
    start = each("999\ndxfrw 0.6.3\n", "\u{feff}")
    for n in 0..12 {
      write_file("jobs/{n}.dxf", whole_dxf(100 + n, 301 + 116 * n))
    }

    write_file("jobs/flight.dxf", concat([start, whole_dxf(1, 30_001)])[..12_288])
    write_file("jobs/landing.dxf", concat([start, whole_dxf(2, 30_001)])[..5001])
    write_file("jobs/newel.dxf", concat([start, whole_dxf(3, 4587)]))
    write_file("jobs/winder.dxf", concat(["AutoCAD Binary DXF\r\n", [0x1a, 0], noise(4, 4485)]))
    expect listed_lines(run_command("jobs")) == ["likely   jobs/flight.dxf  (12,288 bytes)"]
    expect run_command("--deep jobs") == CommandResult {
      exit_code: 1,
      stdout: """
        Interrupted transfer: cut at a multiple of 4 KiB
          likely   jobs/flight.dxf  (12,288 bytes)
                   lacks the usual ending, learned from 15 neighbors

        Cause unknown: no pattern in the size
          suspect  jobs/landing.dxf  (5,001 bytes)
                   lacks the usual ending, learned from 15 neighbors

        Surveyed 16 files of 1 kind.
        Likely truncated: 1. Suspect: 1.

        """,
    }
  })
}

test "a file that's all zeros lacks the usual ending" with scenarios {
  with_tool(() => {
    for n in 0..8 { write_file("jobs/{n}.pdf", whole_pdf(n, 301 + 116 * n)) }
    write_file("jobs/void.pdf", blanked([], 5001))
    expect run_command("--deep jobs") == CommandResult {
      exit_code: 1,
      stdout: """
        Interrupted transfer: the end is blank
          likely   jobs/void.pdf  (5,001 bytes)
                   ends in 5,001 zero bytes
                   lacks the usual ending, learned from 9 neighbors

        Surveyed 9 files of 1 kind.
        Likely truncated: 1. Suspect: 0.

        """,
    }
  })
}

test "GIFs, UTF-16 XML and one-line JSON teach their endings" with scenarios {
  with_tool(() => {
    kind = each("gif", "xml", "json")
    for n in 0..12 {
      write_file("jobs/{n}.{kind}", whole_file(kind, 100 + n, 302 + 116 * n))
    }

    write_file("jobs/hall.{kind}", whole_file(kind, 1, 40_000)[..28_672])
    write_file("jobs/rail.{kind}", whole_file(kind, 2, 40_000)[..20_001])
    expect listed_lines(run_command("jobs")) == ["likely   jobs/hall.{kind}  (28,672 bytes)"]
    expect run_command("--deep jobs") == CommandResult {
      exit_code: 1,
      stdout: """
        Interrupted transfer: cut at a multiple of 4 KiB
          likely   jobs/hall.{kind}  (28,672 bytes)
                   lacks the usual ending, learned from 13 neighbors

        Cause unknown: no pattern in the size
          suspect  jobs/rail.{kind}  (20,001 bytes)
                   lacks the usual ending, learned from 13 neighbors

        Surveyed 14 files of 1 kind.
        Likely truncated: 1. Suspect: 1.

        """,
    }
  })
}
