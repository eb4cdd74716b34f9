import system { FakeDisk }

with Fs, Disk, FileInfo, FileControl = FakeDisk.new()

type Pages = Int where 1 <= it <= 8
type Rest = Int where 0 <= it < 4096
data Suspect { pages: Pages, rest: Rest, is_beginning: Bool }
type Suspects = List<Suspect> where it.size <= 8

test "a file matches the digests of just its own beginnings, in whatever order they're tried" (
  suspects: Suspects,
) {
  whole = List.filled_by(40_000, at => u8(at % 251))
  Fs.files["whole"] = copy whole
  file = io.open("whole")

  var digester = Digester.new()
  for number, suspect in suspects {
    size = Size(suspect.pages * 4096 + suspect.rest)
    var bytes = copy whole[..size]
    if not suspect.is_beginning { bytes[size - 1 - suspect.rest / 2] ^= 1 }
    Fs.files["{number}"] = bytes
    expect digester.matches(file, lengthen(none, io.open("./{number}"), size))
      == suspect.is_beginning
  }
}
