import system { FakeDisk }

with Fs, Disk, FileInfo, FileControl = FakeDisk.new()

fn offer(short: [u8], long: [u8]) -> LongerCopy? {
  Fs.files["short"] = copy short
  Fs.files["long"] = copy long
  compare(io.open("short"), io.open("long"))
}

test "a copy has to be longer" {
  expect offer("stair", "stairs") == LongerCopy { name: "long", size: 6, suspect: "short" }
  expect offer("stair", each("stair", "sta", "")) is none
}

test "one wrong byte anywhere rules a copy out" {
  size = 2 * chunk_size + 5
  var long = List.filled_by(size + 1, at => u8(at % 251))
  short = copy long[..size]
  expect offer(short, long) is not none
  long[each(0, chunk_size - 1, chunk_size, 2 * chunk_size, size - 1)] ^= 1
  expect offer(short, long) is none
}
