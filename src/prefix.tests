import system { FakeDisk }

with Fs, Disk, FileInfo, FileControl = FakeDisk.new()

fn offer(short: [u8], long: [u8], gain: Gain = :longer) -> VerifiedCopy? {
  Fs.files["short"] = copy short
  Fs.files["long"] = copy long
  compare(io.open("short"), io.open("long"), gain)
}

test "a copy has to be longer" {
  expect offer("stair", "stairs")
    == VerifiedCopy { name: "long", size: 6, suspect: "short", gain: :longer }
  expect offer("stair", each("stair", "sta", "")) is none
}

test "one wrong byte anywhere rules a copy out" {
  size = 2 * chunk_size + 5
  var long = List.filled_by(size + 1, at => u8(at % 251))
  short = copy long[..size]
  expect offer(short, long) is not none
  long[each(0, chunk_size - 1, chunk_size, 2 * chunk_size, size - 1)] ^= 1
  expect offer(short, long) is none
}

fn ones_then_zeros(ones: Int, zeros: Int) -> List<u8> {
  List.filled(ones, u8(1)) + List.filled(zeros, u8(0))
}

test "a fuller copy is at least as long, and has a nonzero byte where the tail lies" {
  short = ones_then_zeros(5000, 5000)
  var long = ones_then_zeros(5000, each(4999, 5000, 5001))
  expect offer(short, long, :fuller) is none

  at = each(5000, 9998, long.size - 1)
  long[at] = 7
  expect (offer(short, long, :fuller) is not none) == (long.size >= 10_000 and at < 10_000)

  long[each(0, 4096, 4999)] = 0
  expect offer(short, long, :fuller) is none
}

test "it takes 4,096 bytes before the tail, and 4,096 in it, to have a fuller copy" {
  (ones, zeros) = (each(4095, 4096), each(0, 4095, 4096))
  expect (offer(ones_then_zeros(ones, zeros), ones_then_zeros(9000, 0), :fuller) is not none)
    == (ones == 4096 and zeros == 4096)
}
