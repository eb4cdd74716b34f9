import system { FakeDisk }

with Fs, Disk, FileInfo, FileControl = FakeDisk.new()

fn sample_of(contents: [u8]) -> Sample {
  Fs.files["plan"] = copy contents
  read_sample(io.open("plan"), contents.size)
}

fn counting(size: Int) -> List<u8> { List.filled_by(size, at => u8(at % 251)) }

test "a sample has the first 2 bytes, the 64 before the middle and the last 32" {
  contents = counting(each(1, 31, 33, 127, 4096, 20_001))
  sample = sample_of(contents)
  expect sample.opening == contents.first_items(2)
  expect sample.middle == contents[..contents.size / 2].last_items(64)
  expect sample.tail == contents.last_items(32)
}

test "files that differ only in their heads, middles or tails aren't copies" {
  var contents = counting(20_000)
  before = sample_of(contents).fingerprint()
  contents[each(0, 4095, 9999, 19_999)] ^= 1
  expect sample_of(contents).fingerprint() != before
}

test "a file is text unless it has a byte below 7 in its first 4 KiB" {
  var contents = List.filled(9000, u8('a'))
  at = each(0, 4095, 4096, 8999)
  contents[at] = each(0, 6, 7)
  expect sample_of(contents).is_text == (at >= 4096 or contents[at] == 7)
}

test "a file begins blank unless it has a nonzero byte in its first 4 KiB" {
  var contents = List.filled(9000, u8(0))
  at = each(0, 4095, 4096, 8999)
  contents[at] = 1
  expect sample_of(contents).is_blank == (at >= 4096)
  expect not sample_of(List.filled(4095, u8(0))).is_blank
}

test "a file that has shrunk gives no sample" {
  Fs.files["plan"] = counting(9000)
  expect read_sample(io.open("plan"), 9001) fails io.Error { reason: :changed, .. }
}
