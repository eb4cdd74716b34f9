import system { FakeDisk }

with Fs, Disk, FileInfo, FileControl = FakeDisk.new()

fn tail_of(contents: [u8]) -> Size {
  Fs.files["scan"] = copy contents
  measure_tail(io.open("scan"), contents.size)
}

test "a blank tail is the whole run of zeros at the end, if it has 4,096 or more" {
  start: List<u8> = each([], [1], [0, 0, 7, 0, 1], List.filled(5000, u8(0)) + [128])
  count = each(0, 4095, 4096, 4097, 8191, 8192, 3 * largest_read + 1)
  expect tail_of(start + List.filled(count, u8(0))) == if count < 4096 { 0 } else { count }
}

test "a file that has shrunk can't be measured" {
  Fs.files["scan"] = List.filled(9000, u8(0))
  expect measure_tail(io.open("scan"), 9001) fails io.Error { reason: :changed, .. }
}
