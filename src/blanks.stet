// Finds the zeros that a file ends with if it was given its full length, and its data never came.
import io
import ./samples { Sample }
import ./thresholds { shortest_tail }

const largest_read = 1 << 16

// Comparing with these is several times quicker than testing each byte.
const zeros: List<u8> = List.filled(largest_read, u8(0))

// How many bytes come before the whole run of zeros at the end.
pub spec fn size_without_zeros(contents: [u8]) -> Int {
  if contents.find_last_where(byte => byte != 0) is some(last) { last + 1 } else { 0 }
}

// No other file has a blank tail, which backups.may_have_fixed_size relies on.
pub fn may_have_tail(sample: Sample) -> Bool { sample.tail.all(byte => byte == 0) }

// Returns the length of the file's blank tail, or 0 if it has none.
pub fn measure_tail(file: io.File, size: Size) -> Size {
  claim every contents: List<u8> {
    if succeeds and io.holds(file.name, contents) and contents.size == size {
      run = size - size_without_zeros(contents)
      result == if run >= 4096 { run } else { 0 }
    }
  }

  claim every io.File.read_exact failed e { fails e }
  claim every samples.read_part failed e { fails e }
  claim if fails { samples.read_part failed _ }

  length = size - end_of_data(file, size)
  if length >= shortest_tail { length } else { 0 }
}

// Returns the offset after the last byte before `limit` that isn't zero, or 0 if there's none.
pub fn end_of_data(file: io.File, limit: Size) -> Size {
  claim if succeeds { result <= limit }
  claim every contents: List<u8> {
    if succeeds and io.holds(file.name, contents) and limit <= contents.size {
      (result == 0 or contents[result - 1] != 0) and every at in result..limit { contents[at] == 0 }
    }
  }

  claim every io.File.read_exact failed e { fails e }
  claim every samples.read_part failed e { fails e }
  claim if fails { samples.read_part failed _ }

  var end = limit
  while end > 0 {
    invariant every contents: List<u8> {
      if io.holds(file.name, contents) and limit <= contents.size {
        every at in end..limit { contents[at] == 0 }
      }
    }

    // Most runs of zeros are short, so the reads start small.
    count = min(end, (limit - end).clamp(shortest_tail, largest_read))
    start = end - count
    bytes = samples.read_part(file, start, count)
    if bytes != zeros[..count] and bytes.find_last_where(byte => byte != 0) is some(offset) {
      return start + offset + 1
    }

    end = start
  }

  0
}
