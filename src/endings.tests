import ./fixtures { Encoding, letters, noise }

fn sample_of(contents: [u8]) -> Sample {
  Sample {
    size: contents.size,
    head_hash: 0,
    opening: copy contents.first_items(2),
    is_text: contents.first_items(4096).all(byte => byte >= 7),
    is_blank: contents.starts_with(List.filled(4096, u8(0))),
    middle: copy contents[..contents.size / 2].last_items(64),
    tail: copy contents.last_items(32),
  }
}

type Format = jpeg | pdf | zip | dxf

fn Format.file(self, seed: Int) -> List<u8> {
  body = noise(seed, 600)
  match self {
    :jpeg => concat([[0xff, 0xd8], body, [0xff, 0xd9]])
    :pdf => concat(["%PDF", body, "startxref\n{seed * 431}\n%%EOF", ["", "\n", "\r\n"][seed % 3]])
    :zip => concat(["PK", body, "PK", [5, 6, 0, 0, 0, 0], noise(seed + 99, 12), [0, 0]])
    :dxf =>
      concat(["  0\n", body.map(byte => " 10\n{byte}.5\n").join(""), "  0\nENDSEC\n  0\nEOF\n"])
  }
}

fn points(seed: Int) -> List<u8> {
  concat([noise(seed, 50).map(byte => "{byte}.25 {Int(byte) * 7}.5 255 128 64\n").join("")])
}

// Each character of the ending is common in its middle.
fn staircase(seed: Int) -> Text {
  treads = noise(seed, 40).map(byte => "<Scar tie=\"{byte}\"/>").join("")
  "<Staircase>{treads}</Staircase>{["", "\n", "\r\n"][seed % 3]}"
}

fn learned(files: [List<u8>]) -> Ending? { learn(files.map(file => sample_of(file))) }

fn outcome(neighbors: [List<u8>], file: [u8]) -> Outcome? {
  learned(neighbors).map(ending => ending.check(sample_of(file)))
}

// Which neighbors teach an ending

test "three neighbors teach a format's ending" {
  format = each(Format.all)
  neighbors = [1, 2, 3].map(seed => format.file(seed))
  file = format.file(each(4..10))
  expect outcome(neighbors, file) == :has_ending
  expect outcome(neighbors, file[..512]) == :lacks_ending(3)
  expect outcome(neighbors, file[..512] + List.filled(512, u8(0))) == :lacks_ending(3)
  expect learned(neighbors)?.check_empty_file() == :is_empty(3)
}

test "two neighbors teach nothing, however often they were copied" {
  expect learned([1, 2, 1, 2, 1].map(seed => Format.jpeg.file(seed))) is none
}

test "neighbors that differ only in length are still different neighbors" {
  neighbors = [300, 400, 500].map(size => concat(["SCAN", List.filled(size, u8(7)), "END"]))
  expect outcome(neighbors, neighbors[2][..256]) == :lacks_ending(3)
}

test "one damaged neighbor in four doesn't spoil the ending" {
  neighbors = [1, 2, 3].map(seed => Format.jpeg.file(seed)) + [copy Format.jpeg.file(4)[..301]]
  expect outcome(neighbors, Format.jpeg.file(5)[..512]) == :lacks_ending(4)
}

test "an ending may be in the middle of a quarter of the neighbors, and no more" {
  with_thumbnail = [1, 2].map(seed => Format.jpeg.file(seed) + Format.jpeg.file(seed + 10))
  plain = [3, 4, 5].map(seed => Format.jpeg.file(seed))
  cut = copy Format.jpeg.file(6)[..512]
  expect outcome(with_thumbnail[..1] + plain, cut) == :lacks_ending(4)
  expect outcome(with_thumbnail + plain, cut) is none
}

// What makes an ending, and what is only padding

// There are few bytes to choose from, so that zeros and repeats are common.
type Choice = Int where 0 <= it <= 4
type Choices = List<Choice> where 2 <= it.size <= 8

test "any two to eight bytes make an ending, unless they're all zeros" (choices: Choices) {
  ending = choices.map(choice => u8([0, 0, 1, 0x7d, 0xff][choice]))
  (checksum, line_break) = each((0, ""), (0, "\n"), (4, ""))
  files = List.filled_by(7, seed => {
    concat([letters(seed, 600), ending, letters(seed + 9, checksum), line_break])
  })

  if ending.all(byte => byte == 0) {
    expect learned(files[1..])?.check_empty_file() is none | some(:unclear)
    return
  }

  expect outcome(files[1..], files[0]) == :has_ending
  expect outcome(files[1..], files[0][..512]) == :lacks_ending(6)
  expect outcome(files[1..], files[0][..512] + List.filled(99, u8(0))) == :lacks_ending(6)
}

test "three braces are an ending, even if two are common in the middle" {
  files = List.filled_by(7, seed => {
    treads = noise(seed, 40).map(byte => concat(["\"t{byte}\":", `{"a":{"b":`, "{byte}", "}}"]))
    concat(["\{", treads.join(","), "}"])
  })

  expect outcome(files[1..], files[0]) == :has_ending
  expect outcome(files[1..], files[0][..files[0].size - 1]) == :lacks_ending(6)
}

test "an ending is learned in any encoding, whichever line breaks follow it" {
  encoding = each(Encoding.all)
  neighbors = List.filled_by(6, seed => encoding.encode(staircase(seed)))
  file = encoding.encode(staircase(each(6..9)))
  expect outcome(neighbors, file) == :has_ending
  for size in 500..540 { expect outcome(neighbors, file[..size]) == :lacks_ending(6) }
}

test "files that don't end alike teach nothing, and nor does padding" {
  padding = List.filled(each(0, 100), each(u8(0), u8(0xff)))
  expect learned([1, 2, 3, 4].map(seed => noise(seed, 600) + padding)) is none
}

test "a byte that's repeated nine times is padding, which neither teaches nor clears" {
  mark = each("", "END")
  (count, expected) = each((8, Outcome.has_ending), (9, Outcome.lacks_ending(3)))
  neighbors = [1, 2, 3].map(seed => concat([letters(seed, 600), mark, List.filled(8, u8(0xff))]))
  expect outcome(neighbors, letters(4, 512) + List.filled(count, u8(0xff))) == expected
  expect learned([1, 2, 3].map(seed => letters(seed, 600) + List.filled(9, u8(0xff)))) is none
}

// How much of an ending a file has to have

test "half of an ending clears a file, and only none of it accuses one" {
  neighbors = [1, 2, 3].map(seed => concat(["SC", noise(seed, 600), "ABCDE"]))
  (ending, expected) = each(
    ("..CDE", Outcome.has_ending),
    ("...DE", Outcome.unclear),
    ("....E", Outcome.lacks_ending(3)),
  )
  expect outcome(neighbors, concat(["SC", noise(4, 600), ending])) == expected
}

test "a whole file isn't accused for lacking what its neighbors happen to share" {
  neighbors =
    [1, 2, 3].map(seed => concat([[0xff, 0xd8], noise(seed, 600), "white sky", [0xff, 0xd9]]))
  expect outcome(neighbors, Format.jpeg.file(4)) == :unclear
}

test "a whole file isn't accused for lacking what its neighbors happen to share before its braces" {
  neighbors = [1, 2, 3].map(seed => concat(["\{\"", letters(seed, 600), `":"mm"}}}`]))
  expect outcome(neighbors, concat(["\{\"", letters(4, 600), `":12345}}}`])) == :unclear
}

test "a whole file isn't accused because its checksum ends with a space" {
  neighbors = [1, 2, 3].map(seed => concat(["SC", noise(seed, 600), "END!", noise(seed + 9, 4)]))
  expect outcome(neighbors, concat(["SC", noise(4, 600), "END!", [1, 2, 3, ' ']])) == :has_ending
}

test "a file with its format's mark is cleared, whatever bytes follow the mark" {
  neighbors = [1, 2, 3].map(seed => concat(["SC", noise(seed, 600), "END!", noise(seed + 9, 4)]))
  ending = learned(neighbors) else panic("nothing was learned")
  start = concat(["SC", noise(4, 60), "END!", each("ab", " \n")])
  for last_two in 0..65_536 {
    expect ending.check(sample_of(concat([start, u16(last_two).be_bytes()]))) == :has_ending
  }
}

// A final line break

test "it takes nine neighbors in ten to make a line break the usual ending" {
  neighbors = List.filled_by(8, seed => noise(seed, 600) + ['\n']) + [noise(8, 600)]
  expect outcome(neighbors, noise(20, 600)) is none
  expect outcome(neighbors + [noise(9, 600) + ['\n']], noise(20, 600)) == :lacks_ending(10)
}

test "a table that stops inside a row is accused, but a whole row doesn't clear it" {
  neighbors = [1, 2, 3].map(seed => points(seed))
  file = points(4)
  expect outcome(neighbors, file[..file.size - 5]) == :lacks_ending(3)
  expect outcome(neighbors, file) == :unclear
  expect learned(neighbors)?.check_empty_file() == :unclear
}

test "a final line break is learned in any encoding, and clears nothing" {
  encoding = each(Encoding.all)
  line_break = each("\n", "\r\n")
  tables = List.filled_by(7, seed => {
    noise(seed, 50).map(byte => "{byte}.25,{Int(byte) * 7},mm{line_break}").join("")
  })

  neighbors = tables[1..].map(text => encoding.encode(text))
  file = encoding.encode(tables[0])
  expect outcome(neighbors, file) == :unclear
  expect outcome(neighbors, file[..file.size - 8]) == :lacks_ending(6)
}

test "lines of text say nothing about a binary file, unless its first 4 KiB are zeros" (
  before: List<u8>,
  after: List<u8>,
) {
  header = each("", "ply\n")

  // Some binary formats end with a line break too, as a time zone's does.
  binary = [4, 5, 6, 7, 8].first_items(each(0..=5)).map(seed => concat([header, [0], points(seed)]))
  neighbors = [1, 2, 3].map(seed => concat([header, points(seed)])) + binary
  file = concat([header, before.first_items(4000), [0], after])
  is_blank = file.starts_with(List.filled(4096, u8(0)))
  has_line_break = file.ends_with("\n") or file.ends_with([0, '\n', 0])
  expect outcome(neighbors, file)
    == if is_blank and not has_line_break { Outcome.lacks_ending(neighbors.size) } else { :unclear }
}

// Files that may be in another format

test "a file in another format isn't accused" {
  expect outcome([1, 2, 3].map(seed => Format.jpeg.file(seed)), Format.pdf.file(4)) == :unclear
}

type Letter = u8 where it >= 7
type Beginning = List<Letter> where it.size <= 40

test "a text among texts is judged by how it ends, however it begins" (beginning: Beginning) {
  (neighbors, file, if_whole) = each(
    ([1, 2, 3].map(seed => Format.dxf.file(seed)), Format.dxf.file(4), Outcome.has_ending),
    ([1, 2, 3].map(seed => concat(["512000.", points(seed)])), points(4), Outcome.unclear),
  )

  start = beginning.map(letter => u8(letter))
  expect outcome(neighbors, start + file) == if_whole
  expect outcome(neighbors, concat([start, file[..512], "7"])) == :lacks_ending(3)
}

test "a text that begins differently is let off unless three quarters of its neighbors are text" {
  (texts, expected) = each((3, Outcome.lacks_ending(4)), (2, Outcome.unclear))
  neighbors = [1, 2, 3, 4].map(seed => {
    concat(["  ", [u8(if seed <= texts { 7 } else { 0 })], Format.dxf.file(seed)])
  })

  expect outcome(neighbors, concat(["999\n", Format.dxf.file(5)[..512]])) == expected
}

test "4 KiB of zeros are no other format, among neighbors of any sort" (rest: Beginning) {
  neighbors = if each(true, false) {
    format = each(Format.all)
    [1, 2, 3].map(seed => format.file(seed))
  } else {
    [1, 2, 3].map(seed => points(seed))
  }

  file = concat([List.filled(4096, u8(0)), rest.map(letter => u8(letter)), "7".repeat(32)])
  expect outcome(neighbors, file) == :lacks_ending(3)
}
