// Learns how a set of whole files ends, and tests another file against that. No format is built in.
import ./samples { Sample }

const fewest_teachers = 3

// Four bytes are two characters of UTF-16.
const longest_mark = 4

// A byte that's repeated this often is padding, and not a few closing brackets.
const shortest_padding = 9

// A few neighboring bytes, and how many bytes come after them.
data Mark { room: [u8; longest_mark], size: u8, distance: u8 } where 2 <= size <= longest_mark

// Returns the mark that `text` has from `start` to `end`.
fn Mark.new(text: [u8], start: Int, end: Int) -> Mark {
  var room = [u8(0); longest_mark]
  for at in start..end { room[at - start] = text[at] }
  Mark { room, size: u8(end - start), distance: u8(text.size - end) }
}

fn Mark.bytes(self) -> [u8] { @room[..@size] }

fn Mark.is_in(self, text: [u8]) -> Bool {
  @distance <= text.size
    and text[..text.size - @distance].ends_with(@bytes())
    and not is_padding(@bytes(), text)
}

// The two sorts of ending.
type Finish =
  // What most of the files end with, such as the pairs in a PDF's "%%EOF". They needn't be the very
  // last bytes, since a ZIP's mark is followed by 18 that vary.
  | marks(Marks)
  // They share nothing but a final line break.
  | line_break

type Marks = List<Mark> where it.size > 0

// What three quarters of the files are.
type Makeup = text | binary | mixed

pub type Ending {
  finish: Finish,
  opening: List<u8>?,  // what most of them begin with
  makeup: Makeup,
  teachers: Int,
}

pub type Outcome =
  | has_ending
  | lacks_ending(neighbors: Int)
  | is_empty(neighbors: Int)  // and so lacks an ending that its neighbors have
  | unclear

// Returns none if there are too few different files, or they don't end alike.
pub fn learn(neighbors: [Sample]) -> Ending? {
  // Revisions that were cut at one place may differ only in their heads, and count as one.
  var seen = Set<(Size, List<u8>, List<u8>)>()
  teachers = neighbors.filter(sample => seen.add((sample.size, sample.middle, sample.tail)))
  if teachers.size < fewest_teachers { return none }

  finish = try usual_finish(teachers)
  openings = shared_by_most(teachers.map(sample => copy sample.opening), teachers.size)
  Ending { finish, opening: openings.first(), makeup: makeup_of(teachers), teachers: teachers.size }
}

fn usual_finish(teachers: [Sample]) -> Finish? {
  // A cut file is likelier to have a faint mark by chance. So beside plain ones, only those at the
  // very end count.
  plain = usual_marks(teachers, text => plain_marks_in(text))
  reach = if plain.is_empty() { samples.tail_size } else { 0 }
  marks = plain + usual_marks(teachers, text => faint_marks_in(text, reach))
  if not marks.is_empty() { return :marks(marks) }

  whole_lines = teachers.count(sample => ends_line(sample))
  if whole_lines * 10 >= teachers.size * 9 { :line_break } else { none }
}

fn makeup_of(teachers: [Sample]) -> Makeup {
  each_one = teachers.map(sample => if sample.is_text { Makeup.text } else { :binary })
  shared_by_most(each_one, teachers.size).first() else :mixed
}

// Returns the items that at least three quarters of the teachers have. The rest may be from another
// program, or be cut in a way that their sizes don't show.
fn shared_by_most<T: Key + Copy>(items: [T], teachers: Int) -> List<T> {
  var counts = Map<T, Int>()
  for item in items { counts.increment(item) }
  counts.filter((_, count) => count * 4 >= teachers * 3).keys()
}

// Programs differ in the line breaks that they put last, so those are skipped. What's also common
// in the middle of these files, such as the end of a table's row, would be found at the end of a
// cut one too.
fn usual_marks(teachers: [Sample], marks_in: fn([u8]) -> List<Mark>) -> List<Mark> {
  all = teachers.flat_map(sample => marks_in(trim_tail(sample.tail)))
  shared_by_most(all, teachers.size).filter(mark => {
    teachers.count(sample => sample.middle.contains(mark.bytes())) * 4 <= teachers.size
  })
}

fn is_plain(first: u8, second: u8) -> Bool { first != second and first != 0 and second != 0 }

// Returns each pair of different bytes, neither of which is zero.
fn plain_marks_in(text: [u8]) -> List<Mark> {
  var marks = List<Mark>()
  for at in 1..text.size {
    if is_plain(text[at - 1], text[at]) { marks.push(Mark.new(text, at - 1, at + 1)) }
  }

  marks
}

// Returns each run of two to four bytes that has no such pair, isn't padding and has at most
// `reach` bytes after it. A GIF ends with one, and so do UTF-16 text and "}}}".
fn faint_marks_in(text: [u8], reach: Int) -> List<Mark> {
  var marks = List<Mark>()
  for end in max(text.size - reach, 2)..=text.size {
    for start in reverse max(end - longest_mark, 0)..end - 1 {
      if is_plain(text[start], text[start + 1]) { break }
      if not is_padding(text[start..end], text) { marks.push(Mark.new(text, start, end)) }
    }
  }

  marks
}

// Whether this part of `text` is just zeros, or another byte that fills a long stretch of it. A cut
// file may well end with those.
fn is_padding(run: [u8], text: [u8]) -> Bool {
  run.all(byte => byte == run[0]) and (run[0] == 0 or text.contains([run[0]; shortest_padding]))
}

// Drops the final line breaks and spaces, which in UTF-16 have a zero before or after each.
fn trim_tail(tail: [u8]) -> [u8] {
  var end = tail.size
  while end > 0 {
    end -= match tail[..end] {
      [.., 0, _, 0, last] if last.is_space() => 2
      [.., 0, last, 0] if last.is_space() => 2
      [.., last] if last.is_space() => 1
      else => break
    }
  }

  tail[..end]
}

fn ends_line(sample: Sample) -> Bool { sample.tail is [.., '\n'] | [.., 0, '\n', 0] }

pub fn Ending.check(self, sample: Sample) -> Outcome {
  if @begins_as_another_format(sample) { return :unclear }
  match @finish {
    :marks(marks) => @check_marks(marks, sample.tail)
    :line_break => @check_line_break(sample)
  }
}

pub fn Ending.check_empty_file(self) -> Outcome {
  match @finish {
    :marks(_) => :is_empty(@teachers)
    :line_break => :unclear  // A text with no lines is still a whole text.
  }
}

// A file's name doesn't settle its format. But zeros are no format's beginning, and a text may
// begin with anything, such as a comment or a coordinate.
fn Ending.begins_as_another_format(self, sample: Sample) -> Bool {
  if sample.is_blank or (sample.is_text and @makeup is :text) { return false }
  @opening is some(usual) and sample.opening != usual
}

// A few neighbors from one source share more than their format requires, so one mark is enough to
// leave it open.
fn Ending.check_marks(self, marks: [Mark], tail: [u8]) -> Outcome {
  found = count_marks_in(tail, marks)
  if found == 0 { return :lacks_ending(@teachers) }
  if found * 2 >= marks.size { :has_ending } else { :unclear }
}

// What looks like a final line break may be part of a checksum, so the file may end anywhere in it.
fn count_marks_in(tail: [u8], marks: [Mark]) -> Int {
  var most = 0
  for end in trim_tail(tail).size..=tail.size {
    most = max(most, marks.count(mark => mark.is_in(tail[..end])))
  }

  most
}

// A cut can fall just after a line, so a line break clears nothing. And a binary file has no lines
// to end, unless its neighbors are binary too, or its beginning is blank and so says nothing.
fn Ending.check_line_break(self, sample: Sample) -> Outcome {
  needs_line_break = sample.is_text or sample.is_blank or @makeup is :binary
  if needs_line_break and not ends_line(sample) { :lacks_ending(@teachers) } else { :unclear }
}
