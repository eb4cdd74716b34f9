// Learns how a set of whole files ends, and tests another file against that. No format is built in.
import ./samples { Sample }

const fewest_teachers = 3

// Two neighboring bytes, and how many bytes come after them.
data Mark { first: u8, second: u8, distance: Int }

pub type Ending {
  // What most of the files end with, such as the pairs in a PDF's "%%EOF". They needn't be the very
  // last bytes, since a ZIP's mark is followed by 18 that vary.
  marks: List<Mark>,
  opening: List<u8>?,  // what most of them begin with
  is_text: Bool?,      // none unless most of them are text, or most are binary
  teachers: Int,
}

pub type Outcome =
  | has_ending
  | lacks_ending(neighbors: Int)
  | is_empty(neighbors: Int)  // and so lacks an ending that its neighbors have
  | unclear

// Returns none if there are too few different files, or they don't end alike. An Ending with no
// marks is a final line break.
pub fn learn(neighbors: [Sample]) -> Ending? {
  // Revisions that were cut at one place may differ only in their heads, and count as one.
  var seen = Set<(Size, List<u8>, List<u8>)>()
  teachers = neighbors.filter(sample => seen.add((sample.size, sample.middle, sample.tail)))
  if teachers.size < fewest_teachers { return none }

  // Programs differ in the line breaks that they put last, so those are skipped. What's also common
  // in the middle of these files, such as the end of a table's row, would be found at the end of a
  // cut one too.
  marks = shared_by_most(
    teachers.flat_map(sample => marks_in(sample.tail.trim_end())),
    teachers.size,
  )
    .filter(mark => {
      in_middle = teachers.count(sample => sample.middle.contains([mark.first, mark.second]))
      in_middle * 4 <= teachers.size
    })

  whole_lines = teachers.count(sample => ends_line(sample))
  if marks.is_empty() and whole_lines * 10 < teachers.size * 9 { return none }

  openings = shared_by_most(teachers.map(sample => copy sample.opening), teachers.size)
  is_text = shared_by_most(teachers.map(sample => sample.is_text), teachers.size).first()
  Ending { marks, opening: openings.first(), is_text, teachers: teachers.size }
}

// Returns the items that at least three quarters of the teachers have. The rest may be from another
// program, or be cut in a way that their sizes don't show.
fn shared_by_most<T: Key + Copy>(items: [T], teachers: Int) -> List<T> {
  var counts = Map<T, Int>()
  for item in items { counts.increment(item) }
  counts.filter((_, count) => count * 4 >= teachers * 3).keys()
}

// Zeros and repeated bytes are padding, which a cut file may well end with.
fn marks_in(text: [u8]) -> List<Mark> {
  var marks = List<Mark>()
  for at in 1..text.size {
    (first, second) = (text[at - 1], text[at])
    if first != second and first != 0 and second != 0 {
      marks.push(Mark { first, second, distance: text.size - 1 - at })
    }
  }

  marks
}

fn ends_line(sample: Sample) -> Bool { sample.tail.ends_with("\n") }

pub fn Ending.check(self, sample: Sample) -> Outcome {
  if @may_be_another_format(sample) { return :unclear }

  // A cut can fall just after a line, so a line break clears nothing.
  if @marks.is_empty() {
    return if ends_line(sample) { :unclear } else { :lacks_ending(@teachers) }
  }

  // A few neighbors from one source share more than their format requires, so one mark is enough to
  // leave it open.
  found = @count_marks_in(sample.tail)
  if found == 0 { return :lacks_ending(@teachers) }
  if found * 2 >= @marks.size { :has_ending } else { :unclear }
}

// A file's name doesn't settle its format. But zeros are no format's beginning, and a text may
// begin with anything, such as a comment or a coordinate.
fn Ending.may_be_another_format(self, sample: Sample) -> Bool {
  if sample.is_blank or (sample.is_text and @is_text == true) { return false }
  if @opening is some(usual) and sample.opening != usual { return true }

  // A binary file among texts has no lines to end.
  @marks.is_empty() and not sample.is_text and @is_text != false
}

// What looks like a final line break may be part of a checksum, so the file may end anywhere in it.
fn Ending.count_marks_in(self, tail: [u8]) -> Int {
  var most = 0
  for end in tail.trim_end().size..=tail.size {
    most = max(most, marks_in(tail[..end]).count(mark => @marks.has(mark)))
  }

  most
}

// A text with no lines is still a whole text.
pub fn Ending.check_empty_file(self) -> Outcome {
  if @marks.is_empty() { :unclear } else { :is_empty(@teachers) }
}
