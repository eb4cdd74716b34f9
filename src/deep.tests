import file_details
import io
import system { FakeDisk }
import xxh
import zone { Zone }
import ./endings { Outcome }
import ./findings { Finding }
import ./prefix { Gain }
import ./report
import ./selection
import ./survey
import ./suspicion { Cause, Verdict }

with Fs, Disk, FileInfo, FileControl = FakeDisk.new()

// A file is the beginning of one of two originals, which part after 6,000 bytes. Zeros may follow,
// and then an ending. The choices are few, so that files are often copies of each other.
type Choice = Int where 0 <= it <= 5
data Made { name: Choice, is_revised: Bool, arrived: Choice, zeros: Choice, has_ending: Bool }
type Workshop = List<Made> where it.size <= 14

fn Made.contents(self) -> List<u8> {
  original = List.filled_by([300, 4095, 4096, 5003, 8192, 9500][@arrived], at => {
    u8(1 + (at + Int(@is_revised and at >= 6000)) % 251)
  })

  zeros = List.filled([0, 0, 4095, 4096, 4497, 5404][@zeros], u8(0))
  concat([original, zeros, if @has_ending { "END" } else { "" }])
}

fn Made.path(self, number: Int) -> Text {
  "jobs/{number.zero_pad(2)}/{["a.tar", "b.tar", "c.tar", "d.tar", "a.scan", "a.cal"][@name]}"
}

data Line { cause: Cause, verdict: Verdict, zeros: Int, copies: List<(Gain, Int)> }

fn line_of(finding: Finding) -> Line {
  Line {
    cause: finding.cause,
    verdict: finding.verdict,
    zeros: finding.blank_tail,
    copies: finding.copies.map(offer => (offer.verified.gain, offer.file)),
  }
}

// A slow, plain version of the rules. It takes the survey by size and the endings as they are.
type Model { files: List<File>, contents: List<List<u8>> }

fn Model.ids(self) -> List<Int> { List.filled_by(@files.size, id => id) }

fn Model.zeros(self, id: Int) -> Int {
  var count = 0
  for _, byte in reverse @contents[id] {
    if byte != 0 { break }
    count += 1
  }

  if count >= 4096 { count } else { 0 }
}

fn Model.copies(self, id: Int, gain: Gain) -> List<(Gain, Int)> {
  mine = @contents[id]
  start = mine.size - @zeros(id)
  if start < 4096 { return [] }

  found = @ids().filter(other => {
    theirs = @contents[other]
    match gain {
      :longer => theirs.size > mine.size and theirs.starts_with(mine)
      :fuller => theirs.size >= mine.size
        and theirs.starts_with(mine[..start])
        and theirs[start..mine.size].any(byte => byte != 0)
    }
  })

  found
    .sorted_by(other => (if gain is :fuller { @zeros(other) } else { 0 }) - @contents[other].size)
    .first_items(3)
    .map(other => (gain, other))
}

// The files of this one's kind, without their backups.
fn Model.kin(self, id: Int) -> List<Int> {
  @ids().filter(other => {
    @files[other].kind == @files[id].kind and not @ids()[..other].any(earlier => {
      @files[earlier].name() == @files[other].name() and @contents[earlier] == @contents[other]
    })
  })
}

fn Model.line(self, id: Int, before: Line?, ending: Outcome) -> Line? {
  kin = @kin(id)
  blank = kin.count(other => @zeros(other) > 0)
  is_padded = blank >= 3 and 2 * blank > kin.count(other => @contents[other].size >= 4096)
  (longer, fuller) = (@copies(id, :longer), @copies(id, :fuller))
  zeros = if is_padded and fuller.is_empty() { 0 } else { @zeros(id) }

  if before is some(line) {
    verdict: Verdict = if fuller.is_empty() { line.verdict } else { :likely }
    return Line { cause: line.cause, verdict, zeros, copies: line.copies + fuller }
  }

  if @contents[id].size < 4096 or ending is :has_ending { return none }
  signs = Int(ending is :lacks_ending(_)) + Int(not longer.is_empty())
  if zeros > 0 {
    verdict: Verdict = if signs > 0 or not fuller.is_empty() { :likely } else { :suspect }
    return Line { cause: :blank_end, verdict, zeros, copies: longer + fuller }
  }

  is_one_size = kin.size >= 2 and kin.all(other => @contents[other].size == @contents[id].size)
  if is_one_size or signs == 0 { return none }
  Line {
    cause: :unknown,
    verdict: if signs == 2 { :likely } else { :suspect },
    zeros,
    copies: longer,
  }
}

test "--deep lists what a plain reading of its rules would" (workshop: Workshop) {
  io.make_folders("jobs")
  for number, made in workshop { Fs.files[made.path(number)] = made.contents() }
  for n in 1..=9 {
    Fs.files["jobs/whole{n}.scan"] = concat([[1, 2], List.filled(500 + n, u8(n)), "END"])
  }

  plain = walk.take_inventory(["jobs"])
  before = Map.of(survey.run(plain).findings, finding => (finding.file, line_of(finding)))
  contents = plain.files.map(file => io.read(system.any_path(plain.name_of(file))))
  model = Model { files: plain.files, contents }
  all_suspects = suspects.find(plain.files)
  var healthy = Neighbors.new(plain.files, all_suspects)
  healthy.study(plain.files, all_suspects, around: model.ids())

  inventory = walk.take_inventory(["jobs"], is_deep: true)
  found = survey.run(inventory)
  expect found.problems.is_empty() and found.unjudged_count() == 0
  for id, file in plain.files {
    expected = model.line(id, before.get(id), healthy.check(file))
    expect found.findings.filter(finding => finding.file == id).map(finding => line_of(finding))
      == if expected is some(line) { [line] } else { List<Line>() }
  }
}

test "a file that the search for fuller copies needs is named if it has changed or can't be read" {
  for (name, arrived) in [("a", 4500), ("b", 6300), ("c", 10_500)] {
    Fs.files["jobs/{name}.e57"] = List.filled_by(10_500, at => u8(Int(at < arrived)))
  }

  inventory = walk.take_inventory(["jobs"], is_deep: true)
  (lost, pairs) = each(("a", [(1, 2)]), ("b", [(0, 2)]), ("c", [(0, 1)]))
  reason: system.FsError = each(:denied, :missing, :changed)
  match reason {
    :denied => file_details.chmod("jobs/{lost}.e57", 0)
    :missing => io.remove("jobs/{lost}.e57")
    else => Fs.files["jobs/{lost}.e57"] = List.filled(10_501, u8(2))
  }

  found = survey.run(inventory)
  expect found.problems.keys() == [io.Error { path: "jobs/{lost}.e57", reason }]
  expect found.findings.flat_map(finding => finding.copies.map(offer => (finding.file, offer.file)))
    == pairs
}

fn report_on(inventory: Inventory) -> List<Text> {
  report.describe(inventory, survey.run(inventory), Zone.new_utc()).lines().map(line => copy line)
}

// No file here is empty, so there's no full disk for the other kinds to bear on.
test "--only reports what it would if the other kinds weren't there" (workshop: Workshop) {
  io.make_folders("jobs")
  for number, made in workshop { Fs.files[made.path(number)] = made.contents() }
  is_deep = each(false, true)
  list = each("tar", "scan,cal")
  only = selection.parse([list]) else panic("a wrong list")
  narrowed = report_on(walk.take_inventory(["jobs"], is_deep, only))

  others = Fs.files.keys().filter(path => not list.split(',').any(kind => path.ends_with(kind)))
  for path in others { io.remove(system.any_path(path)) }
  expect narrowed.filter(line => not line.starts_with("No files") and not line.starts_with("Left"))
    == report_on(walk.take_inventory(["jobs"], is_deep))
  expect narrowed.has("Left out by --only: {others.size.with_noun("file", "files")}.")
    == not others.is_empty()
}

// Each image is the same but for one byte, if that. Most of these places are in no sample.
data Image { place: Choice, is_full: Bool }
type Images = List<Image> where it.size <= 8
type Shape = at_block | in_pile | at_limit | begins_another | blank_tail | padded_among_others

fn Image.contents(self, shape: Shape) -> List<u8> {
  size = match shape {
    :at_block => 20_480
    :at_limit => 999_999
    else => 20_001
  }

  var contents = List.filled(size, u8(1))
  if shape is :blank_tail | :padded_among_others and not @is_full {
    contents = contents[..15_001] + List.filled(5000, u8(0))
  }

  if @place > 0 { contents[[4095, 4096, 4097, 12_000, 15_000][@place - 1]] = 2 }
  contents
}

// Surveys the images beside whatever it takes to bring them under suspicion, and numbers those that
// are listed.
fn listed_images(
  images: [Image],
  shape: Shape,
  is_deep: Bool,
  name: fn(Image) -> Text,
) -> List<Int> {
  io.remove_tree("jobs")
  Fs.files["jobs/notes"] = [1]
  for n, image in images {
    Fs.files["jobs/{n}/{name(image)}"] = image.contents(shape)
    if shape is :begins_another | :at_block {
      Fs.files["jobs/{n}/whole.bak"] = image.contents(shape) + List.filled(2 * n + 1, u8(3))
    }
  }

  if shape is :in_pile {
    for n, size in [20_001, 20_001, 20_001, 501] {
      Fs.files["jobs/{n}.pdf"] = List.filled(size, u8(n))
    }
  } else if shape is :padded_among_others {
    Fs.files["jobs/small.img"] = [1]
  }

  inventory = walk.take_inventory(["jobs"], is_deep)
  found = survey.run(inventory)
  expect found.problems.is_empty()
  found.findings
    .filter(finding => inventory.files[finding.file].kind == "img")
    .filter_map(finding => inventory.files[finding.file].path.cut('/').0.to_int())
}

test "giving different files one name changes nothing about which are listed" (images: Images) {
  (shape, is_deep) = (each(Shape.all), each(false, true))

  // Here two images have the same name exactly when they have the same bytes.
  named_apart =
    listed_images(images, shape, is_deep, image => { "{xxh.xxh64(image.contents(shape))}.img" })

  expect listed_images(images, shape, is_deep, _ => "cutter.img") == named_apart
}
