import ./suspicion { Cause }

// The steps between these minutes fall on both sides of an hour, and of 72 hours.
const minutes = [0, 1, 60, 61, 62, 4382, 4383, 8703, 8704]

type Step = Int where 0 <= it < 9
type Name = Int where 0 <= it < 3
type Contents = empty | always_empty | blocks | rough
data Write { step: Step, contents: Contents, is_on_stick: Bool, name: Name = 0 }
type Writes = List<Write> where it.size <= 24  // The plain version is slow.

fn Write.file(self) -> File {
  File {
    path: "{@name}",
    disk: Int(@is_on_stick),
    kind: if @contents is :always_empty { "lock" } else { "pdf" },
    size: match @contents {
      :empty | :always_empty => 0
      :blocks => 12_288
      :rough => 2048
    },
    modified: FileTime.from_seconds(minutes[@step] * 60),
  }
}

// Returns the period that the file is in, by trying each pair of files as its ends.
fn plain_period(on_disk: [File], file: File) -> Period? {
  var widest: Period? = none, most = 2
  for first in on_disk {
    for last in on_disk {
      (from, to) = (first.modified, last.modified)
      inside = on_disk.filter(other => from <= other.modified <= to)
      times = inside.map(other => other.modified.seconds).sorted()
      if from <= file.modified <= to
          and inside.size > most
          and Set.of(inside.map(other => (other.modified, copy other.path))).size >= 3
          and inside.all(other => other.size == 0)
          and List
            .filled_by(times.size - 1, at => times[at + 1] - times[at])
            .all(step => step <= 72 * 3600) {
        (widest, most) = (Period { from, to }, inside.size)
      }
    }
  }

  widest
}

fn plain_cause(files: [File], file: File) -> Cause? {
  if file.kind == "lock" { return none }
  on_disk = files.filter(other => other.disk == file.disk and other.kind != "lock")
  if plain_period(on_disk, file) is some(period) { return :disk_full(period) }

  next = try on_disk.filter(other => other.modified > file.modified).min_by(other => other.modified)
  if file.size % 4096 != 0 or next.modified.seconds - file.modified.seconds > 3600 { return none }
  Cause.disk_full(try plain_period(on_disk, next))
}

fn expect_plain_causes(writes: [Write]) {
  files = writes.map(write => write.file())
  found = find(files, List.filled_by(files.size, id => id).filter(id => files[id].kind != "lock"))
  for id, file in files { expect found.get(id)?.cause == plain_cause(files, file) }
}

test "the periods are those that trying every pair of ends would find" (writes: Writes) {
  expect_plain_causes(writes)
}

// Generated writes seldom make a period, so this tries every way to add two files to three.
test "any two more files join, end or precede a period as they would in the plain version" {
  extra = List.filled_by(9, step => Step(step)).flat_map(step => {
    Contents.all.flat_map(contents => {
      [(false, Name(0)), (false, Name(2)), (true, Name(2))].map(((is_on_stick, name)) => Write {
        step,
        contents,
        is_on_stick,
        name,
      })
    })
  })

  steps: [Step; 3] = each([3, 4, 5], [2, 2, 6], [5, 6, 7])
  names: [Name; 3] = each([0, 1, 0], [0, 0, 0])
  three = [0, 1, 2].map(at => Write {
    step: steps[at],
    contents: :empty,
    is_on_stick: false,
    name: names[at],
  })

  for one in extra {
    for other in extra { expect_plain_causes([one] + three + [other]) }
  }
}
