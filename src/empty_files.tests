import system { FakeDisk }
import ./survey
import ./walk

with Fs, Disk, FileInfo, FileControl = FakeDisk.new()

type Contents = empty | text | binary
type Choice = Int where 0 <= it <= 2
data Saved { name: Choice, contents: Contents }
type Saves = List<Saved> where it.size <= 12
type Count = Int where 0 <= it <= 9

fn Saved.file_name(self) -> Str { ["a.dwg", "b.dwg", "a.txt"][@name] }

// The files are all from one tick, and those with data have neither an ending nor a round size.
test "an empty file is a suspect exactly when its kind is mostly binary, unless it's meant" (
  saves: Saves,
  drawings: Count,
) {
  all = saves + [Saved { name: 0, contents: :binary }].repeat(drawings)
  Fs.files["jobs/notes"] = [1]
  for n, saved in all {
    Fs.files["jobs/{n}/{saved.file_name()}"] = match saved.contents {
      :empty => []
      :text => List.filled(101 + n, u8(100 + n))
      :binary => concat([[0], List.filled(101 + n, u8(100 + n))])
    }
  }

  inventory = walk.take_inventory(["jobs"])
  listed = survey.run(inventory).findings
  expect listed.all(finding => {
    finding.cause is :never_started and finding.verdict is :suspect and finding.ending is :unclear
  })

  for n, saved in all {
    with_data = all.filter(other => {
      other.file_name().ends_with(saved.file_name()[1..]) and other.contents is not :empty
    })

    expect listed.any(finding => inventory.files[finding.file].path == "{n}/{saved.file_name()}")
      == (saved.contents is :empty
        and with_data.size >= 3
        and with_data.count(other => other.contents is :binary) * 4 >= with_data.size * 3
        and all.count(other => other == saved) < 3)
  }
}
