// Words the survey's results for a person.
import printf
import zone { Zone }
import ./suspects { Suspect }
import ./suspicion { Cause }
import ./walk { Inventory }

const time_pattern = "%Y-%m-%d %H:%M %Z"

pub fn describe(inventory: Inventory, listed: [Suspect], local: Zone) -> Text {
  var text = ""
  for cause, section in listed.group_by(suspect => suspect.suspicion.cause) {
    text.add("{heading(cause, local)}\n")
    for suspect in section {
      file = inventory.files[suspect.file]
      text.add("  suspect  {shown(inventory.name_of(file))}  ({bytes(file.size)})\n")
    }

    text.add("\n")
  }

  for name in inventory.other_disks {
    text.add("Not entered, since it's another disk: {shown(name)}\n")
  }

  kinds = Set.of(inventory.files.map(file => file.kind))
  text.add("Surveyed {counted(inventory.files.size, "file")} of {counted(kinds.size, "kind")}.\n")
  if not inventory.problems.is_empty() {
    text.add(
      "The survey is incomplete: {inventory.problems.size.with_commas()} couldn't be read.\n"
    )
  }

  text
}

fn heading(cause: Cause, local: Zone) -> Text {
  match cause {
    :upload_limit(limit) => "Upload limit: cut at {round_size(limit)}"
    :interrupted(block) => "Interrupted transfer: cut at a multiple of {round_size(block)}"
    :never_started => "Interrupted transfer: nothing arrived"
    :disk_full(period) => {
      from = local.format(time_pattern, period.from.moment())
      to = local.format(time_pattern, period.to.moment())
      "Full disk: every new file came out empty from {from} to {to}"
    }
  }
}

fn bytes(size: Size) -> Text { counted(size, "byte") }

// Uses the largest unit that gives the size exactly.
fn round_size(size: Size) -> Text {
  units = [
    (1 << 30, "GiB"),
    (1_000_000_000, "GB"),
    (1 << 20, "MiB"),
    (1_000_000, "MB"),
    (1024, "KiB"),
  ]
  (unit, name) = units.first_where(((each, _)) => size % each == 0) else return bytes(size)
  "{(size / unit).with_commas()} {name}"
}

expect round_size(25 << 20) == "25 MiB" and round_size(10_000_000) == "10 MB"
expect round_size(70_007) == "70,007 bytes"

fn counted(count: Int, noun: Str) -> Text {
  "{count.with_commas()} {noun}{if count == 1 { "" } else { "s" }}"
}

// Other people chose the names, so one mustn't be able to forge a line or command the terminal.
fn shown(name: Str) -> Text { printf.replace_control_chars(name) }
