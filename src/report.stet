// Words the survey's results for a person.
import io
import printf
import zone { Zone }
import ./findings { Finding }
import ./results { Results }
import ./suspicion { Cause }
import ./walk { Inventory }

const time_pattern = "%Y-%m-%d %H:%M %Z"
const indent = "           "

pub fn describe(inventory: Inventory, found: Results, local: Zone) -> Text {
  in_order = found.findings.sorted_by(finding => {
    (position(finding.cause), Int(finding.verdict), finding.file)
  })

  var text = ""
  for cause, section in in_order.group_by(finding => finding.cause) {
    text.add("{heading(cause, local)}\n")
    for finding in section { text.add(entry(finding, inventory, found)) }
    text.add("\n")
  }

  text + summary(inventory, found)
}

// An Error's own text cuts a long path short, which would leave out the file's name.
pub fn describe_problem(problem: io.Error) -> Text {
  "ceiling: \"{shown(problem.path)}\": {problem.reason}"
}

fn position(cause: Cause) -> (Int, Int) {
  match cause {
    :upload_limit(limit) => (0, limit)
    :interrupted(block) => (1, block)
    :never_started => (2, 0)
    :disk_full(period) => (3, period.from.seconds)
    :blank_end => (4, 0)
    :unknown => (5, 0)
  }
}

fn entry(finding: Finding, inventory: Inventory, found: Results) -> Text {
  file = inventory.files[finding.file]
  name = shown(inventory.name_of(file))
  var text = "  {finding.verdict.name.pad_end(7)}  {name}  ({bytes(file.size)})\n"
  if finding.blank_tail > 0 {
    text.add("{indent}ends in {counted(finding.blank_tail, "zero byte")}\n")
  }

  if finding.ending is :lacks_ending(neighbors) | :is_empty(neighbors) {
    text.add("{indent}lacks the usual ending, learned from {counted(neighbors, "neighbor")}\n")
  }

  for offer in finding.copies {
    verified = offer.verified
    warning = if found.warnings.has(finding, offer) { ", but may be cut too" } else { "" }
    text.add(
      "{indent}{verified.gain.name} copy: {shown(verified.name)}  ({bytes(verified.size)}{warning})\n"
    )
  }

  text
}

fn summary(inventory: Inventory, found: Results) -> Text {
  var text = ""
  for name in inventory.other_disks {
    text.add("Not entered, since it's another disk: {shown(name)}\n")
  }

  for id in found.being_written {
    text.add(
      "Not judged, since it's still being written: {shown(inventory.name_of(inventory.files[id]))}\n"
    )
  }

  for id in found.changed {
    name = shown(inventory.name_of(inventory.files[id]))
    text.add("Not judged, since it changed during the survey: {name}\n")
  }

  kinds = Set.of(inventory.files.map(file => file.kind))
  for kind in inventory.only.named {
    if not kinds.has(kind) { text.add("No files of this kind: {shown(kind)}\n") }
  }

  text.add("Surveyed {counted(inventory.files.size, "file")} of {counted(kinds.size, "kind")}.\n")
  if not inventory.left_out.is_empty() {
    text.add("Left out by --only: {counted(inventory.left_out.size, "file")}.\n")
  }

  likely = found.findings.count(finding => finding.verdict is :likely)
  if found.findings.is_empty() {
    text.add("None looks truncated.\n")
  } else {
    label = if inventory.is_deep { "Suspect" } else { "Suspect by size alone" }
    others = (found.findings.size - likely).with_commas()
    text.add("Likely truncated: {likely.with_commas()}. {label}: {others}.\n")
  }

  if found.cleared > 0 {
    text.add(
      "Cleared: {found.cleared.with_commas()} with a suspicious size but the usual ending.\n"
    )
  }

  if not found.problems.is_empty() {
    text.add("The survey is incomplete: {found.problems.size.with_commas()} couldn't be read.\n")
  }

  unjudged = found.unjudged_count()
  if unjudged > 0 {
    text.add("The survey is incomplete: {unjudged.with_commas()} couldn't be judged.\n")
  }

  text
}

fn heading(cause: Cause, local: Zone) -> Text {
  match cause {
    :upload_limit(limit) => "Upload limit: cut at {round_size(limit)}"
    :interrupted(block) => "Interrupted transfer: cut at a multiple of {round_size(block)}"
    :never_started => "Interrupted transfer: nothing arrived"
    :disk_full(period) => {
      from = local.format(time_pattern, period.from.moment())
      to = local.format(time_pattern, period.to.moment())
      "Full disk: every new file came out empty from {from} to {to}"
    }
    :blank_end => "Interrupted transfer: the end is blank"
    :unknown => "Cause unknown: no pattern in the size"
  }
}

fn bytes(size: Size) -> Text { counted(size, "byte") }

// Uses the largest unit that gives the size exactly.
fn round_size(size: Size) -> Text {
  units = [
    (1 << 30, "GiB"),
    (1_000_000_000, "GB"),
    (1 << 20, "MiB"),
    (1_000_000, "MB"),
    (1024, "KiB"),
  ]
  (unit, name) = units.first_where(((each, _)) => size % each == 0) else return bytes(size)
  "{(size / unit).with_commas()} {name}"
}

expect round_size(25 << 20) == "25 MiB" and round_size(10_000_000) == "10 MB"
expect round_size(70_007) == "70,007 bytes"

fn counted(count: Int, noun: Str) -> Text {
  "{count.with_commas()} {noun}{if count == 1 { "" } else { "s" }}"
}

// Other people chose the names, so one mustn't be able to forge a line or command the terminal.
fn shown(name: Str) -> Text { printf.replace_control_chars(name) }
