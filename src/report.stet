// Words the survey's results for a person.
import printf
import ./walk { Inventory }

pub fn describe(inventory: Inventory) -> Text {
  var text = ""
  for name in inventory.other_disks {
    text.add("Not entered, since it's another disk: {shown(name)}\n")
  }

  kinds = Set.of(inventory.files.map(file => file.kind))
  text.add("Surveyed {counted(inventory.files.size, "file")} of {counted(kinds.size, "kind")}.\n")
  if not inventory.problems.is_empty() {
    text.add(
      "The survey is incomplete: {inventory.problems.size.with_commas()} couldn't be read.\n"
    )
  }

  text
}

fn counted(count: Int, noun: Str) -> Text {
  "{count.with_commas()} {noun}{if count == 1 { "" } else { "s" }}"
}

// Other people chose the names, so one mustn't be able to forge a line or command the terminal.
fn shown(name: Str) -> Text { printf.replace_control_chars(name) }
