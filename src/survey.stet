// Runs a survey of the files that the walk found: first by size, and then with --deep by contents.
import file_details
import io
import ./by_size
import ./deep
import ./results { Results }
import ./walk { Inventory }

pub fn run(inventory: Inventory) -> Results {
  // It returns the survey by size, or else what --deep made of that very survey.
  claim by_size.run returned _
  claim after by_size.run returned found {
    if inventory.is_deep {
      any deep.extend(_, earlier) returned extended { earlier == found and result == extended }
    } else {
      result == found
    }
  }

  // It's only complete if each of its stages was.
  claim every by_size.run returned found { found.is_complete() or not result.is_complete() }
  claim every deep.extend returned found { found.is_complete() or not result.is_complete() }

  // No file that was left out is opened, even to ask whether it's being written.
  claim before io.Folder.open(_, path) { inventory.surveys(path) }
  claim before io.Folder.is_open_for_writing(_, path) { inventory.surveys(path) }

  // A new way to read has to be added to those claims, and to `Results.names_every_failure`.
  claim never uses files except [
    io.Folder.open_to_read,
    io.Folder.open,
    io.Folder.is_open_for_writing,
    io.File.size,
    file_details.metadata_of,
    file_details.metadata_in,
    io.File.read_exact,
  ]

  found = by_size.run(inventory)
  if inventory.is_deep { deep.extend(inventory, found) } else { found }
}
