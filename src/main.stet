// ceiling FOLDER...
import cli
import io
import ./report
import ./walk

// The survey never changes a file.
claim never uses files except [files.read]

type Folders = List<cli.File> where it.size > 0

// Finds files that were cut short by an upload limit, an interrupted transfer or a full disk.
data Options {
  folders: Folders,  // the folders to survey, including any that may hold whole copies
}

Options is cli.Cli { folders as "FOLDER" }

const incomplete: u8 = 2

fn main() -> u8 {
  options = cli.read<Options>("ceiling") catch e { return cli.report(e) }
  roots = options.folders.map(folder => folder.path())
  inventory = walk.take_inventory(roots) catch e { return io.report(incomplete, "ceiling: {e}") }
  for problem in inventory.problems { Log.line("ceiling: {problem}") }
  io.write_stdout(report.describe(inventory)) catch e {
    return io.report(incomplete, "ceiling: the report was lost: {e}")
  }

  if inventory.problems.is_empty() { 0 } else { incomplete }
}
