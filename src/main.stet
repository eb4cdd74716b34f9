// ceiling FOLDER...
import cli
import io
import system
import zone
import ./report
import ./results { Results }
import ./selection
import ./survey
import ./walk

// The survey never changes a file.
claim never uses files except [files.read]

type Folders = List<cli.File> where it.size > 0

// Finds files that were cut short by an upload limit, an interrupted transfer or a full disk.
data Options {
  folders: Folders,  // the folders to survey, including any that may hold whole copies
  deep: Bool,        // also judge every file of 4 KiB or more by its contents
  only: List<Text>,  // survey just these kinds, such as dwg,e57
}

Options is cli.Cli { folders as "FOLDER", only as "--only KINDS" }

const found_some: u8 = 1
const incomplete: u8 = 2

fn main() -> u8 {
  // Apart from --help, it exits with 2 unless neither the walk nor the survey had a problem.
  claim result == 2
    or (any cli.report returned code { code == result })
    or ((any conclude returned code { code == result })
      and (any walk.take_inventory returned walked { walked.problems.is_empty() })
      and (any survey.run returned outcome { outcome.problems.is_empty() }))

  // A survey that left a file unjudged doesn't pass for complete either.
  claim every survey.run returned outcome { result == 2 or outcome.is_complete() }

  // What it prints is what the survey found.
  claim after survey.run returned outcome {
    any conclude(_, concluded) returned _ { concluded == outcome }
  }

  // The walk is given the kinds on the command line.
  claim before walk.take_inventory(_, _, selected) {
    any cli.read<Options>(_, _, _, _, _) returned given {
      any selection.parse(lists) returned parsed { lists == given.only and parsed == selected }
    }
  }

  options = cli.read<Options>("ceiling") catch e { return cli.report(e) }
  only = selection.parse(options.only)
    else return cli.report(cli.invalid("ceiling", "--only takes extensions, such as dwg,e57"))

  // The report names the zone of each time, so UTC will do on a machine that doesn't know its own.
  local = zone.local(system.time_zone()) catch _ { zone.Zone.new_utc() }
  roots = options.folders.map(folder => folder.path())
  inventory = walk.take_inventory(roots, is_deep: options.deep, only) catch e {
    return io.report(incomplete, "ceiling: {e}")
  }

  conclude(inventory, survey.run(inventory), local)
}

// Prints the problems and the report, and returns the exit code.
fn conclude(inventory: walk.Inventory, found: Results, local: zone.Zone) -> u8 {
  claim every problem in found.problems { io.print_error(report.describe_problem(problem)) called }
  claim result
    == if found.problems.is_empty()
        and found.being_written.is_empty()
        and found.changed.is_empty()
        and io.write_stdout returned _ {
          Int(not found.findings.is_empty())
        } else {
          2
        }

  for problem in found.problems { io.print_error(report.describe_problem(problem)) }
  io.write_stdout(report.describe(inventory, found, local)) catch e {
    return io.report(incomplete, "ceiling: the report was lost: {e}")
  }

  if not found.problems.is_empty() or found.unjudged_count() > 0 { return incomplete }
  if found.findings.is_empty() { 0 } else { found_some }
}
