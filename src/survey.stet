// Runs the survey: suspicions from sizes and times, and then evidence from the files' contents.
import io
import ./catalog { File, FileId }
import ./copies
import ./findings { Finding }
import ./kinds
import ./neighbors { Neighbors }
import ./suspects
import ./walk { Inventory }

pub data Survey {
  findings: List<Finding> = [],
  being_written: List<FileId> = [],  // these would have been listed too
  cleared: Int,                      // how many would have been listed but for their endings
  doubtful_copies: Set<FileId>,      // longer copies that may have been cut too
  problems: List<io.Error>,          // all that couldn't be read, during the walk or since
}

pub fn run(inventory: Inventory) -> Survey {
  // A kind of file that's always the same size is never listed.
  claim every finding in result.findings { kinds.size_varies(inventory.files, finding.file) }

  // Whatever couldn't be read is named, whether during the walk or since.
  claim every problem in inventory.problems { result.problems.has(problem) }
  claim copies.names_every_failure(result.problems)
  claim every io.Folder.is_open_for_writing failed e { result.problems.has(e) }

  // A new way to read has to be added to those claims too.
  claim never uses files except [
    io.Folder.open_to_read,
    io.Folder.open,
    io.Folder.is_open_for_writing,
    io.File.size,
    io.File.stat,
    io.File.read_exact,
  ]

  files = inventory.files
  all_suspects = suspects.find(files)
  healthy = Neighbors.new(files, all_suspects)

  // A whole file may begin a longer one, as a PDF begins its signed version, so its ending wins.
  whole = all_suspects.filter(suspect => healthy.check(files[suspect.file]) is :has_ending)
  in_doubt = all_suspects.filter(suspect => healthy.check(files[suspect.file]) is not :has_ending)
  search = copies.search(inventory, in_doubt.map(suspect => suspect.file))
  judged = in_doubt.filter_map(suspect => {
    offers = search.offers.get(suspect.file) else []
    findings.judge(suspect, healthy.check(files[suspect.file]), offers)
  })

  var survey = Survey {
    cleared: whole.count(suspect => suspect.suspicion.strength is :strong),
    doubtful_copies: find_doubtful_copies(files, judged, healthy),
    problems: inventory.problems,
  }

  for problem in search.problems { survey.problems.push_unique(problem) }

  for finding in judged {
    // A download that's still running looks just like one that was interrupted.
    is_open = inventory.is_being_written(files[finding.file]) catch e {
      survey.problems.push_unique(e)
      false
    }

    if is_open { survey.being_written.push(finding.file) } else { survey.findings.push(finding) }
  }

  survey
}

fn find_doubtful_copies(files: [File], judged: [Finding], healthy: Neighbors) -> Set<FileId> {
  listed = Set.of(judged.map(finding => finding.file))
  offered = judged.flat_map(finding => finding.copies.map(offer => offer.file))
  Set.of(offered.filter(id => listed.has(id) or healthy.check(files[id]) is :lacks_ending(_)))
}
