// Runs the survey: suspicions from sizes and times, and then evidence from the files' contents.
import ./catalog { FileId }
import ./copies
import ./findings { Finding }
import ./neighbors { Neighbors }
import ./suspects
import ./walk { Inventory }

pub data Survey {
  inventory: Inventory,
  findings: List<Finding> = [],
  cleared: Int = 0,  // how many files would have been listed but for their endings
  being_written: List<FileId> = [],  // these would have been listed too
  doubtful_copies: Set<FileId> = Set(),  // longer copies that may have been cut too
}

pub fn run(take inventory: Inventory) -> Survey {
  var survey = Survey { inventory }
  all_suspects = suspects.find(survey.inventory.files)
  healthy = Neighbors.new(survey.inventory.files, all_suspects)

  var tested =
    all_suspects.map(suspect => (suspect, healthy.check(survey.inventory.files[suspect.file])))
  survey.cleared = tested.count(((suspect, ending)) => {
    ending is :has_ending and suspect.suspicion.strength is :strong
  })

  // A whole file may begin a longer one, as a PDF begins its signed version.
  tested.retain(((_, ending)) => ending is not :has_ending)
  search = copies.search(survey.inventory, tested.map(((suspect, _)) => suspect.file))
  for problem in search.problems { survey.inventory.problems.push_unique(problem) }

  survey.findings = tested.filter_map(((suspect, ending)) => {
    findings.judge(suspect, ending, search.offers.get(suspect.file) else [])
  })

  listed = Set.of(survey.findings.map(finding => finding.file))
  for offer in search.offers.values().flatten() {
    if listed.has(offer.file)
        or healthy.check(survey.inventory.files[offer.file]) is :lacks_ending(_) {
      survey.doubtful_copies.add(offer.file)
    }
  }

  survey.set_aside_open_files()
  survey
}

// A download that's still running looks just like one that was interrupted.
fn Survey.set_aside_open_files(edit self) {
  for finding in replace(edit @findings, []) {
    is_open = @inventory.is_being_written(@inventory.files[finding.file]) catch e {
      @inventory.problems.push_unique(e)
      false
    }

    if is_open { @being_written.push(finding.file) } else { @findings.push(finding) }
  }
}
