// The first stage of every survey: suspicions from sizes and times, and then evidence from the
// suspects' contents.
import ./catalog { File, FileId }
import ./copies
import ./endings { Outcome }
import ./failures { names_every_failure }
import ./findings { Finding }
import ./full_disks
import ./kinds
import ./neighbors { Neighbors }
import ./pair_search
import ./results { Judged, Results }
import ./suspects { Suspect }
import ./walk { Inventory }

// What a file's healthy neighbors say of its ending.
spec fn ending_of(inventory: Inventory, id: FileId) -> Outcome? {
  files = inventory.files
  file = try files.get(id)
  Neighbors.new(files, suspects.find(files, inventory.left_out)).check(file)
}

pub fn run(inventory: Inventory) -> Results {
  // A kind of file that's always the same size is never listed.
  claim every finding in result.findings {
    not kinds.has_fixed_size(inventory.files, inventory.files[finding.file])
  }

  // Size alone makes a file only a suspect, and an empty file needs a full disk as well.
  claim every finding in result.findings {
    if finding.verdict is :likely {
      if inventory.files[finding.file].size == 0 {
        finding.cause is :disk_full(_) and finding.ending is :is_empty(_)
      } else {
        finding.ending is :lacks_ending(_) or not finding.copies.is_empty()
      }
    }
  }

  // That ending is what the neighbors say of the finding's own file.
  claim every finding in result.findings { finding.ending == ending_of(inventory, finding.file) }

  // A suspect that lacks its ending is never passed over in silence.
  claim every suspect in suspects.find(inventory.files, inventory.left_out) {
    if ending_of(inventory, suspect.file) is some(:lacks_ending(_)) {
      result.being_written.has(suspect.file)
        or result.changed.has(suspect.file)
        or result.findings.any(
          finding => finding.file == suspect.file and finding.verdict is :likely
        )
    }
  }

  // Each copy begins with all the bytes of the file that it's offered for.
  claim every finding in result.findings {
    every offer in finding.copies { offer.is_copy_of(inventory, finding.file, :longer) }
  }

  // A file is only listed under a cause that fits its size.
  claim every finding in result.findings {
    finding.cause.explains(inventory.files[finding.file].size)
  }

  // A full disk is blamed only for a period in which every new file on that disk came out empty,
  // whether or not its kind was surveyed.
  claim every finding in result.findings {
    if finding.cause is :disk_full(period) {
      full_disks.can_blame(inventory.files + inventory.left_out, finding.file, period)
    }
  }

  // No file is listed for what it used to be, unless the survey is incomplete.
  claim every finding in result.findings {
    if result.problems.is_empty() { results.is_still_as_found(inventory.files[finding.file]) }
  }

  // A file is only set aside if it was seen to be open for writing, or to have changed.
  claim every id in result.being_written { results.is_seen_open(inventory.files, id) }
  claim every id in result.changed { results.is_seen_changed(inventory.files, id) }

  // Whatever couldn't be read is named, whether during the walk or since.
  claim every problem in inventory.problems { result.problems.has(problem) }
  claim result.names_every_failure()

  files = inventory.files
  all_suspects = suspects.find(files, inventory.left_out)
  healthy = Neighbors.new(files, all_suspects)
  whole = all_suspects.filter(suspect => healthy.check(files[suspect.file]) is :has_ending)
  cleared = whole.count(suspect => suspect.suspicion.strength is :strong)
  judged = judge_suspects(inventory, all_suspects, healthy)

  // These steps carry what's known of each suspect through to its finding.
  prove every suspect in all_suspects {
    ending_of(inventory, suspect.file) == healthy.check(files[suspect.file])
  }

  prove every suspect in all_suspects {
    if ending_of(inventory, suspect.file) is some(:lacks_ending(_)) {
      judged.findings.any(finding => finding.file == suspect.file and finding.verdict is :likely)
    }
  }

  prove every finding in judged.findings { finding.cause.explains(files[finding.file].size) }
  prove every finding in judged.findings {
    if finding.cause is :disk_full(period) {
      full_disks.can_blame(files + inventory.left_out, finding.file, period)
    }
  }

  var found = Results { suspects: all_suspects, cleared, problems: inventory.problems }
  found.add(inventory, judged, healthy)
  prove every finding in found.findings { judged.findings.has(finding) }
  found
}

// Tests each suspect against its neighbors' ending, and looks for its longer copies.
fn judge_suspects(inventory: Inventory, all_suspects: [Suspect], healthy: Neighbors) -> Judged {
  proved require every suspect in all_suspects {
    0 <= suspect.file < inventory.files.size
      and not 0 < inventory.files[suspect.file].size < 4096
      and healthy.can_check(inventory.files[suspect.file])
  }

  claim names_every_failure(result.problems)
  claim every finding in result.findings {
    all_suspects.any(
      suspect => suspect.file == finding.file and suspect.suspicion.cause == finding.cause
    ) and finding.ending == healthy.check(inventory.files[finding.file])
  }

  claim every finding in result.findings {
    every offer in finding.copies { offer.is_copy_of(inventory, finding.file, :longer) }
  }

  claim every suspect in all_suspects {
    if healthy.check(inventory.files[suspect.file]) is :lacks_ending(_) {
      result.findings.any(finding => finding.file == suspect.file and finding.verdict is :likely)
    }
  }

  // A whole file may begin a longer one, as a PDF begins its signed version, so its ending wins.
  files = inventory.files
  in_doubt = all_suspects.filter(suspect => healthy.check(files[suspect.file]) is not :has_ending)
  prove every suspect in in_doubt { all_suspects.has(suspect) }
  prove every suspect in all_suspects {
    if healthy.check(files[suspect.file]) is :lacks_ending(_) { in_doubt.has(suspect) }
  }

  search = pair_search.find_copies(inventory, in_doubt.map(suspect => suspect.file))
  Judged { findings: judge_each(files, in_doubt, healthy, search), problems: search.problems }
}

fn judge_each(
  files: [File],
  in_doubt: [Suspect],
  healthy: Neighbors,
  search: copies.Search,
) -> List<Finding> {
  proved require every suspect in in_doubt {
    0 <= suspect.file < files.size and healthy.can_check(files[suspect.file])
  }

  claim every finding in result {
    in_doubt.any(
      suspect => suspect.file == finding.file and suspect.suspicion.cause == finding.cause
    )
      and finding.ending == healthy.check(files[finding.file])
      and (finding.copies.is_empty() or search.offers.get(finding.file) == finding.copies)
  }

  claim every suspect in in_doubt {
    if healthy.check(files[suspect.file]) is :lacks_ending(_) {
      result.any(finding => finding.file == suspect.file and finding.verdict is :likely)
    }
  }

  in_doubt.filter_map(suspect => {
    offers = search.offers_for(suspect.file)
    findings.judge(suspect, healthy.check(files[suspect.file]), offers)
  })
}
