// The second stage of a survey, with --deep. It judges files by their contents, whatever their
// sizes suggest.
import ./catalog { File, FileId }
import ./copies { Search }
import ./failures { names_every_failure }
import ./findings { Finding }
import ./kinds
import ./neighbors { Neighbors }
import ./padding
import ./results { Judged, Results }
import ./suspects { Suspect }
import ./thresholds { least_to_match, smallest_block }
import ./walk { Inventory }
import ./wide_search

spec fn may_add(files: [File], finding: Finding) -> Bool {
  files.get(finding.file) is some(file)
    and file.size >= 4096
    and finding.is_judged_by_contents()
    and if finding.blank_tail > 0 {
      finding.blank_tail == file.blank_tail
    } else {
      not kinds.has_fixed_size(files, file)
    }
}

spec fn adds_only_copies(inventory: Inventory, by_size: [Finding], finding: Finding) -> Bool {
  every offer in finding.copies {
    offer.is_copy_of(inventory, finding.file, offer.verified.gain)
      or by_size.any(earlier => earlier.file == finding.file and earlier.copies.has(offer))
  }
}

// Starts from the finished survey by size, so that nothing here can change what that one finds.
pub fn extend(inventory: Inventory, by_size: Results) -> Results {
  // No file is dropped from the report, moved to another cause or lowered from likely to suspect.
  claim every earlier in by_size.findings { result.findings.any(finding => finding.keeps(earlier)) }

  // Any other file is listed for its contents. If its kind is always one size, that's for its tail.
  claim every finding in result.findings {
    by_size.findings.any(earlier => finding.keeps(earlier)) or may_add(inventory.files, finding)
  }

  // Each copy that it adds was compared with the file that it's offered for.
  claim every finding in result.findings { adds_only_copies(inventory, by_size.findings, finding) }

  // It adds no file for what it used to be, unless the survey is incomplete.
  claim every finding in result.findings {
    if result.problems.is_empty() {
      by_size.findings.any(earlier => finding.keeps(earlier))
        or results.is_still_as_found(inventory.files[finding.file])
    }
  }

  // A file is only set aside if it was seen to be open for writing, or to have changed.
  claim every id in result.being_written {
    by_size.being_written.has(id) or results.is_seen_open(inventory.files, id)
  }

  claim every id in result.changed {
    by_size.changed.has(id) or results.is_seen_changed(inventory.files, id)
  }

  // Whatever couldn't be read is named, and no file that wasn't judged is forgotten.
  claim every problem in by_size.problems { result.problems.has(problem) }
  claim result.names_every_failure()
  claim result.being_written.size >= by_size.being_written.size
    and result.changed.size >= by_size.changed.size

  files = inventory.files
  unlisted = find_unlisted(files, by_size)
  tails = find_tails(inventory, by_size.findings.map(finding => finding.file) + unlisted)
  kept = add_tails(by_size.findings, tails)

  var healthy = Neighbors.new(files, by_size.suspects)
  healthy.study(files, by_size.suspects, around: kept.map(finding => finding.file) + unlisted)
  judged = judge_unlisted(inventory, unlisted, by_size.suspects, healthy, tails)

  // These steps carry what's known of each finding through to the results.
  prove every finding in judged.findings { adds_only_copies(inventory, by_size.findings, finding) }
  prove every finding in kept { adds_only_copies(inventory, by_size.findings, finding) }

  spec earlier_findings = kept
  var extended = Results {
    ..by_size,
    findings: kept,
    problems: by_size.problems.union(tails.fuller.problems),
  }

  extended.add(inventory, judged, healthy)
  prove every finding in extended.findings {
    earlier_findings.has(finding) or judged.findings.has(finding)
  }

  prove every finding in extended.findings {
    adds_only_copies(inventory, by_size.findings, finding)
  }

  extended
}

// Returns the files that are large enough to judge, and that the survey by size didn't mention.
fn find_unlisted(files: [File], by_size: Results) -> List<FileId> {
  claim every id in result { 0 <= id < files.size and files[id].size >= 4096 }

  listed = by_size.mentioned()
  List
    .filled_by(files.size, id => id)
    .filter(id => files[id].size >= smallest_block and not listed.has(id))
}

fn has_enough_to_match(file: File) -> Bool { file.data_size() >= least_to_match }

data Tails {
  lengths: List<Size>,  // by file, and 0 if it has no blank tail or that passes for padding
  fuller: Search,       // the copies that have data where those tails lie
}

spec fn Tails.are_measured(self, files: [File]) -> Bool {
  @lengths.size == files.size
    and every id, length in @lengths { length == 0 or length == files[id].blank_tail }
}

// Looks for the fuller copies of the files in `examined`, and decides which tails count.
fn find_tails(inventory: Inventory, examined: [FileId]) -> Tails {
  claim result.are_measured(inventory.files)
  claim result.fuller.offers_only_copies(inventory, :fuller)
  claim names_every_failure(result.fuller.problems)

  files = inventory.files
  blank = examined.filter(id => files[id].blank_tail > 0 and has_enough_to_match(files[id]))
  fuller = wide_search.find_copies(inventory, blank, :fuller)
  padded = padding.padded_kinds(files)
  lengths = List.filled_by(files.size, id => {
    is_padding = padded.has(files[id].kind) and not fuller.offers.has(id)
    if is_padding { 0 } else { files[id].blank_tail }
  })

  Tails { lengths, fuller }
}

// Tests each file against its neighbors' ending, and looks for its longer copies.
fn judge_unlisted(
  inventory: Inventory,
  unlisted: [FileId],
  all_suspects: [Suspect],
  healthy: Neighbors,
  tails: Tails,
) -> Judged {
  proved require every id in unlisted {
    0 <= id < inventory.files.size
      and inventory.files[id].size >= 4096
      and healthy.can_check(inventory.files[id])
  }

  proved require tails.are_measured(inventory.files)
  claim names_every_failure(result.problems)
  claim every finding in result.findings {
    unlisted.has(finding.file) and may_add(inventory.files, finding)
  }

  claim every finding in result.findings {
    every offer in finding.copies {
      offer.is_copy_of(inventory, finding.file, :longer)
        or tails.fuller.has_offer(finding.file, offer)
    }
  }

  // A whole file may begin a longer one, so the usual ending clears it here too. A tail isn't a
  // size, so it counts even in a kind that's always one size.
  files = inventory.files
  varieties = kinds.varieties(files)
  in_doubt = unlisted.filter(id => {
    healthy.check(files[id]) is not :has_ending
      and (tails.lengths[id] > 0 or varieties[files[id].kind] is not :one_size)
  })

  prove every id in in_doubt {
    unlisted.has(id) and (tails.lengths[id] > 0 or not kinds.has_fixed_size(files, files[id]))
  }

  // The survey by size has already looked for its own suspects' longer copies.
  searched = Set.of(all_suspects.map(suspect => suspect.file))
  sought = in_doubt.filter(id => has_enough_to_match(files[id]) and not searched.has(id))
  longer = wide_search.find_copies(inventory, sought, :longer)
  Judged {
    findings: judge_each(files, in_doubt, healthy, tails, longer),
    problems: longer.problems,
  }
}

fn judge_each(
  files: [File],
  in_doubt: [FileId],
  healthy: Neighbors,
  tails: Tails,
  longer: Search,
) -> List<Finding> {
  proved require every id in in_doubt { 0 <= id < files.size and healthy.can_check(files[id]) }
  claim every finding in result {
    in_doubt.has(finding.file)
      and finding.is_judged_by_contents()
      and finding.ending == healthy.check(files[finding.file])
      and finding.blank_tail == tails.lengths[finding.file]
  }

  claim every finding in result {
    every offer in finding.copies {
      longer.has_offer(finding.file, offer) or tails.fuller.has_offer(finding.file, offer)
    }
  }

  var judged = List<Finding>()
  for id in in_doubt {
    ending = healthy.check(files[id])
    offers = longer.offers_for(id) + tails.fuller.offers_for(id)
    if findings.judge_contents(id, ending, tails.lengths[id], offers) is some(finding) {
      judged.push(finding)
    }
  }

  judged
}

fn add_tails(by_size: [Finding], tails: Tails) -> List<Finding> {
  claim result.size == by_size.size and every at, kept in result { kept.keeps(by_size[at]) }
  claim every at, kept in result {
    every offer in kept.copies {
      by_size[at].copies.has(offer) or tails.fuller.has_offer(kept.file, offer)
    }
  }

  by_size.map(finding => {
    finding.with_tail(tails.lengths[finding.file], tails.fuller.offers_for(finding.file))
  })
}
