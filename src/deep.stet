// What --deep adds to a survey: it judges files by their contents, whatever their sizes suggest.
import ./blanks
import ./catalog { File, FileId }
import ./copies { Search }
import ./findings { Finding }
import ./kinds { smallest_block }
import ./neighbors { Neighbors }
import ./survey { Survey }
import ./suspects
import ./walk { Inventory }

// Starts from the finished survey by size, so that nothing here can change what that one finds.
pub fn extend(inventory: Inventory, by_size: Survey) -> Survey {
  // Whatever couldn't be read is named, and no file that wasn't judged is forgotten.
  claim every problem in by_size.problems { result.problems.has(problem) }
  claim result.being_written.size >= by_size.being_written.size
    and result.changed.size >= by_size.changed.size

  files = inventory.files
  all_suspects = suspects.find(files)
  varieties = kinds.varieties(files)

  listed = by_size.mentioned()
  unlisted = List
    .filled_by(files.size, id => id)
    .filter(id => files[id].size >= smallest_block and not listed.has(id))

  examined = by_size.findings.map(finding => finding.file) + unlisted
  blank = examined.filter(id => files[id].blank_tail > 0 and has_enough_to_match(files[id]))
  fuller = copies.search_widely(inventory, blank, :fuller)
  tails = tails_that_count(files, fuller)

  // A whole file may begin a longer one, so the usual ending clears it here too. A tail isn't a
  // size, so it counts even in a kind that's always one size.
  var healthy = Neighbors.new(files, all_suspects)
  healthy.study(files, all_suspects, around: examined)
  in_doubt = unlisted.filter(id => {
    healthy.check(files[id]) is not :has_ending
      and (tails[id] > 0 or varieties[files[id].kind] is not :one_size)
  })

  // The survey by size has already looked for its own suspects' longer copies.
  searched = Set.of(all_suspects.map(suspect => suspect.file))
  sought = in_doubt.filter(id => has_enough_to_match(files[id]) and not searched.has(id))
  longer = copies.search_widely(inventory, sought, :longer)

  judged = judge_each(files, in_doubt, healthy, tails, longer, fuller)
  kept = add_tails(by_size.findings, tails, fuller)
  var extended = Survey { ..by_size, findings: kept }
  extended.problems.add_all(longer.problems)
  extended.problems.add_all(fuller.problems)
  extended.add_findings(inventory, judged)
  extended.being_written.sort()
  extended.changed.sort()
  extended.doubtful_copies.add_all(extended.mentioned())
  extended.doubtful_if_added =
    survey.find_doubtful_copies(files, all_suspects, kept + judged, healthy)
  extended
}

fn judge_each(
  files: [File],
  in_doubt: [FileId],
  healthy: Neighbors,
  tails: [Size],
  longer: Search,
  fuller: Search,
) -> List<Finding> {
  proved require every id in in_doubt { 0 <= id < files.size and healthy.can_check(files[id]) }
  claim every finding in result { in_doubt.has(finding.file) }

  var judged = List<Finding>()
  for id in in_doubt {
    offers = longer.offers_for(id) + fuller.offers_for(id)
    if findings.judge_contents(id, healthy.check(files[id]), tails[id], offers) is some(finding) {
      judged.push(finding)
    }
  }

  judged
}

fn add_tails(by_size: [Finding], tails: [Size], fuller: Search) -> List<Finding> {
  claim result.size == by_size.size and every at, kept in result { kept.file == by_size[at].file }

  by_size.map(finding => finding.with_tail(tails[finding.file], fuller.offers_for(finding.file)))
}

fn has_enough_to_match(file: File) -> Bool { file.data_size() >= blanks.least_to_match }

// Returns the length of each file's blank tail, or 0 if it has none or that passes for padding.
fn tails_that_count(files: [File], fuller: Search) -> List<Size> {
  padded = kinds.padded(files)
  List.filled_by(files.size, id => {
    is_padding = padded.has(files[id].kind) and not fuller.offers.has(id)
    if is_padding { 0 } else { files[id].blank_tail }
  })
}
