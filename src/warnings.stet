// Decides which copies are offered with a warning that they may be cut too.
import ./catalog { File, FileId }
import ./copies { Offer }
import ./findings { Finding }
import ./neighbors { Neighbors }
import ./suspects { Suspect }

pub type Warnings {
  by_offer: Map<(FileId, FileId), Bool> = Map(),  // by the file that's listed, and then its copy
}

pub fn Warnings.new() -> Warnings { Warnings {} }

// The offer has to have been decided.
pub fn Warnings.has(self, finding: Finding, offer: Offer) -> Bool {
  @by_offer[(finding.file, offer.file)]
}

// Decides each of these findings' offers. A copy has a warning if it's in `listed`, or if any offer
// of it has been found to lack an ending.
//
// With --deep this runs a second time. A file that was listed without --deep is to keep its lines,
// so an offer that's already decided only changes if its copy is now listed.
pub fn Warnings.decide(
  edit self,
  files: [File],
  judged: [Finding],
  listed: Set<FileId>,
  all_suspects: [Suspect],
  take healthy: Neighbors,
) {
  proved require every finding in judged {
    0 <= finding.file < files.size and healthy.can_check(files[finding.file])
  }

  var doubtful = lacking_endings(files, judged, all_suspects, healthy)
  for (_, copy_id), has_warning in @by_offer {
    if has_warning { doubtful.add(copy_id) }
  }

  for finding in judged {
    for offer in finding.copies {
      edit has_warning =
        @by_offer.get_or_insert((finding.file, offer.file), doubtful.has(offer.file))
      if listed.has(offer.file) { has_warning = true }
    }
  }
}

// Returns the copies that lack their own neighbors' ending, or that of a file they're offered for.
fn lacking_endings(
  files: [File],
  judged: [Finding],
  all_suspects: [Suspect],
  take healthy: Neighbors,
) -> Set<FileId> {
  proved require every finding in judged {
    0 <= finding.file < files.size and healthy.can_check(files[finding.file])
  }

  offered = judged.flat_map(finding => finding.copies.map(offer => offer.file))
  healthy.study(files, all_suspects, around: offered)

  var lacking = Set<FileId>()
  for finding in judged {
    for offer in finding.copies {
      // A copy is in its suspect's format, whatever it's called and wherever it's kept.
      longer = files[offer.file]
      restored = File { ..files[finding.file], size: longer.size, sample: longer.sample }
      if healthy.check(longer) is :lacks_ending(_) or healthy.check(restored) is :lacks_ending(_) {
        lacking.add(offer.file)
      }
    }
  }

  lacking
}
