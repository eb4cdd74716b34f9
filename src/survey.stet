// Runs the survey: suspicions from sizes and times, and then evidence from the files' contents.
import file_details
import io
import ./catalog { File, FileId }
import ./copies
import ./endings { Outcome }
import ./failures { names_every_failure }
import ./findings { Finding }
import ./full_disks
import ./kinds
import ./neighbors { Neighbors }
import ./pair_search
import ./suspects { Suspect }
import ./walk { Inventory }
import ./warnings { Warnings }

pub data Survey {
  findings: List<Finding> = [],
  being_written: List<FileId> = [],  // these would have been listed too
  changed: List<FileId> = [],        // and so would these, as the walk found them
  cleared: Int,                      // how many would have been listed but for their endings
  warnings: Warnings = Warnings.new(),
  problems: Set<io.Error>,  // all that couldn't be read, during the walk or since
}

pub fn Survey.unjudged_count(self) -> Int { @being_written.size + @changed.size }

// The files that are listed, or would have been if they could be judged.
pub fn Survey.mentioned(self) -> Set<FileId> {
  Set.of(@findings.map(finding => finding.file) + @being_written + @changed)
}

// What a file's healthy neighbors say of its ending.
spec fn ending_of(inventory: Inventory, id: FileId) -> Outcome? {
  files = inventory.files
  file = try files.get(id)
  Neighbors.new(files, suspects.find(files, inventory.left_out)).check(file)
}

// Whether the file has been looked up again since the walk, and had the same size and times.
pub spec fn is_still_as_found(file: File) -> Bool {
  any file_details.metadata_in(_, path) returned found {
    path == file.path
      and found is some(now)
      and now.size == file.size
      and now.modified == file.modified
      and now.changed == file.changed
  }
}

// Whether the system has said that a program has the file open for writing.
pub spec fn is_seen_open(files: [File], id: FileId) -> Bool {
  0 <= id < files.size and any io.Folder.is_open_for_writing(_, path) returned answer {
    path == files[id].path and answer == true
  }
}

// Whether the file has been looked up again since the walk, and was gone or had changed.
pub spec fn is_seen_changed(files: [File], id: FileId) -> Bool {
  0 <= id < files.size and any file_details.metadata_in(_, path) returned found {
    file = files[id]
    path == file.path
      and if found is some(now) {
        now.size != file.size or now.modified != file.modified or now.changed != file.changed
      } else {
        true
      }
  }
}

pub fn run(inventory: Inventory) -> Survey {
  // A kind of file that's always the same size is never listed.
  claim every finding in result.findings {
    not kinds.has_fixed_size(inventory.files, inventory.files[finding.file])
  }

  // Size alone makes a file only a suspect, and an empty file needs a full disk as well.
  claim every finding in result.findings {
    if finding.verdict is :likely {
      if inventory.files[finding.file].size == 0 {
        finding.cause is :disk_full(_) and finding.ending is :is_empty(_)
      } else {
        finding.ending is :lacks_ending(_) or not finding.copies.is_empty()
      }
    }
  }

  // That ending is what the neighbors say of the finding's own file.
  claim every finding in result.findings { finding.ending == ending_of(inventory, finding.file) }

  // A suspect that lacks its ending is never passed over in silence.
  claim every suspect in suspects.find(inventory.files, inventory.left_out) {
    if ending_of(inventory, suspect.file) is some(:lacks_ending(_)) {
      result.being_written.has(suspect.file)
        or result.changed.has(suspect.file)
        or result.findings.any(
          finding => finding.file == suspect.file and finding.verdict is :likely
        )
    }
  }

  // Each copy begins with all the bytes of the file that it's offered for.
  claim every finding in result.findings {
    every offer in finding.copies { offer.is_copy_of(inventory, finding.file, :longer) }
  }

  // A file is only listed under a cause that fits its size.
  claim every finding in result.findings {
    finding.cause.explains(inventory.files[finding.file].size)
  }

  // A full disk is blamed only for a period in which every new file on that disk came out empty,
  // whether or not its kind was surveyed.
  claim every finding in result.findings {
    if finding.cause is :disk_full(period) {
      full_disks.can_blame(inventory.files + inventory.left_out, finding.file, period)
    }
  }

  // No file is listed for what it used to be, unless the survey is incomplete.
  claim every finding in result.findings {
    if result.problems.is_empty() { is_still_as_found(inventory.files[finding.file]) }
  }

  // A file is only set aside if it was seen to be open for writing, or to have changed.
  claim every id in result.being_written { is_seen_open(inventory.files, id) }
  claim every id in result.changed { is_seen_changed(inventory.files, id) }

  // Whatever couldn't be read is named, whether during the walk or since.
  claim every problem in inventory.problems { result.problems.has(problem) }
  claim names_every_failure(result.problems)
  claim every io.Folder.is_open_for_writing failed e { result.problems.has(e) }
  claim every file_details.metadata_in failed e { result.problems.has(e) }

  // No file that was left out is opened, even to ask whether it's being written.
  claim before io.Folder.open(_, path) { inventory.files.any(file => file.path == path) }
  claim before io.Folder.is_open_for_writing(_, path) {
    inventory.files.any(file => file.path == path)
  }

  // A new way to read has to be added to those claims too.
  claim never uses files except [
    io.Folder.open_to_read,
    io.Folder.open,
    io.Folder.is_open_for_writing,
    io.File.size,
    file_details.metadata_of,
    file_details.metadata_in,
    io.File.read_exact,
  ]

  files = inventory.files
  all_suspects = suspects.find(files, inventory.left_out)
  healthy = Neighbors.new(files, all_suspects)

  // A whole file may begin a longer one, as a PDF begins its signed version, so its ending wins.
  whole = all_suspects.filter(suspect => healthy.check(files[suspect.file]) is :has_ending)
  in_doubt = all_suspects.filter(suspect => healthy.check(files[suspect.file]) is not :has_ending)

  // The steps here and below carry what's known of each suspect through to its finding.
  prove every suspect in in_doubt { all_suspects.has(suspect) }
  prove every suspect in in_doubt {
    0 <= suspect.file < files.size
      and not 0 < files[suspect.file].size < 4096
      and healthy.can_check(files[suspect.file])
  }

  prove every suspect in all_suspects {
    ending_of(inventory, suspect.file) == healthy.check(files[suspect.file])
  }

  prove every suspect in all_suspects {
    if ending_of(inventory, suspect.file) is some(:lacks_ending(_)) { in_doubt.has(suspect) }
  }

  search = pair_search.find_copies(inventory, in_doubt.map(suspect => suspect.file))
  judged = judge_each(files, in_doubt, healthy, search)
  prove every finding in judged {
    all_suspects.any(
      suspect => suspect.file == finding.file and suspect.suspicion.cause == finding.cause
    )
  }

  prove every suspect in all_suspects {
    if ending_of(inventory, suspect.file) is some(:lacks_ending(_)) {
      judged.any(finding => finding.file == suspect.file and finding.verdict is :likely)
    }
  }

  prove every finding in judged { finding.ending == ending_of(inventory, finding.file) }
  prove every finding in judged { finding.cause.explains(files[finding.file].size) }
  prove every finding in judged {
    if finding.cause is :disk_full(period) {
      full_disks.can_blame(files + inventory.left_out, finding.file, period)
    }
  }

  var survey = Survey {
    cleared: whole.count(suspect => suspect.suspicion.strength is :strong),
    problems: inventory.problems.union(search.problems),
  }

  survey.add_findings(inventory, judged)
  survey.warnings.decide(files, judged, survey.mentioned(), all_suspects, healthy)
  prove every finding in survey.findings { judged.has(finding) }
  survey
}

fn judge_each(
  files: [File],
  in_doubt: [Suspect],
  healthy: Neighbors,
  search: copies.Search,
) -> List<Finding> {
  proved require every suspect in in_doubt {
    0 <= suspect.file < files.size and healthy.can_check(files[suspect.file])
  }

  claim every finding in result {
    in_doubt.any(
      suspect => suspect.file == finding.file and suspect.suspicion.cause == finding.cause
    )
      and finding.ending == healthy.check(files[finding.file])
      and (finding.copies.is_empty() or search.offers.get(finding.file) == finding.copies)
  }

  claim every suspect in in_doubt {
    if healthy.check(files[suspect.file]) is :lacks_ending(_) {
      result.any(finding => finding.file == suspect.file and finding.verdict is :likely)
    }
  }

  in_doubt.filter_map(suspect => {
    offers = search.offers.get(suspect.file) else []
    findings.judge(suspect, healthy.check(files[suspect.file]), offers)
  })
}

// Sets aside the files that are open for writing, since a download that's still running looks just
// like one that was interrupted. So does one that was running when the walk passed it.
pub fn Survey.add_findings(edit self, inventory: Inventory, judged: [Finding]) {
  claim every finding in @findings { (old @findings).has(finding) or judged.has(finding) }
  claim every finding in old @findings { @findings.has(finding) }
  claim every finding in judged {
    @findings.has(finding) or @being_written.has(finding.file) or @changed.has(finding.file)
  }

  claim every finding in @findings {
    if @problems.is_empty() {
      (old @findings).has(finding) or is_still_as_found(inventory.files[finding.file])
    }
  }

  claim every id in @being_written {
    (old @being_written).has(id) or is_seen_open(inventory.files, id)
  }

  claim every id in @changed {
    (old @changed).has(id) or is_seen_changed(inventory.files, id)
  }

  claim @being_written.size >= (old @being_written).size and @changed.size >= (old @changed).size
  claim every problem in old @problems { @problems.has(problem) }
  claim every io.Folder.open_to_read failed e { @problems.has(e) }
  claim every io.Folder.is_open_for_writing failed e { @problems.has(e) }
  claim every file_details.metadata_in failed e { @problems.has(e) }

  for finding in judged {
    file = inventory.files[finding.file]
    {
      if inventory.is_being_written(file) {
        @being_written.push(finding.file)
      } else if inventory.has_changed(file) {
        @changed.push(finding.file)
      } else {
        @findings.push(finding)
      }
    } catch e {
      @problems.add(e)
      @findings.push(finding)
    }
  }
}
