// What a survey has found so far, and the last look at each file before it's listed.
import file_details
import io
import ./catalog { File, FileId }
import ./failures
import ./findings { Finding }
import ./neighbors { Neighbors }
import ./suspects { Suspect }
import ./walk { Inventory }
import ./warnings { Warnings }

pub data Results {
  suspects: List<Suspect>,  // all that sizes and times put under suspicion, whether listed or not
  cleared: Int,             // how many would have been listed but for their endings
  findings: List<Finding> = [],
  being_written: List<FileId> = [],  // these would have been listed too
  changed: List<FileId> = [],        // and so would these, as the walk found them
  warnings: Warnings = Warnings.new(),
  problems: Set<io.Error>,  // all that couldn't be read, during the walk or since
}

// The files that one stage of a survey would list, and what it couldn't read.
pub data Judged { findings: List<Finding>, problems: Set<io.Error> }

pub fn Results.unjudged_count(self) -> Int { @being_written.size + @changed.size }

// The files that are listed, or would have been if they could be judged.
pub fn Results.mentioned(self) -> Set<FileId> {
  Set.of(@findings.map(finding => finding.file) + @being_written + @changed)
}

// Ends a stage of the survey.
pub fn Results.add(edit self, inventory: Inventory, judged: Judged, take healthy: Neighbors) {
  proved require every finding in @findings + judged.findings {
    0 <= finding.file < inventory.files.size and healthy.can_check(inventory.files[finding.file])
  }

  all = @findings + judged.findings
  @problems.add_all(judged.problems)
  @list_or_set_aside(inventory, judged.findings)
  @warnings.decide(inventory.files, all, @mentioned(), @suspects, healthy)
}

// Sets aside the files that are open for writing, since a download that's still running looks just
// like one that was interrupted. So does one that was running when the walk passed it.
fn Results.list_or_set_aside(edit self, inventory: Inventory, judged: [Finding]) {
  claim every finding in @findings { (old @findings).has(finding) or judged.has(finding) }
  claim every finding in old @findings { @findings.has(finding) }
  claim every finding in judged {
    @findings.has(finding) or @being_written.has(finding.file) or @changed.has(finding.file)
  }

  claim every finding in @findings {
    if @problems.is_empty() {
      (old @findings).has(finding) or is_still_as_found(inventory.files[finding.file])
    }
  }

  claim every id in @being_written {
    (old @being_written).has(id) or is_seen_open(inventory.files, id)
  }

  claim every id in @changed {
    (old @changed).has(id) or is_seen_changed(inventory.files, id)
  }

  claim @being_written.size >= (old @being_written).size and @changed.size >= (old @changed).size
  claim every problem in old @problems { @problems.has(problem) }
  claim every io.Folder.open_to_read failed e { @problems.has(e) }
  claim every io.Folder.is_open_for_writing failed e { @problems.has(e) }
  claim every file_details.metadata_in failed e { @problems.has(e) }

  for finding in judged {
    file = inventory.files[finding.file]
    {
      if inventory.is_being_written(file) {
        @being_written.push(finding.file)
      } else if inventory.has_changed(file) {
        @changed.push(finding.file)
      } else {
        @findings.push(finding)
      }
    } catch e {
      @problems.add(e)
      @findings.push(finding)
    }
  }

  // They're named in the order of the walk, whichever stage set them aside.
  @being_written.sort()
  @changed.sort()
}

// Whether the file has been looked up again since the walk, and had the same size and times.
pub spec fn is_still_as_found(file: File) -> Bool {
  any file_details.metadata_in(_, path) returned found {
    path == file.path
      and found is some(now)
      and now.size == file.size
      and now.modified == file.modified
      and now.changed == file.changed
  }
}

// Whether the system has said that a program has the file open for writing.
pub spec fn is_seen_open(files: [File], id: FileId) -> Bool {
  0 <= id < files.size and any io.Folder.is_open_for_writing(_, path) returned answer {
    path == files[id].path and answer == true
  }
}

// Whether the file has been looked up again since the walk, and was gone or had changed.
pub spec fn is_seen_changed(files: [File], id: FileId) -> Bool {
  0 <= id < files.size and any file_details.metadata_in(_, path) returned found {
    file = files[id]
    path == file.path
      and if found is some(now) {
        now.size != file.size or now.modified != file.modified or now.changed != file.changed
      } else {
        true
      }
  }
}

// Whether everything could be read, and every file could be judged.
pub spec fn Results.is_complete(self) -> Bool {
  @problems.is_empty() and @being_written.is_empty() and @changed.is_empty()
}

// Whether its problems have every failure of a search for copies, or of the last look at a file.
pub spec fn Results.names_every_failure(self) -> Bool {
  failures.names_every_failure(@problems)
    and (every io.Folder.is_open_for_writing failed e { @problems.has(e) })
    and (every file_details.metadata_in failed e { @problems.has(e) })
}
