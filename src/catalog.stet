// What the survey knows about the files that it found. The rules work on this alone.
import system
import unix
import ./samples { Sample }

// A file's position in the list of all the files.
pub type FileId = Int

pub data File {
  root: Int = 0,    // which of the folders on the command line it's in
  path: Text,       // its path below that folder
  folder: Int = 0,  // the same for all the files that are directly in one folder
  disk: Int = 0,
  kind: Text,
  size: Size,
  modified: system.FileTime,
  // When it was last changed in any way. Unlike `modified`, no program can put this back.
  changed: system.FileTime = system.FileTime.from_seconds(0),
  sample: Sample? = none,  // none if the file is empty or couldn't be read
  blank_tail: Size = 0,  // how many zeros it ends with, if they're a blank tail. Only --deep looks.
  // One of the files that have all its bytes, and the same one for each of them. It's none unless
  // backups.find_versions had reason to compare the file with others of its name.
  version: FileId? = none,
} where (size > 0 or (sample is none and version is none)) and blank_tail <= size

// How many bytes come before any blank tail.
pub fn File.data_size(self) -> Size { @size - @blank_tail }

pub fn File.name(self) -> Str { @path.cut_last('/').1 else @path }

pub fn File.has_changed(self, now: unix.Metadata) -> Bool {
  now.size != @size or now.modified != @modified or now.changed != @changed
}

// Copies of one file have the same key. So do unreadable files of one size, which may be copies.
pub fn File.content_key(self) -> (Size, u64) {
  (@size, if @sample is some(sample) { sample.fingerprint() } else { 0 })
}

// What a file has in common with its backups. It mustn't have anything that only --deep finds out,
// or --deep could change the survey by size.
pub data BackupKey {
  name: Str,
  contents: (Size, u64),
  version: FileId?,
  modified: system.FileTime?,  // only for an empty file, which has no contents to go by
}

pub fn File.backup_key(self) -> BackupKey {
  BackupKey {
    name: @name(),
    contents: @content_key(),
    version: @version,
    modified: if @size == 0 { @modified } else { none },
  }
}

pub fn File.is_backup_of(self, other: File) -> Bool { @backup_key() == other.backup_key() }

// Returns the kind of a file with this name, which is its extension in lower case, or "" if it has
// none.
pub fn kind_of(name: Str) -> Text {
  // On a memory stick, a Mac keeps its notes on plan.dwg in ._plan.dwg, which is no drawing.
  if name.starts_with("._") { return "._" }

  (_, some(extension)) = name.cut_last('.') else return ""
  kind_of_extension(extension)
}

pub fn kind_of_extension(extension: Str) -> Text {
  lower = extension.lower_ascii()
  match lower {
    "jpeg" => "jpg"
    "tiff" => "tif"
    else => lower
  }
}

test kind_of {
  "Flight 2.rev3.DWG" => "dwg"
  "site.jpg"          => "jpg"
  "site.JPEG"         => "jpg"
  "scan.tif"          => "tif"
  "scan.Tiff"         => "tif"
  "README"            => ""
  "draft."            => ""
  ".gitkeep"          => "gitkeep"
  "._site.jpg"        => "._"
}
