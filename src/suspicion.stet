// What a file's size suggests has happened to it.
import system

// Both ends are included.
pub data Period { from: system.FileTime, to: system.FileTime }

pub type Cause =
  | upload_limit(Size)
  | interrupted(block: Size)
  | never_started  // interrupted before its first block
  | disk_full(Period)

pub type Strength =
  | weak    // It could well be chance, so the file is only listed if its contents agree.
  | strong  // The file is listed unless its contents clear it.

pub data Suspicion { cause: Cause, strength: Strength }
