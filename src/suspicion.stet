// What a file's size or its contents suggest has happened to it, and how surely.
import system

// Both ends are included.
pub data Period { from: system.FileTime, to: system.FileTime }

// Backups are only told from different files where that could decide whether one is listed. So a
// new cause, or a new reason to blame one, has to be allowed for in backups.may_have_fixed_size.
pub type Cause =
  | upload_limit(Size)
  | interrupted(block: Size)
  | never_started  // interrupted before its first block
  | disk_full(Period)
  | blank_end  // interrupted after it was given its full length
  | unknown

// Whether this cause could have left a file with this size. Nothing under 4 KiB is blamed on any
// cause, unless it's empty.
pub spec fn Cause.explains(self, size: Size) -> Bool {
  match self {
    :upload_limit(limit) => size >= 4096 and limit - 1024 <= size <= limit
    :interrupted(block) => size >= block >= 4096 and size % block == 0
    :never_started => size == 0
    :disk_full(_) => size % 4096 == 0
    :blank_end | :unknown => size >= 4096
  }
}

pub type Strength =
  | weak    // It could well be chance, so the file is only listed if its contents agree.
  | strong  // The file is listed unless its contents clear it.

pub data Suspicion { cause: Cause, strength: Strength }

pub type Verdict = likely | suspect
