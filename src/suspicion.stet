// What a file's size suggests has happened to it.

pub type Cause =
  | upload_limit(Size)
  | interrupted(block: Size)
  | never_started  // interrupted before its first block

pub type Strength =
  | weak    // It could well be chance, so the file is only listed if its contents agree.
  | strong  // The file is listed unless its contents clear it.

pub data Suspicion { cause: Cause, strength: Strength }
