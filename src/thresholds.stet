// The sizes that happen to be 4 KiB, and which of them have to agree. The claims in other modules
// spell out 4096, so that they check these numbers.

// The least that a disk or a transfer writes at a time. --deep judges no smaller file.
pub const smallest_block = 4096

// Smaller files have the same size by chance too often, and no upload limit is that low.
pub const lowest_limit = 4096

// How many zeros it takes to make a blank tail.
pub const shortest_tail = 4096

// How many bytes a file needs before its tail to have a copy. Unrelated files may share a header.
pub const least_to_match = 4096

// How much of a file's beginning its sample stands for.
pub const head_size = 4096

// Copies are found by their heads, so any file that may have one has to fill a head.
claim head_size <= smallest_block and head_size <= lowest_limit and head_size <= least_to_match

// Backups that are smaller than a block aren't compared, so the head has to hold all their bytes.
claim smallest_block <= head_size

// Any file with a blank tail has to be large enough for --deep to judge.
claim smallest_block <= shortest_tail
