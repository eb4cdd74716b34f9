// Most of these tests hold for both searches.
import file_details
import system { FakeDisk, FileTime }
import tasks
import ./pair_search
import ./wide_search

with Fs, Disk, FileInfo, FileControl = FakeDisk.new()

// Every file has the same head and ends with the same bytes, so that the samples tell few apart.
fn contents(letters: [Bool]) -> List<u8> {
  List.filled(4096, u8('h'))
    + letters.flat_map(letter => [u8(Int(letter))] + List.filled(32, u8('t')))
}

// Runs the test once for each of the two searches.
fn search_each_way(inventory: Inventory, suspects: [FileId]) -> Search {
  if each(false, true) {
    wide_search.find_copies(inventory, suspects, :longer)
  } else {
    pair_search.find_copies(inventory, suspects)
  }
}

fn bytes_read() -> Int {
  Disk.read_at.calls.sum(call => if call.result is :ok(count) { count } else { 0 })
}

fn blank_but_for(size: Int, ones: [Int]) -> List<u8> {
  var bytes = List.filled(size, u8(0))
  for at in ones { bytes[at] = 1 }
  bytes
}

test "the search finds what comparing every pair would" (words: List<List<Bool>>) {
  all = words.map(word => contents(word.first_items(4)))
  io.make_folders("jobs")
  for number, bytes in all { Fs.files["jobs/{number.zero_pad(5)}"] = bytes }
  found = search_each_way(walk.take_inventory(["jobs"]), List.filled_by(all.size, id => id))

  expect found.problems.is_empty()
  for id, short in all {
    longer = List
      .filled_by(all.size, other => other)
      .filter(other => all[other].size > short.size and all[other].starts_with(short))
      .sorted_by(other => -all[other].size)
    offers = found.offers.get(id) else []
    expect offers.map(offer => offer.file) == longer.first_items(3)
  }
}

test "a file that has changed since the walk is named, and nothing is offered" {
  Fs.files["jobs/a"] = contents([true])
  Fs.files["jobs/b"] = contents([true, true, true])
  inventory = walk.take_inventory(["jobs"])
  changed = each("jobs/a", "jobs/b")
  Fs.files[changed] = contents([true, true])

  found = search_each_way(inventory, [0])
  expect found.offers.is_empty()
  expect found.problems.keys() == [io.Error { path: changed, reason: :changed }]
}

test "a file that was rewritten at the same size is named, even with an earlier time" {
  Fs.files["jobs/a"] = contents([true])
  Fs.files["jobs/b"] = contents([true, true, true])
  inventory = walk.take_inventory(["jobs"])
  expect pair_search.find_copies(inventory, [0]).offers.has(0)

  changed = inventory.files[each(0, 1)]
  time = FileTime.from_nanos((changed.modified.to_nanos() else panic("too late")) + each(-1, 1))
  file_details.set_times("jobs/{changed.path}", time, time)

  found = search_each_way(inventory, [0])
  expect found.offers.is_empty()
  expect found.problems.keys() == [io.Error { path: "jobs/{changed.path}", reason: :changed }]
}

test "a file that was rewritten in place is named, though it was given its time back" {
  Fs.files["jobs/a"] = contents([true])
  Fs.files["jobs/b"] = contents([true, true, true])
  inventory = walk.take_inventory(["jobs"])

  changed = inventory.files[each(0, 1)]
  _ = tasks.sleep(1s)  // The disk's clock has to tick.
  io.open_to_write("jobs/{changed.path}").write_at(changed.size - 1, "t")
  file_details.set_times("jobs/{changed.path}", changed.modified, changed.modified)

  found = search_each_way(inventory, [0])
  expect found.offers.is_empty()
  expect found.problems.keys() == [io.Error { path: "jobs/{changed.path}", reason: :changed }]
}

test "a file that can't be read any more is named, and the other pairs are still compared" {
  Fs.files["jobs/a"] = contents([true])
  Fs.files["jobs/b"] = contents([true])
  Fs.files["jobs/c"] = contents([true, true, true])
  Fs.files["jobs/d"] = contents([true, false])
  inventory = walk.take_inventory(["jobs"])
  (lost, pairs) = each(("a", [(1, 2), (1, 3)]), ("c", [(0, 3), (1, 3)]))
  reason: system.FsError = each(:denied, :missing)
  if reason is :denied { file_details.chmod("jobs/{lost}", 0) } else { io.remove("jobs/{lost}") }

  found = search_each_way(inventory, [0, 1])
  expect found.problems.map(problem => (problem.path, problem.reason)) == [("jobs/{lost}", reason)]
  offered = found.offers.map((id, offers) => offers.map(offer => (id, offer.file))).join([])
  expect offered.sorted_by(((id, _)) => id) == pairs
}

test "a copy that has shrunk below its suspect is named" {
  Fs.files["jobs/a"] = contents([true])
  Fs.files["jobs/b"] = contents([true, true])
  inventory = walk.take_inventory(["jobs"])
  Fs.files["jobs/b"] = contents([])
  expect search_each_way(inventory, [0])
    == Search { problems: Set.of([io.Error { path: "jobs/b", reason: :changed }]) }
}

type Offset = Int where 4096 <= it <= 30_000
type Step = Int where 0 <= it <= 4096

test "the search reads each file a few times, however many others look like it" (
  differs_at: Offset,
  step: Step,
) {
  set_time_limit(120s)
  for number in 0..60 {
    var blank = List.filled(30_100 + step * ((number + 1) / 2), u8(0))
    blank[differs_at] = u8(number + 1)
    Fs.files["jobs/{number}"] = blank
  }

  inventory = walk.take_inventory(["jobs"])
  before = bytes_read()
  expect search_each_way(inventory, List.filled_by(60, id => id)) == Search {}
  expect bytes_read() - before <= 8 * inventory.files.sum(file => file.size)
}

test "a large file's copy is still found after near misses, wherever those differ" {
  size = each(1 << 20, (1 << 20) + 777)
  whole = List.filled_by(size + 10, at => u8(at % 251))
  Fs.files["jobs/a"] = copy whole[..size]
  Fs.files["jobs/b"] = copy whole

  // The longest candidates are tried first.
  offsets = [4096, 1 << 18, 1 << 19, size - 33, 5000].first_items(each(1..=5))
  for number, at in offsets {
    var near_miss = whole + List.filled(9 - number, u8(0))
    near_miss[at] ^= 1
    Fs.files["jobs/c{number}"] = near_miss
  }

  found = search_each_way(walk.take_inventory(["jobs"]), [0])
  expect found.problems.is_empty()
  expect found.offers[0].map(offer => offer.file) == [1]
}

test "a copy is found after a longer digest of it was made for another suspect" {
  Fs.files["jobs/a.img"] = blank_but_for(266_240, [5000])
  Fs.files["jobs/b.img"] = blank_but_for(270_336, [6000])
  Fs.files["jobs/c.img"] = blank_but_for(300_001, [6000])
  Fs.files["jobs/d.img"] = blank_but_for(300_003, [5000, 264_000])
  Fs.files["jobs/e.img"] = blank_but_for(300_005, [7000])

  found = search_each_way(walk.take_inventory(["jobs"]), [0, 1])
  expect found.problems.is_empty()
  expect found.offers.map((id, offers) => offers.map(offer => (id, offer.file))) == [[(1, 2)]]
}

type Letter = Int where 0 <= it <= 2
type Word = List<Letter> where it.size <= 5
data Entry { word: Word, is_suspect: Bool }

test "the two searches agree, whichever files are suspects" (entries: List<Entry>) {
  stride = each(1, 150)
  io.make_folders("jobs")
  for number, entry in entries {
    Fs.files["jobs/{number.zero_pad(5)}"] = List.filled(4096, u8('h'))
      + entry.word.flat_map(letter => List.filled(stride - 1, u8('t')) + [u8(letter)])
  }

  inventory = walk.take_inventory(["jobs"])
  suspects = List.filled_by(entries.size, id => id).filter(id => entries[id].is_suspect)
  expect wide_search.find_copies(inventory, suspects, :longer)
    == pair_search.find_copies(inventory, suspects)
}

test "a wide search doesn't try each pair of the files from one template" {
  layout = each("own contents", "own label", "one long log")
  for n in 0..200 {
    rest = match layout {
      "own contents" => "{n * 7919}".repeat(200)[..200 + n]
      "own label" => "{"x".repeat(n)}y{"x".repeat(200)}"
      else => "x".repeat(n)
    }

    Fs.files["jobs/{n}"] = concat([List.filled(5000, u8('h')), rest])
  }

  inventory = walk.take_inventory(["jobs"])
  before = Disk.read_at.calls.size
  expect wide_search.find_copies(inventory, List.filled_by(200, id => id), :longer).problems
    .is_empty()
  expect Disk.read_at.calls.size - before <= 30 * 200
}

test "a wide search doesn't read a file that only its backups look like" {
  for name in ["a", "b", "c"] { Fs.files["jobs/{name}"] = contents([true]) }
  inventory = walk.take_inventory(["jobs"])
  before = bytes_read()
  expect wide_search.find_copies(inventory, [0, 1, 2], :longer) == Search {}
  expect bytes_read() == before
}

test "a file that's blank under one tail isn't read again for each shorter one" {
  for n in 0..30 {
    Fs.files["jobs/fresh{n}"] = blank_but_for(20_000 + n, [5000])
    Fs.files["jobs/used{n}"] = blank_but_for(30_000, [5000, 29_000 + n])
  }

  inventory = walk.take_inventory(["jobs"], is_deep: true)
  before = bytes_read()
  expect wide_search.find_copies(inventory, List.filled_by(30, id => id), :fuller) == Search {}
  expect bytes_read() - before <= 8 * inventory.files.sum(file => file.size)
}

test "files that only differ in their blank tails each get their own fuller copies" {
  Fs.files["jobs/a"] = blank_but_for(10_000, [5000])
  Fs.files["jobs/b"] = blank_but_for(20_000, [5000])
  Fs.files["jobs/c"] = blank_but_for(15_000, [5000, 9999])    // too short for b
  Fs.files["jobs/d"] = blank_but_for(20_000, [5000, 10_000])  // blank under a's tail

  found = wide_search.find_copies(walk.take_inventory(["jobs"], is_deep: true), [0, 1], :fuller)
  expect found.offers_for(0).map(offer => offer.file) == [2]
  expect found.offers_for(1).map(offer => offer.file) == [3]
}
