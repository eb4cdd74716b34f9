import system { FakeDisk }

with Fs, Disk, FileInfo, FileControl = FakeDisk.new()

// Every file has the same head and ends with the same bytes, so that the samples tell few apart.
fn contents(letters: [Bool]) -> List<u8> {
  List.filled(4096, u8('h'))
    + letters.flat_map(letter => [u8(Int(letter))] + List.filled(32, u8('t')))
}

test "the search finds what comparing every pair would" (words: List<List<Bool>>) {
  all = words.map(word => contents(word.first_items(4)))
  io.make_folders("jobs")
  for number, bytes in all { Fs.files["jobs/{number.zero_pad(5)}"] = bytes }
  found = search(walk.take_inventory(["jobs"]), List.filled_by(all.size, id => id))

  expect found.problems.is_empty()
  for id, short in all {
    longer = List
      .filled_by(all.size, other => other)
      .filter(other => all[other].size > short.size and all[other].starts_with(short))
      .sorted_by(other => -all[other].size)
    offers = found.offers.get(id) else []
    expect offers.map(offer => offer.file) == longer.first_items(3)
  }
}

test "a file that has changed since the walk is named, and nothing is offered" {
  Fs.files["jobs/a"] = contents([true])
  Fs.files["jobs/b"] = contents([true, true, true])
  inventory = walk.take_inventory(["jobs"])
  changed = each("jobs/a", "jobs/b")
  Fs.files[changed] = contents([true, true])

  found = search(inventory, [0])
  expect found.offers.is_empty()
  expect found.problems == [io.Error { path: changed, reason: :changed }]
}
