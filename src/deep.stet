// What --deep adds to a survey: it judges files by their contents, whatever their sizes suggest.
import ./findings
import ./kinds { smallest_block }
import ./neighbors { Neighbors }
import ./survey { Survey }
import ./suspects
import ./walk { Inventory }

// Starts from the finished survey by size, so that nothing here can change what that one finds.
pub fn extend(inventory: Inventory, by_size: Survey) -> Survey {
  files = inventory.files
  all_suspects = suspects.find(files)
  varieties = kinds.varieties(files)

  listed = by_size.mentioned()
  unlisted = List
    .filled_by(files.size, id => id)
    .filter(id => files[id].size >= smallest_block and not listed.has(id))

  var healthy = Neighbors.new(files, all_suspects)
  healthy.study(files, all_suspects, around: unlisted)
  judged = unlisted
    .filter(id => varieties[files[id].kind] is not :one_size)
    .filter_map(id => findings.judge_contents(id, healthy.check(files[id])))

  var extended = copy by_size
  extended.add_findings(inventory, judged)
  extended.being_written.sort()
  extended.changed.sort()
  extended
}
