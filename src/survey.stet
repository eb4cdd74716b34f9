// Runs the survey: suspicions from sizes and times, and then evidence from the files' contents.
import ./findings { Finding }
import ./neighbors { Neighbors }
import ./suspects
import ./walk { Inventory }

pub data Survey {
  inventory: Inventory,
  findings: List<Finding>,
  cleared: Int,  // how many files would have been listed but for their endings
}

pub fn run(take inventory: Inventory) -> Survey {
  all_suspects = suspects.find(inventory.files)
  healthy = Neighbors.new(inventory.files, all_suspects)

  var listed = List<Finding>(), cleared = 0
  for suspect in all_suspects {
    ending = healthy.check(inventory.files[suspect.file])
    if findings.judge(suspect, ending) is some(finding) {
      listed.push(finding)
    } else if suspect.suspicion.strength is :strong {
      cleared += 1
    }
  }

  Survey { inventory, findings: listed, cleared }
}
