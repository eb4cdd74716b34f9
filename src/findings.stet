// Weighs the evidence against a suspect.
import ./catalog { FileId }
import ./endings { Outcome }
import ./suspects { Suspect }
import ./suspicion { Cause, Strength }

pub type Verdict = likely | suspect

// A file that the report lists.
pub type Finding {
  pub readonly file: FileId,
  pub readonly cause: Cause,
  pub readonly verdict: Verdict,
  pub readonly ending: Outcome,
}
  // Size alone makes a file only a suspect.
  claim if @verdict is :likely { @ending is :lacks_ending(_) }
  // A file that ends as whole ones do is never listed.
  claim @ending is not :has_ending

table verdict_for(ending: Outcome, strength: Strength) -> Verdict? {
  :has_ending      | _       => none
  :lacks_ending(_) | _       => :likely
  :unclear         | :strong => :suspect
  :unclear         | :weak   => none
}

// Returns none if the file isn't to be listed.
pub fn judge(suspect: Suspect, ending: Outcome) -> Finding? {
  verdict = try verdict_for(ending, suspect.suspicion.strength)
  Finding { file: suspect.file, cause: suspect.suspicion.cause, verdict, ending }
}
