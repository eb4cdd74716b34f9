// Weighs the evidence against a suspect.
import ./catalog { FileId }
import ./copies { Offer }
import ./empty_files
import ./endings { Outcome }
import ./suspects { Suspect }
import ./suspicion { Cause, Strength, Suspicion, Verdict }

// A file that the report lists.
pub type Finding {
  pub readonly file: FileId,
  pub readonly cause: Cause,
  pub readonly verdict: Verdict,
  pub readonly ending: Outcome,
  pub readonly copies: List<Offer>,   // the longer ones, and then the fuller ones
  pub readonly blank_tail: Size = 0,  // 0 if it has none that counts
}
  // Size alone makes a file only a suspect.
  claim if @verdict is :likely {
    @ending is :lacks_ending(_)
      or not @copies.is_empty()
      or (@ending is :is_empty(_) and @cause is :disk_full(_))
  }
  // A file that ends as whole ones do is never listed.
  claim @ending is not :has_ending

table verdict_for(ending: Outcome, has_copy: Bool, cause: Cause, strength: Strength) -> Verdict? {
  :has_ending      | _     | _ | _       => none
  :lacks_ending(_) | _     | _ | _       => :likely
  _                | true  | _ | _       => :likely
  :is_empty(_)     | false | _ | _       => empty_files.verdict_without_ending(cause)
  :unclear         | false | _ | :strong => :suspect
  :unclear         | false | _ | :weak   => none
}

// Returns none if the file isn't to be listed.
pub fn judge(suspect: Suspect, ending: Outcome, copies: [Offer]) -> Finding? {
  claim if result is some(finding) {
    finding.file == suspect.file
      and finding.cause == suspect.suspicion.cause
      and finding.ending == ending
      and finding.copies == copies
  }

  // Evidence against a file always gets it listed as likely, unless it has the usual ending.
  claim if ending is :lacks_ending(_) or (ending is not :has_ending and not copies.is_empty()) {
    result is some(finding) and finding.verdict is :likely
  }

  Suspicion { cause, strength } = suspect.suspicion
  verdict = try verdict_for(ending, not copies.is_empty(), cause, strength)
  Finding { file: suspect.file, cause, verdict, ending, copies: copy copies }
}

// Whole files sometimes show one sign, so it takes two to make a file likely.
table verdict_for_contents(ending: Outcome, has_copy: Bool, is_blank: Bool) -> Verdict? {
  :has_ending      | _     | _     => none
  :lacks_ending(_) | false | false => :suspect
  :lacks_ending(_) | _     | _     => :likely
  _                | true  | true  => :likely
  _                | false | false => none
  _                | _     | _     => :suspect
}

// A file with a blank tail is likely if it shows either of the other signs. Any other file is a
// suspect if it shows one, and likely if it shows both.
pub spec fn Finding.is_judged_by_contents(self) -> Bool {
  signs = Int(@ending is :lacks_ending(_)) + Int(not @copies.is_empty())
  if @blank_tail > 0 {
    @cause is :blank_end and (@verdict is :likely) == (signs >= 1)
  } else {
    @cause is :unknown and signs >= 1 and (@verdict is :likely) == (signs == 2)
  }
}

// Judges a file that isn't listed for its size. Returns none if it isn't to be listed at all.
pub fn judge_contents(
  file: FileId,
  ending: Outcome,
  blank_tail: Size,
  copies: [Offer],
) -> Finding? {
  claim if result is some(finding) {
    finding.file == file
      and finding.ending == ending
      and finding.copies == copies
      and finding.blank_tail == blank_tail
      and finding.is_judged_by_contents()
  }

  // Only the usual ending clears a file that shows a sign.
  claim (result is not none)
    == (ending is not :has_ending
      and (blank_tail > 0 or ending is :lacks_ending(_) or not copies.is_empty()))

  verdict = try verdict_for_contents(ending, not copies.is_empty(), blank_tail > 0)
  cause: Cause = if blank_tail > 0 { :blank_end } else { :unknown }
  Finding { file, cause, verdict, ending, copies: copy copies, blank_tail }
}

// Whether it's the earlier finding, with the same cause and evidence and perhaps more copies. Only
// those can change its verdict, and only to likely.
pub spec fn Finding.keeps(self, earlier: Finding) -> Bool {
  @file == earlier.file
    and @cause == earlier.cause
    and @ending == earlier.ending
    and @copies.starts_with(earlier.copies)
    and @verdict == if @copies.size > earlier.copies.size { :likely } else { earlier.verdict }
}

// Adds a blank tail to a file that's listed for its size.
pub fn Finding.with_tail(self, blank_tail: Size, fuller: [Offer]) -> Finding {
  claim result.keeps(self)

  verdict: Verdict = if fuller.is_empty() { @verdict } else { :likely }
  Finding { ..self, verdict, copies: @copies + fuller, blank_tail }
}
