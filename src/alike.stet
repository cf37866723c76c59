// SPEC.md's rule that faults which no test tells apart count as the same answer, with all that it
// does to the replies and the scorecard.
//
// No two of this board's faults look alike, with either probe (alike.tests), so no job gets the
// replies about them, or has a swap excused. A stuck bit in U6 and the same one in U7 did look
// alike until the bench had a probe. The rule stays so that the bench is still fair if a change to
// the board or its tests makes another such pair.
import ./bench { symptom, tests_with }
import ./faults { Fault, Part, catalog }
import ./probing { Probe }

pub fn look_alike(one: Fault, other: Fault, probe: Probe) -> Bool {
  claim result == every test in tests_with(probe) { symptom(one, test) == symptom(other, test) }

  one == other or tests_with(probe).all(test => symptom(one, test) == symptom(other, test))
}

// Says how many candidates are left.
pub fn progress(candidates: [Fault], probe: Probe) -> Text {
  claim result.starts_with("{candidates.size} candidate")

  // It says that they're the same answer just when no test tells any two of them apart.
  claim result.ends_with("the same answer.")
    == (candidates.size != 1 and every one in candidates {
      every other in candidates {
        every test in tests_with(probe) { symptom(one, test) == symptom(other, test) }
      }
    })

  if candidates.size == 1 { return "1 candidate is left." }
  if candidates.all(candidate => look_alike(candidate, candidates[0], probe)) {
    return "{candidates.size} candidates are left, and they're the same answer."
  }

  "{candidates.size} candidates are left."
}

// Names the fault, and any other that would count as the same answer.
pub fn explain(fault: Fault, probe: Probe) -> Text {
  claim result.starts_with("The fault: {fault.description()}.")

  var text = "The fault: {fault.description()}.\n"
  for other in catalog {
    if other != fault and look_alike(other, fault, probe) {
      text.add("No test can tell that from {other.code()}, so they're the same answer.\n")
    }
  }

  text
}

// What follows a right answer. If faults looked alike, that answer could name a good part, so this
// goes by the candidates that it left.
pub fn confirmation(candidates: [Fault], probe: Probe) -> Text {
  claim if candidates is [only] { result.starts_with("The fault: {only.description()}.") }

  if candidates is [only] { return "{explain(only, probe)}Now swap the part.\n" }
  lines = candidates.map(candidate => "  {candidate.description()}\n")
  "The fault is one of these, and no test can tell which:\n{lines.join("")}"
    + "Now swap one of their parts, and the other if the board still fails.\n"
}

// A swap that didn't mend the board wasted its part, unless no test could have cleared that part.
pub fn is_wasted(part: Part, fault: Fault, probe: Probe) -> Bool {
  not part.faults().any(other => look_alike(other, fault, probe))
}
