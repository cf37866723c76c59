// Chooses the next test by running every test on every candidate. It never sees the real fault.
import ./bench { Reading, Test, all_tests, symptom }
import ./faults { Fault }

// Returns the test that leaves the fewest candidates on average, or none if no test separates any
// two. A tie goes to the earlier test.
pub fn suggest(candidates: [Fault]) -> Test? {
  claim if result is some(test) {
    all_tests.has(test) and any one in candidates {
      any other in candidates { symptom(one, test) != symptom(other, test) }
    }
  }

  claim if result is none {
    every test in all_tests {
      every one in candidates {
        every other in candidates { symptom(one, test) == symptom(other, test) }
      }
    }
  }

  // A group of n is left n times out of the total, so its square is its share of the average.
  all_tests
    .filter(test => separates(candidates, test))
    .min_by(test => group_sizes(candidates, test).sum(size => size * size))
}

fn separates(candidates: [Fault], test: Test) -> Bool {
  first = candidates.first() else return false
  reading = symptom(first, test)
  candidates.any(candidate => symptom(candidate, test) != reading)
}

// Counts the candidates that give each different reading.
pub fn group_sizes(candidates: [Fault], test: Test) -> List<Int> {
  var groups = Map<Reading, Int>()
  for candidate in candidates { groups.increment(symptom(candidate, test)) }
  groups.values()
}
