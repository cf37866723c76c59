// Chooses the next test by running every test on every candidate. It never sees the real fault.
import ./bench { Reading, Test, symptom, tests_with }
import ./faults { Fault }
import ./probing { Probe }

// Returns the test that leaves the fewest candidates on average, or none if no test separates any
// two. A tie goes to the earlier test.
pub fn suggest(candidates: [Fault], probe: Probe) -> Test? {
  // The test separates the candidates: whichever is the real fault, it rules out another.
  claim if result is some(test) {
    tests_with(probe).has(test) and not candidates.is_empty() and every real in candidates {
      any other in candidates { symptom(other, test) != symptom(real, test) }
    }
  }

  claim if result is none {
    every test in tests_with(probe) {
      every one in candidates {
        every other in candidates { symptom(one, test) == symptom(other, test) }
      }
    }
  }

  // No test leaves fewer than the suggested one, and every test before it leaves more.
  claim if result is some(best) {
    every test in tests_with(probe) { score(candidates, best) <= score(candidates, test) }
  }

  claim if result is some(best) {
    tests_with(probe).first_where(test => score(candidates, test) == score(candidates, best))
      == best
  }

  best = tests_with(probe).min_by(test => score(candidates, test)) else panic("the bench has tests")
  if separates(candidates, best) { return best }

  // Even the best test has the worst score, so every test has.
  prove score(candidates, best) == candidates.size * candidates.size
  none
}

fn separates(candidates: [Fault], test: Test) -> Bool {
  first = candidates.first() else return false
  reading = symptom(first, test)
  candidates.any(candidate => symptom(candidate, test) != reading)
}

// Takes each candidate in turn to be the real fault, and adds up how many the test would leave.
fn score(candidates: [Fault], test: Test) -> Int {
  claim result == total_left(readings_of(candidates, test))

  // A test that separates nothing has the worst score.
  claim result <= candidates.size * candidates.size
  claim (result == candidates.size * candidates.size)
    == every candidate in candidates { symptom(candidate, test) == symptom(candidates[0], test) }

  readings = readings_of(candidates, test)
  proof worst_if_all_alike(readings)

  // A group of n is left n times, so its square is its share of the total.
  group_sizes(readings).sum(size => size * size)
}

pub fn readings_of(candidates: [Fault], test: Test) -> List<Reading> {
  claim result.size == candidates.size
  claim every at, candidate in candidates { result[at] == symptom(candidate, test) }

  candidates.map(candidate => symptom(candidate, test))
}

// Counts the candidates that give each different reading.
pub fn group_sizes(readings: [Reading]) -> List<Int> {
  claim result.size == different(readings)
  claim (result.max() else 0) == most_left(readings)
  claim result.sum(size => size * size) == total_left(readings)

  var groups = Map<Reading, Int>()
  for at, reading in readings {
    invariant every key: Reading { (groups.get(key) else 0) == left_by(readings[..at], key) }
    invariant every key: Reading { groups.has(key) == readings[..at].has(key) }
    invariant groups.size == different(readings[..at])
    invariant groups.values().sum(size => size * size) == total_left(readings[..at])

    proof one_more(readings[..at], reading)
    groups.increment(reading)
  }

  sizes = groups.values()
  prove every real in readings { sizes.has(left_by(readings, real)) }
  prove every size in sizes {
    any real in readings { size == left_by(readings, real) }
  }

  sizes
}

// How many candidates are left, if they'd give these readings and the real board gives this one.
pub spec fn left_by(readings: [Reading], real: Reading) -> Int {
  readings.count(reading => reading == real)
}

pub spec fn total_left(readings: [Reading]) -> Int { readings.sum(real => left_by(readings, real)) }

pub spec fn most_left(readings: [Reading]) -> Int {
  readings.map(real => left_by(readings, real)).max() else 0
}

// How many different readings there are.
pub spec fn different(readings: [Reading]) -> Int {
  last = readings.last() else return 0
  earlier = readings[..readings.size - 1]
  different(earlier) + Int(not earlier.has(last))
}

proof fn one_more(readings: [Reading], next: Reading) {
  claim total_left(readings + [next]) == total_left(readings) + 2 * left_by(readings, next) + 1
}

proof fn worst_if_all_alike(readings: [Reading]) {
  claim total_left(readings) <= readings.size * readings.size
  claim (total_left(readings) == readings.size * readings.size)
    == every reading in readings { reading == readings[0] }

  if readings.last() is some(last) {
    earlier = readings[..readings.size - 1]
    worst_if_all_alike(earlier)
    one_more(earlier, last)
  }
}
