import ./faults { catalog }
import ./helpers { fault_named, pin_named }

fn suggest_for(codes: [Str], probe: Probe) -> Test? {
  suggest(codes.map(code => fault_named(code)), probe)
}

test "there's no suggestion when there's nothing to separate" {
  probe = each(Probe.all)
  expect suggest_for([], probe) is none
  expect suggest_for(["U2 D0 low"], probe) is none
  expect suggest_for(["U6 D0 low", "U6 D0 low"], probe) is none
}

test "the suggestion is a test that looks at the right part" {
  probe = each(Probe.all)
  expect suggest_for(["U1 D3 high", "U2 D3 high"], probe) == :memory(:sprites, :zeros)
  expect suggest_for(["U8 frame", "U9 fade", "U9 tempo", "U8 blink"], probe) == :timers
  expect suggest_for(["U6 D0 low", "U7 D0 low"], probe) == :pin(probe, pin_named("U6 D0"))
}

// The slow and obvious score: for each fault that might be real, how many would be left?
fn slow_score(candidates: [Fault], test: Test) -> Int {
  readings = candidates.map(candidate => symptom(candidate, test))
  readings.sum(real => readings.count(reading => reading == real))
}

fn check_suggestion(candidates: [Fault], probe: Probe) {
  scores = tests_with(probe).map(test => slow_score(candidates, test))
  fewest = scores.min() else panic("there are tests")
  earliest = scores.find(fewest) else panic("some test has that score")
  is_useful = fewest < candidates.size * candidates.size
  expect suggest(candidates, probe) == if is_useful { tests_with(probe)[earliest] } else { none }
}

type Pick = Int where 0 <= it < catalog.size

test "the suggestion is the first of the tests that leave the fewest candidates" (
  picks: [Pick; 6],
) {
  candidates = Set.of(picks).keys().map(pick => catalog[pick])
  for probe in Probe.all { check_suggestion(candidates, probe) }
}

test "that's so of all the faults, and of each part's" {
  probe = each(Probe.all)
  check_suggestion(catalog, probe)
  for part in faults.Part.all { check_suggestion(part.faults(), probe) }
}

// Follows the suggestions for every fault at once, and returns the most tests that any needs.
fn longest_diagnosis(candidates: [Fault], probe: Probe) -> Int {
  test = suggest(candidates, probe) else {
    expect candidates.size == 1
    return 0
  }

  groups = candidates.group_by(candidate => symptom(candidate, test)).values()
  expect groups.size >= 2
  1 + (groups.map(group => longest_diagnosis(group, probe)).max() else panic("there are groups"))
}

test "following the suggestions leaves just the real fault, within three tests or probes" {
  probe = each(Probe.all)
  expect longest_diagnosis(catalog, probe) == 3
}
