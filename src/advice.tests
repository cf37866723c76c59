import ./faults { catalog }
import ./helpers { fault_named }

fn suggest_for(codes: [Str]) -> Test? { suggest(codes.map(code => fault_named(code))) }

test "there's no suggestion when there's nothing to separate" {
  expect suggest_for([]) is none
  expect suggest_for(["U2 D0 low"]) is none
  expect suggest_for(["U6 D0 low", "U7 D0 low"]) is none
}

test "the suggestion is a test that looks at the right part" {
  expect suggest_for(["U1 D3 high", "U2 D3 high"]) == :memory(:sprites, :zeros)
  expect suggest_for(["U8 frame", "U9 fade", "U9 tempo", "U8 blink"]) == :timers
}

// The slow and obvious score: for each fault that might be real, how many would be left?
fn total_left(candidates: [Fault], test: Test) -> Int {
  readings = candidates.map(candidate => symptom(candidate, test))
  readings.sum(real => readings.count(reading => reading == real))
}

type Pick = Int where 0 <= it < catalog.size

test "no test leaves fewer candidates on average than the suggested one" (picks: [Pick; 6]) {
  candidates = Set.of(picks).keys().map(pick => catalog[pick])
  fewest = all_tests.map(test => total_left(candidates, test)).min()
  match suggest(candidates) {
    some(test) => expect total_left(candidates, test) == fewest
    none => expect fewest == candidates.size * candidates.size
  }
}

// Follows the suggestions for every fault at once, and returns the most tests that any needs.
fn longest_diagnosis(candidates: [Fault]) -> Int {
  test = suggest(candidates) else {
    expect candidates.all(candidate => bench.look_alike(candidate, candidates[0]))
    return 0
  }

  groups = candidates.group_by(candidate => symptom(candidate, test)).values()
  expect groups.size >= 2
  1 + (groups.map(group => longest_diagnosis(group)).max() else panic("there are groups"))
}

test "following the suggestions finds any fault within two tests" {
  expect longest_diagnosis(catalog) == 2
}
