import ./helpers { fault_named }

test "swapping the other of two parts that no test tells apart isn't a waste" {
  card = Scorecard { needless_swaps: [:tone_ram] }
  expect card.wasted_parts(fault_named("U7 D0 low")) == 0
  expect card.wasted_parts(fault_named("U7 A0 A1")) == 1
}

test "only an unaided diagnosis is a master's repair" {
  fault = fault_named("U8 blink")
  expect Scorecard { tests: 3, is_diagnosed: true }.summary(fault).lines() == [
    "3 tests, 0 hints, 0 wrong answers, 0 wasted parts.",
    "A master's repair: you read the fault from its symptoms alone.",
  ]

  expect Scorecard { hints: 1, is_diagnosed: true }.summary(fault).contains("A sound repair")
  expect Scorecard { wrong_answers: 1, is_diagnosed: true }.summary(fault)
    .contains("A sound repair")
  expect Scorecard {}.summary(fault).contains("name the fault")
}
