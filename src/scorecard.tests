import ./helpers { fault_named }

test "swapping the wrong one of the tone RAM and its latch is a waste" {
  (swapped, faulty) = each((Part.tone_ram, "U7"), (Part.tone_latch, "U6"))
  fault = fault_named(each("{faulty} D0 low", "{faulty} A0 A1", "U1 D0 low"))
  card = Scorecard { failed_swaps: [swapped] }
  expect card.summary(fault, each(Probe.all)).contains(", 1 wasted part.\n")
}

test "only an unaided diagnosis is a master's repair" {
  fault = fault_named("U8 blink")
  expect Scorecard { tests: 3, diagnosis: :narrowed }.summary(fault, :counter).lines() == [
    "3 tests, 0 probes, 0 hints, 0 wrong answers, 0 wasted parts.",
    "A master's repair: you read the fault from its symptoms alone.",
  ]

  expect Scorecard { hints: 1, diagnosis: :narrowed }.summary(fault, :counter)
    .contains("A sound repair")
  expect Scorecard { wrong_answers: 1, diagnosis: :narrowed }.summary(fault, :counter)
    .contains("A sound repair")
  expect Scorecard {}.summary(fault, :counter).contains("name the fault")
}

test "the first verdict that applies is given" {
  fault = fault_named("U8 blink")
  var card = Scorecard { probes: 5, hints: 1, failed_swaps: [:tile_ram] }
  expect card.summary(fault, :counter).contains("the shop paid")
  card.diagnosis = :guessed
  expect card.summary(fault, :counter).contains("the shop paid")
  card.failed_swaps = []
  expect card.summary(fault, :counter).contains("that was a guess")
  card.diagnosis = :unnamed
  expect card.summary(fault, :counter).contains("name the fault")
  card.diagnosis = :narrowed
  expect card.summary(fault, :counter).contains("Mended by hunting")
  card.probes = 4
  expect card.summary(fault, :counter).contains("A sound repair")
  card.hints = 0
  expect card.summary(fault, :counter).contains("A master's repair")
}
