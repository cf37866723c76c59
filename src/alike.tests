import ./bench { Reading, run }
import ./board { Board }
import ./helpers { fault_named }

fn all_readings(board: Board, probe: Probe) -> List<Reading> {
  tests_with(probe).map(test => run(board, test))
}

test "every fault shows, and no two look alike, with either probe" {
  probe = each(Probe.all)
  groups = catalog.group_by(fault => all_readings(Board.with_fault(fault), probe))
  expect not groups.has(all_readings(Board.good(), probe)) and groups.size == catalog.size
}

test "every fault shows without a probe, and only the tone unit's stuck bits need one" {
  tests = tests_with(:counter).filter(test => test is not :pin(_, _))
  groups = catalog.group_by(fault => tests.map(test => symptom(fault, test)))
  expect not groups.has(tests.map(test => run(Board.good(), test)))

  alike = groups.values().filter(group => group.size > 1)
  expect alike.size == 16
  for group in alike {
    expect group.map(fault => fault.part) == [:tone_ram, :tone_latch]
    expect group[0].defect is :stuck(_, _) and group[0].defect == group[1].defect
  }
}

test "a right answer that left two candidates would list both" {
  expect confirmation([fault_named("U6 D2 high"), fault_named("U7 D2 high")], :counter).lines() == [
    "The fault is one of these, and no test can tell which:",
    "  data bit D2 is stuck high in U6, the tone RAM",
    "  data bit D2 is stuck high in U7, the tone latch",
    "Now swap one of their parts, and the other if the board still fails.",
  ]
}

test "faults that looked alike would be the same answer, and would excuse a swap" {
  // This fault isn't in the catalog. It holds the pitch timer's output low, as stopping it does.
  made_up = Fault { part: :tone_timers, defect: :stuck(0, :low) }
  probe = each(Probe.all)
  expect progress([made_up, fault_named("U9 pitch")], probe)
    == "2 candidates are left, and they're the same answer."
  expect explain(made_up, probe).lines()[1..]
    == ["No test can tell that from U9 pitch, so they're the same answer."]
  expect Part.all.filter(part => not is_wasted(part, made_up, probe)) == [:tone_timers]
}
