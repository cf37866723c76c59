import ./helpers { fault_named, pin_named }

test "every test can be run by its command, and the help names its words" {
  probe = each(Probe.all)
  for test in tests_with(probe) {
    expect parse(test.command(), probe) == :run(test)
    expect parse("good {test.command()}", probe) == :run_good(test)
    expect parse("try U8 frame on {test.command()}", probe)
      == :run_with(fault_named("U8 frame"), test)
    if test is not :pin(_, _) {
      expect test.command().words().all(word => help(probe).contains(word))
    }
  }

  expect help(probe).contains("probe PART LINE")
}

test "each other command means what it says" {
  expect ["hint", "suspects", "manual", "help", "?", "give up", "quit", "exit"].map(
    line => parse(line, :counter)
  ) == [:hint, :suspects, :manual, :help, :help, :give_up, :quit, :quit]
  for part in Part.all { expect parse("swap {part.label}", :counter) == :swap(part) }
  for fault in faults.catalog {
    expect parse("answer {fault.code()}", :counter) == :answer(fault)
  }
}

test "case and spacing don't matter" {
  expect parse("  Try u2  D3 HIGH on\tTimers ", :counter)
    == :run_with(fault_named("U2 D3 high"), :timers)
  expect parse(each("PROBE u2 a5", " probe  U2\tA5 "), :counter)
    == :run(:pin(:counter, pin_named("U2 A5")))
}

test "a mistake is named" {
  expect parse(each("", "dance", "quit now"), :counter) fails :unknown_command
  expect parse(
    each("good", "memory tiles", "memory tone ones", "try U8 frame on"),
    :counter,
  ) fails :unknown_test
  expect parse(
    each("answer", "answer U2", "try on timers", "try U2 D9 low on timers"),
    :counter,
  ) fails :unknown_fault
  expect parse(each("swap", "swap U10", "swap U1 U2"), :counter) fails :unknown_part
  expect parse("try U8 frame timers", :counter) fails :incomplete_try
}

test "anything but a pin after `probe` gets the advice on probes" {
  before = each("", "good ", "try U2 D3 high on ")
  after =
    each("", "U3", "A5 U3", "U6 A5", "U7 A7", "U8 D0", "U9 fade", "U2 D8", "U2 A1 A2", "U2 A01")
  expect parse("{before}probe {after}", each(Probe.all)) fails :unknown_pin
}
