import ./helpers { fault_named, pin_named }

test "every test can be run by its command, and the help names its words" {
  for test in tests_with(:counter) {
    expect parse(test.command()) == :run(test)
    expect parse("good {test.command()}") == :run_good(test)
    if test is not :probe(_, _) {
      expect test.command().words().all(word => help.contains(word))
    }
  }

  expect help.contains("probe PART LINE")
}

test "each other command means what it says" {
  expect ["hint", "suspects", "manual", "help", "?", "give up", "quit", "exit"].map(
    line => parse(line)
  ) == [:hint, :suspects, :manual, :help, :help, :give_up, :quit, :quit]
  for part in Part.all { expect parse("swap {part.label}") == :swap(part) }
  for fault in faults.catalog { expect parse("answer {fault.code()}") == :answer(fault) }
}

test "case and spacing don't matter" {
  expect parse("  Try u2  D3 HIGH on\tTimers ") == :run_with(fault_named("U2 D3 high"), :timers)
  expect parse(each("PROBE u2 a5", " probe  U2\tA5 ")) == :run(:probe(:counter, pin_named("U2 A5")))
}

test "a mistake is named" {
  expect parse(each("", "dance", "quit now")) fails :unknown_command
  expect parse(
    each("good", "memory tiles", "memory tone ones", "try U8 frame on")
  ) fails :unknown_test
  expect parse(
    each("answer", "answer U2", "try on timers", "try U2 D9 low on timers")
  ) fails :unknown_fault
  expect parse(each("swap", "swap U10", "swap U1 U2")) fails :unknown_part
  expect parse("try U8 frame timers") fails :incomplete_try
}

test "anything but a pin after `probe` gets the advice on probes" {
  before = each("", "good ", "try U2 D3 high on ")
  after =
    each("", "U3", "A5 U3", "U6 A5", "U7 A7", "U8 D0", "U9 fade", "U2 D8", "U2 A1 A2", "U2 A01")
  expect parse("{before}probe {after}") fails :unknown_pin
}
