import ./helpers { fault_named, pin_named }

test "some job has each fault, and no job has any other" {
  expect Set.of(List.filled_by(10_000, number => fault_for(number))) == Set.of(catalog)
}

fn codes(job: Job) -> List<Text> { job.candidates.map(fault => fault.code()) }

test "each test narrows the candidates, even one that passes" {
  var job = Job.new(fault_named("U2 D3 high"), each(Probe.all))
  _ = job.run(:memory(:tiles, :zeros))
  expect codes(job) == ["U1 D3 high", "U2 D3 high"]
  _ = job.run(:memory(:sprites, :zeros))
  expect codes(job) == ["U2 D3 high"]
}

test "a wrong answer rules out just that fault" {
  var job = Job.new(fault_named("U9 fade"), each(Probe.all))
  expect not job.answer(fault_named("U6 D1 low"))
  expect catalog.filter(fault => not job.candidates.has(fault)).map(fault => fault.code())
    == ["U6 D1 low"]
}

test "only a new part in the faulty place mends the board" {
  (part, probe) = (each(Part.all), each(Probe.all))
  for fault in catalog { expect mends(part, fault, probe) == (part == fault.part) }
}

test "a swap that doesn't help rules out that part" {
  var job = Job.new(fault_named("U9 fade"), each(Probe.all))
  expect job.swap(:tile_ram) is none
  expect job.candidates == catalog.filter(fault => fault.part != :tile_ram)
}

test "every fault makes a job, which its own part mends" {
  probe = each(Probe.all)
  for fault in catalog {
    var job = Job.new(fault, probe)
    job.candidates = [fault]  // Trying the swap on all of them each time would be slow.
    expect job.swap(fault.part) == Repair { fault, board: Board.good() }
  }
}

test "a stuck bit in the tone RAM and the same one in its latch are different answers" {
  var job = Job.new(fault_named("U7 D1 low"), each(Probe.all))
  expect not job.answer(fault_named("U6 D1 low"))
  expect job.answer(fault_named("U7 D1 low"))
  expect codes(job) == ["U7 D1 low"]
}

test "joined lines get past the lamp probe, so it can't rule them in or out" {
  var job = Job.new(fault_named("U3 A3 A5"), :lamp)
  expect job.run(:pin(:lamp, pin_named("U3 A5"))) == :activity(:pulsing)
  expect job.candidates == catalog
}
