import ./faults { Part, catalog }
import ./helpers { broken }

// Hints break their ties by this order.
test "the tests are the memory patterns, and then frames, sounds, timers and probes" {
  kind = each(Probe.all)
  expect tests_with(kind)[..16].map(test => test.command()) == [
    "memory tiles zeros",
    "memory tiles ones",
    "memory tiles checker",
    "memory tiles address",
    "memory sprites zeros",
    "memory sprites ones",
    "memory sprites checker",
    "memory sprites address",
    "frame game",
    "frame later",
    "frame columns",
    "frame rows",
    "frame sprites",
    "sound tune",
    "sound scale",
    "timers",
  ]

  expect tests_with(kind)[16..] == all_pins.map(pin => Test.probe(kind, pin))
}

test "a stuck bit shows only in a pattern that drives it the other way" {
  board = broken("U2 D3 high")
  expect run(board, :memory(:tiles, :zeros)) == :bytes(:zeros, List.filled(256, u8(0x08)))
  expect run(board, :memory(:tiles, :ones)) == run(Board.good(), :memory(:tiles, :ones))
}

test "joined lines slip past a pattern that's the same everywhere" {
  board = broken("U4 A2 A5")
  for pattern in Pattern.all {
    test = Test.memory(:sprites, pattern)
    expect (run(board, test) != run(Board.good(), test)) == (pattern == :address)
  }
}

test "a fault in the bus buffer spoils both memories, and one in a RAM only its own" {
  test = Test.memory(:sprites, :checker)
  expect run(broken("U1 D0 low"), test) != run(Board.good(), test)
  expect run(broken("U2 D0 low"), test) == run(Board.good(), test)
}

test "a stopped video timer shows only in the later frame" {
  board = broken(each("U8 frame", "U8 blink"))
  for screen in Screen.all {
    expect (run(board, :frame(screen)) != run(Board.good(), :frame(screen))) == (screen == :later)
  }
}

// Splits a frame into the scene, and the line of text below it.
fn scene_and_text(board: Board, screen: Screen) -> (List<u8>, List<u8>) {
  :picture(pixels) = run(board, :frame(screen)) else panic("not a picture")
  (copy pixels[..35 * video.width], copy pixels[35 * video.width..])
}

test "the frame timer moves the sprites, and the blink timer changes the bottom line" {
  (first_scene, first_text) = scene_and_text(Board.good(), :game)
  (later_scene, later_text) = scene_and_text(Board.good(), :later)
  expect first_scene != later_scene and first_text != later_text
  expect scene_and_text(broken("U8 frame"), :later) == (first_scene, later_text)
  expect scene_and_text(broken("U8 blink"), :later) == (later_scene, first_text)
}

test "joined lines in the tile latch repeat columns" {
  :picture(good) = run(Board.good(), :frame(:columns)) else panic("not a picture")
  :picture(bad) = run(broken("U3 A0 A1"), :frame(:columns)) else panic("not a picture")
  expect bad[..16] == concat([good[..4], good[..4], good[..4], good[12..16]])
}

fn all_readings(board: Board, kind: Probe) -> List<Reading> {
  tests_with(kind).map(test => run(board, test))
}

test "every fault shows, and no two look alike, with either probe" {
  kind = each(Probe.all)
  groups = catalog.group_by(fault => all_readings(Board.with_fault(fault), kind))
  expect not groups.has(all_readings(Board.good(), kind)) and groups.size == catalog.size
}

test "every fault shows without a probe, and only the tone unit's stuck bits need one" {
  tests = tests_with(:counter).filter(test => test is not :probe(_, _))
  groups = catalog.group_by(fault => tests.map(test => symptom(fault, test)))
  expect not groups.has(tests.map(test => run(Board.good(), test)))

  alike = groups.values().filter(group => group.size > 1)
  expect alike.size == 16
  for group in alike {
    expect group.map(fault => fault.part) == [:tone_ram, :tone_latch]
    expect group[0].defect is :stuck(_, _) and group[0].defect == group[1].defect
  }
}

test "the address pattern names both joined lines, in the way that the manual says" {
  for fault in catalog.filter(fault => fault.part is :bus_buffer | :tile_ram) {
    :joined(lower, higher) = fault.defect else continue
    :bytes(_, bytes) = symptom(fault, :memory(:tiles, :address)) else panic("not bytes")
    expect bytes[0] == 1 << higher and bytes[1..].find(bytes[0]) == (1 << lower) - 1
  }
}

test "a good pin is high for half of the accesses" {
  for pin in all_pins {
    expect run(Board.good(), :probe(:counter, pin))
      == if pin.part is :tone_ram | :tone_latch { :pulses(16, 32) } else { :pulses(128, 256) }
  }
}

// The parts whose pins a fault's own lines reach, from the faulty part on.
fn downstream(fault: Fault) -> List<Part> {
  if fault.defect is :stuck(_, _) {
    if fault.part == :bus_buffer { return copy Part.all[..7] }
    if Memory.all.first_where(memory => memory.ram == fault.part) is some(memory) {
      return [memory.ram, memory.latch]
    }
  } else if Memory.all.first_where(memory => memory.latch == fault.part) is some(memory) {
    return [memory.latch, memory.ram]
  }

  [fault.part]
}

test "a faulty line reads as good until the faulty part, and from there as the manual says" {
  part = each(Part.all)
  for fault in part.faults() {
    for pin in all_pins {
      :pulses(high, accesses) = symptom(fault, :probe(:counter, pin)) else panic("not pulses")
      is_reached = downstream(fault).has(pin.part)
      match (fault.defect, pin.wire) {
        (:stuck(held, level), :data_bit(line)) if is_reached and line == held => expect high
          == if level == :high { accesses } else { 0 }
        (:joined(first, second), :address_line(line))
          if is_reached and (line == first or line == second) => expect 4 * high == accesses
        // The data may come from the wrong cells, but it never passes for a stuck bit.
        (:joined(_, _), :data_bit(_)) => expect 0 < high < accesses
        else => expect 2 * high == accesses
      }
    }
  }
}

test "the lamp probe shows a stuck bit from the faulty part on, and every other line pulses" {
  part = each(Part.all)
  for pin in all_pins {
    expect run(Board.good(), :probe(:lamp, pin)) == :lamp(:pulsing)
    for fault in part.faults() {
      is_reached = downstream(fault).has(pin.part)
      lamp: Lamp = match (fault.defect, pin.wire) {
        (:stuck(held, :low), :data_bit(line)) if is_reached and line == held => :low
        (:stuck(held, :high), :data_bit(line)) if is_reached and line == held => :high
        else => :pulsing
      }

      expect symptom(fault, :probe(:lamp, pin)) == :lamp(lamp)
    }
  }
}

fn is_normal(fault: Fault, test: Test) -> Bool { symptom(fault, test) == run(Board.good(), test) }

test "only the sound is wrong just when the fault is in U6, U7 or U9, as the manual says" {
  for fault in catalog {
    looks_right = Screen.all.all(screen => is_normal(fault, :frame(screen)))
    is_only_sound = looks_right and not is_normal(fault, :sound(:scale))
    expect is_only_sound == (fault.part is :tone_ram | :tone_latch | :tone_timers)
  }
}

test "a recording tells no more faults apart than the meter does" {
  melody = each(Melody.all)
  for _, group in catalog.group_by(fault => symptom(fault, :sound(melody))) {
    expect Set.of(group.map(fault => record(Board.with_fault(fault), melody))).size == 1
  }
}
