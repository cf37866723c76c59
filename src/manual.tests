// What manual.txt says, and that the board does as it says.
import server/scenarios
import ./bench { Test, run, symptom }
import ./board { Board, Memory }
import ./faults { Fault, Part, catalog }
import ./probing { Activity, all_pins }
import ./screens { Screen }
import ./session { Session }
import ./tone { Melody }
import ./transcripts/play { check_job, mended_picture }

const manual: Str = embed "manual.txt"

test "the manual names every part and timer" {
  var session = Session.new(1, :plain, :counter)
  text = session.respond("manual").text
  expect Part.all.all(part => text.contains(part.label))
  expect faults.Timer.all.all(timer => text.contains(timer.name))
}

// A stuck bit in U6 and the same one in U7 are different answers, though they sound the same.
test "when only the sound is wrong, the manual says to tell U6 from U7 with the probe" {
  expect manual.contains("If only the sound is wrong") and manual.contains("USING THE PROBE")
  expect manual.contains("sounds the same in U6 and U7. Probe it at U6 to tell which.\n")

  // It leaves answers for the bench to judge, so it can't promise that a wrong one counts.
  expect not manual.contains("answer")
}

test "the manual's section on the probe says what the lamp probe shows" {
  (_, some(section)) = manual.cut_text("USING THE PROBE") else panic("no such section")
  for words in ["--probe lamp", "`Steady low.`", "`Steady high.`", "`Pulsing.`"] {
    expect section.contains(words)
  }
}

fn is_normal(fault: Fault, test: Test) -> Bool { symptom(fault, test) == run(Board.good(), test) }

test "only the sound is wrong just when the fault is in U6, U7 or U9, as the manual says" {
  for fault in catalog {
    looks_right = Screen.all.all(screen => is_normal(fault, :frame(screen)))
    is_only_sound = looks_right and not is_normal(fault, :sound(:scale))
    expect is_only_sound == (fault.part is :tone_ram | :tone_latch | :tone_timers)
  }
}

// The pitch below which the manual says not to trust `loud`, if it gives one.
fn manuals_lowest_hz() -> Int? {
  rest = try manual.cut_text("a note that's heard below ").1
  rest.cut_text(" Hz").0.to_int()
}

// What a value is off by, if its bit of this worth is stuck at this level.
fn off_by(value: Int, worth: Int, level: faults.Level) -> Int {
  (Int(level == :high) - value / worth % 2) * worth
}

test "what the manual says of a stuck bit is true of every note" {
  (part, melody) = (each(Part.bus_buffer, Part.tone_ram, Part.tone_latch), each(Melody.all))
  (line, level) = (each(0..8), each(faults.Level.all))
  reading = symptom(Fault { part, defect: :stuck(line, level) }, :sound(melody))
  :notes(_, notes) = reading else panic("not notes")
  expect notes.size == 16

  score = melody.score()
  for beat, note in notes {
    (pitch, loudness) = (Int(score[2 * beat]), Int(score[2 * beat + 1]))
    expect note.hz == 8 * (pitch + off_by(pitch, 1 << line, level))

    by_the_rule = loudness + off_by(loudness, 1 << line, level)
    if manuals_lowest_hz() is some(lowest) and note.hz < lowest {
      expect Int(note.loudness) < by_the_rule
    } else {
      expect Int(note.loudness) == by_the_rule
    }
  }
}

test "a very low note reads too quiet, and the manual warns of that" with scenarios {
  check_job("--job 66", ["sound tune", "manual", "probe U6 D6", "answer U6 D6 low", "swap U6"], """
    [sound tune, on your board]
              written           heard          pitch (o written, # heard)
      beat    Hz  loud     Hz  loud  fades to
         0   440   240    440   176        71  |      #                         |
         1   520   143      8    86        86  |#       o                       |
         2   656   143    144   143        59  |  #       o                     |
         3   880   143    368   143        59  |     #       o                  |
         4   832   240    320   176        71  |     #       o                  |
         5   656   143    144   143        59  |  #       o                     |
         6   496   143    496   143        59  |       #                        |
         7   832   143    320   143        59  |     #       o                  |
         8  1048   240   1048   176        71  |                #               |
         9   656   143    144   143        59  |  #       o                     |
        10   520   143      8    86        86  |#       o                       |
        11  1048   143   1048   143        59  |                #               |
        12   984   240    472   176        71  |       #       o                |
        13   784   143    272   143        59  |    #       o                   |
        14   656   143    144   143        59  |  #       o                     |
        15   880   143    368   143        59  |     #       o                  |
    Differs from a good board. 3 candidates are left.

    {manual.trim_end()}

    [probe U6 D6, on your board]
    Steady low: high for 0 of 32 accesses.
    Differs from a good board. 2 candidates are left.

    Right! The fault: data bit D6 is stuck low in U6, the tone RAM.
    Now swap the part.

    {mended_picture()}
    You fit a new tone RAM at U6, and the board passes every test.
    The fault: data bit D6 is stuck low in U6, the tone RAM.
    1 test, 1 probe, 0 hints, 0 wrong answers, 0 wasted parts.
    Mended, but that was a guess. Narrow it to one candidate before you answer.
    """)

  expect manual.contains("""
    Then find the lines.
      - A stuck bit makes every wrong value off by the same power of two. `zeros`
        shows one that's stuck high, and `ones` one that's stuck low.
      - In a sound test, that holds for `loud`, and for pitch in steps of 8 Hz. But
        a note that's heard below 40 Hz fades before its first pulse, so its `loud`
        reads too low. Go by the other notes.
      - Joined lines
    """)
}

test "the address pattern names both joined lines, in the way that the manual says" {
  for fault in catalog.filter(fault => fault.part is :bus_buffer | :tile_ram) {
    :joined(lower, higher) = fault.defect else continue
    :bytes(_, bytes) = symptom(fault, :memory(:tiles, :address)) else panic("not bytes")
    expect bytes[0] == 1 << higher and bytes[1..].find(bytes[0]) == (1 << lower) - 1
  }
}

test "a good pin is high for half of the accesses" {
  for pin in all_pins {
    expect run(Board.good(), :pin(:counter, pin))
      == if pin.part is :tone_ram | :tone_latch { :pulses(16, 32) } else { :pulses(128, 256) }
  }
}

// The parts whose pins a fault's own lines reach, from the faulty part on.
fn downstream(fault: Fault) -> List<Part> {
  if fault.defect is :stuck(_, _) {
    if fault.part == :bus_buffer { return copy Part.all[..7] }
    if Memory.all.first_where(memory => memory.ram == fault.part) is some(memory) {
      return [memory.ram, memory.latch]
    }
  } else if Memory.all.first_where(memory => memory.latch == fault.part) is some(memory) {
    return [memory.latch, memory.ram]
  }

  [fault.part]
}

test "a faulty line reads as good until the faulty part, and from there as the manual says" {
  part = each(Part.all)
  for fault in part.faults() {
    for pin in all_pins {
      :pulses(high, accesses) = symptom(fault, :pin(:counter, pin)) else panic("not pulses")
      is_reached = downstream(fault).has(pin.part)
      match (fault.defect, pin.wire) {
        (:stuck(held, level), :data_bit(line)) if is_reached and line == held => expect high
          == if level == :high { accesses } else { 0 }
        (:joined(first, second), :address_line(line))
          if is_reached and (line == first or line == second) => expect 4 * high == accesses
        // The data may come from the wrong cells, but it never passes for a stuck bit.
        (:joined(_, _), :data_bit(_)) => expect 0 < high < accesses
        else => expect 2 * high == accesses
      }
    }
  }
}

test "the lamp probe shows a stuck bit from the faulty part on, and every other line pulses" {
  part = each(Part.all)
  for pin in all_pins {
    expect run(Board.good(), :pin(:lamp, pin)) == :activity(:pulsing)
    for fault in part.faults() {
      is_reached = downstream(fault).has(pin.part)
      activity: Activity = match (fault.defect, pin.wire) {
        (:stuck(held, :low), :data_bit(line)) if is_reached and line == held => :low
        (:stuck(held, :high), :data_bit(line)) if is_reached and line == held => :high
        else => :pulsing
      }

      expect symptom(fault, :pin(:lamp, pin)) == :activity(activity)
    }
  }
}
