// Following a signal with the counter probe, which is the default.
import server/scenarios
import ./play { check_job, mended_picture }

test "the counter probe can be asked for by name" with scenarios {
  commands = ["probe U7 D2", "probe U6 D2", "good probe U7 D2", "quit"]
  check_job("--job 20 --probe counter", commands, """
    [probe U7 D2, on your board]
    Steady low: high for 0 of 32 accesses.
    Differs from a good board. 3 candidates are left.

    [probe U6 D2, on your board]
    Pulsing: high for 16 of 32 accesses.
    Same as a good board. 1 candidate is left.

    [probe U7 D2, on a good board]
    Pulsing: high for 16 of 32 accesses.

    The board is still broken. Run with --job 20 to start on it again.
    """)
}

test "joined lines are traced from the latch to the RAM" with scenarios {
  commands = [
    "probe U3 A5",
    "PROBE u2 a5",
    "probe U1 A5",
    "probe U3 A3",
    "good probe U3 A5",
    "try U2 A3 A5 on probe U3 A5",
    "try U2 A3 A5 on probe U2 A5",
    "try U2 A0 A5 on probe U3 D0",
    "suspects",
  ]
  check_job("--job 12", commands, """
    [probe U3 A5, on your board]
    Pulsing: high for 64 of 256 accesses.
    Differs from a good board. 7 candidates are left.

    [probe U2 A5, on your board]
    Pulsing: high for 64 of 256 accesses.
    Differs from a good board. 7 candidates are left.

    [probe U1 A5, on your board]
    Pulsing: high for 128 of 256 accesses.
    Same as a good board. 7 candidates are left.

    [probe U3 A3, on your board]
    Pulsing: high for 64 of 256 accesses.
    Differs from a good board. 1 candidate is left.

    [probe U3 A5, on a good board]
    Pulsing: high for 128 of 256 accesses.

    [probe U3 A5, on a board with U2 A3 A5]
    Pulsing: high for 128 of 256 accesses.

    [probe U2 A5, on a board with U2 A3 A5]
    Pulsing: high for 64 of 256 accesses.

    [probe U3 D0, on a board with U2 A0 A5]
    Pulsing: high for 192 of 256 accesses.

    1 candidate is left.
      U3 tile latch    U3 A3 A5

    The board is still broken. Run with --job 12 to start on it again.
    """)
}

test "lines that are joined in the bus buffer leave junk for the probe to find" with scenarios {
  commands = ["probe U1 D1", "probe U2 A3", "probe U2 D1", "probe U7 D0", "probe U1 A3", "give up"]
  check_job("--job 21", commands, """
    [probe U1 D1, on your board]
    Pulsing: high for 128 of 256 accesses.
    Same as a good board. 275 candidates are left.

    [probe U2 A3, on your board]
    Pulsing: high for 128 of 256 accesses.
    Same as a good board. 261 candidates are left.

    [probe U2 D1, on your board]
    Pulsing: high for 143 of 256 accesses.
    Differs from a good board. 5 candidates are left.

    [probe U7 D0, on your board]
    Pulsing: high for 17 of 32 accesses.
    Differs from a good board. 1 candidate is left.

    [probe U1 A3, on your board]
    Pulsing: high for 64 of 256 accesses.
    Differs from a good board. 1 candidate is left.

    The fault: address lines A3 and A5 are joined in U1, the bus buffer.
    """)
}

test "a probe of no pin costs nothing, and probes alone can find a fault" with scenarios {
  commands = [
    "probe",
    "probe U3",
    "probe U6 A5",
    "probe U9 fade",
    "probe U2 D8",
    "probe U2 A1 A2",
    "good probe U8 D0",
    "try U2 D3 high on probe U7 A7",
    "probe U7 A4",
    "probe U4 A0",
    "probe U5 A0",
    "probe U4 A2",
    "hint",
    "answer U4 A0 A2",
    "swap U4",
  ]
  check_job("--job 23", commands, """
    Name a part from U1 to U7 and one of its lines, as in `probe U3 A5`.

    Name a part from U1 to U7 and one of its lines, as in `probe U3 A5`.

    Name a part from U1 to U7 and one of its lines, as in `probe U3 A5`.

    Name a part from U1 to U7 and one of its lines, as in `probe U3 A5`.

    Name a part from U1 to U7 and one of its lines, as in `probe U3 A5`.

    Name a part from U1 to U7 and one of its lines, as in `probe U3 A5`.

    Name a part from U1 to U7 and one of its lines, as in `probe U3 A5`.

    Name a part from U1 to U7 and one of its lines, as in `probe U3 A5`.

    [probe U7 A4, on your board]
    Pulsing: high for 16 of 32 accesses.
    Same as a good board. 273 candidates are left.

    [probe U4 A0, on your board]
    Pulsing: high for 64 of 256 accesses.
    Differs from a good board. 14 candidates are left.

    [probe U5 A0, on your board]
    Pulsing: high for 128 of 256 accesses.
    Same as a good board. 7 candidates are left.

    [probe U4 A2, on your board]
    Pulsing: high for 64 of 256 accesses.
    Differs from a good board. 1 candidate is left.

    No test can narrow it down further. Type `suspects` to see what's left.

    Right! The fault: address lines A0 and A2 are joined in U4, the sprite RAM.
    Now swap the part.

    {mended_picture()}
    You fit a new sprite RAM at U4, and the board passes every test.
    The fault: address lines A0 and A2 are joined in U4, the sprite RAM.
    0 tests, 4 probes, 0 hints, 0 wrong answers, 0 wasted parts.
    A master's repair: you read the fault from its symptoms alone.
    """)
}
