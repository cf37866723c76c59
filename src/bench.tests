import ./faults { catalog }
import ./helpers { broken }

// Hints break their ties by this order.
test "the tests are the memory patterns, and then frames, sounds, timers and probes" {
  probe = each(Probe.all)
  expect tests_with(probe)[..16].map(test => test.command()) == [
    "memory tiles zeros",
    "memory tiles ones",
    "memory tiles checker",
    "memory tiles address",
    "memory sprites zeros",
    "memory sprites ones",
    "memory sprites checker",
    "memory sprites address",
    "frame game",
    "frame later",
    "frame columns",
    "frame rows",
    "frame sprites",
    "sound tune",
    "sound scale",
    "timers",
  ]

  expect tests_with(probe)[16..] == all_pins.map(pin => Test.pin(probe, pin))
}

test "a stuck bit shows only in a pattern that drives it the other way" {
  board = broken("U2 D3 high")
  expect run(board, :memory(:tiles, :zeros)) == :bytes(:zeros, List.filled(256, u8(0x08)))
  expect run(board, :memory(:tiles, :ones)) == run(Board.good(), :memory(:tiles, :ones))
}

test "joined lines slip past a pattern that's the same everywhere" {
  board = broken("U4 A2 A5")
  for pattern in Pattern.all {
    test = Test.memory(:sprites, pattern)
    expect (run(board, test) != run(Board.good(), test)) == (pattern == :address)
  }
}

test "a fault in the bus buffer spoils both memories, and one in a RAM only its own" {
  test = Test.memory(:sprites, :checker)
  expect run(broken("U1 D0 low"), test) != run(Board.good(), test)
  expect run(broken("U2 D0 low"), test) == run(Board.good(), test)
}

test "a stopped video timer shows only in the later frame" {
  board = broken(each("U8 frame", "U8 blink"))
  for screen in Screen.all {
    expect (run(board, :frame(screen)) != run(Board.good(), :frame(screen))) == (screen == :later)
  }
}

// Splits a frame into the scene, and the line of text below it.
fn scene_and_text(board: Board, screen: Screen) -> (List<u8>, List<u8>) {
  :picture(pixels) = run(board, :frame(screen)) else panic("not a picture")
  (copy pixels[..35 * video.width], copy pixels[35 * video.width..])
}

test "the frame timer moves the sprites, and the blink timer changes the bottom line" {
  (first_scene, first_text) = scene_and_text(Board.good(), :game)
  (later_scene, later_text) = scene_and_text(Board.good(), :later)
  expect first_scene != later_scene and first_text != later_text
  expect scene_and_text(broken("U8 frame"), :later) == (first_scene, later_text)
  expect scene_and_text(broken("U8 blink"), :later) == (later_scene, first_text)
}

test "joined lines in the tile latch repeat columns" {
  :picture(good) = run(Board.good(), :frame(:columns)) else panic("not a picture")
  :picture(bad) = run(broken("U3 A0 A1"), :frame(:columns)) else panic("not a picture")
  expect bad[..16] == concat([good[..4], good[..4], good[..4], good[12..16]])
}

test "a recording tells no more faults apart than the meter does" {
  melody = each(Melody.all)
  for _, group in catalog.group_by(fault => symptom(fault, :sound(melody))) {
    expect Set.of(group.map(fault => record(Board.with_fault(fault), melody))).size == 1
  }
}
