import ./helpers { broken }

fn listen(fresh: Board, score: [u8]) -> List<Note> {
  var board = copy fresh
  board.load(:tone, score)
  measure(play(board))
}

test "the meter hears every pitch as it was written" {
  for first in 0..256 by beat_count {
    pitches = List.filled_by(beat_count, beat => u8(first + beat))
    notes = listen(Board.good(), pitches.flat_map(pitch => [pitch, 200]))
    expect notes.map(note => note.hz) == pitches.map(pitch => 8 * Int(pitch))
  }
}

test "a good board plays each note at its loudness, and lets it fade" {
  score = each(Melody.all).score()
  for beat, note in listen(Board.good(), score) {
    expect note.loudness == score[2 * beat + 1] and 0 < note.fades_to < note.loudness
  }
}

test "each stopped timer has a sound of its own" {
  score = Melody.tune.score()
  expect listen(broken("U9 pitch"), score).all(note => note == Note {})
  expect listen(broken("U9 fade"), score).all(note => note.fades_to == note.loudness > 0)
  expect listen(broken("U9 tempo"), score).all(note => note.hz == 440)
}

test "joined lines repeat the last note written in the RAM, and the first in the latch" {
  score = Melody.scale.score()
  expect listen(broken("U6 A1 A2"), score)[..4].map(note => note.hz) == [360, 360, 360, 480]
  expect listen(broken("U7 A1 A2"), score)[..4].map(note => note.hz) == [120, 120, 120, 480]
}

test "the meter counts a beat's pulses, and takes the height of the first and the last" {
  expect measure_beat([0, 9, 8, 0, 7, 0, 0, 5, 4]) == Note { hz: 24, loudness: 9, fades_to: 5 }
  expect measure_beat([0, 0]) == Note {}
}
