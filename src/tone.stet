// The tone unit, which plays whatever it fetches from the tone RAM, and the meter that listens to
// it.
//
// The RAM has 16 notes of two bytes: a pitch in steps of 8 Hz, and then a loudness. A pitch of 0 is
// a rest.
import ./board { Board, clock_hz }
import ./faults { Timer }

pub const beat_count = 16
pub const beat_cycles = Timer.tempo.period
pub const hz_step = clock_hz / beat_cycles

pub type Melody = tune | scale

// The game's jingle, in A minor.
const tune_pitches: [u8; beat_count] = [
  55, 65, 82, 110, 104, 82, 62, 104, 131, 82, 65, 131, 123, 98, 82, 110,
]

// Returns what the processor writes to the tone RAM.
pub fn Melody.score(self) -> List<u8> {
  var score = List<u8>()
  for beat in 0..beat_count {
    score.extend(match self {
      :tune => [tune_pitches[beat], if beat % 4 == 0 { 0xf0 } else { 0x8f }]
      // Pitch and loudness run opposite ways, and each of their bits is both high and low.
      :scale => [u8(15 * (beat + 1)), u8(255 - 15 * beat)]
    })
  }

  score
}

// Returns the speaker's level in each clock cycle: a square wave that fades until the next note.
pub fn play(board: Board) -> List<u8> {
  claim result.size == 16_000
  claim every cycle, sample in result {
    sample == if phase_at(board, cycle) >= 500 { level_at(board, cycle) } else { 0 }
  }

  var samples = List.filled(beat_count * beat_cycles, u8(0))
  var beat = 0, phase = 0
  var pitch = board.fetch(:tone, 0), level = board.fetch(:tone, 1)
  for cycle, edit sample in samples {
    invariant beat == beat_at(board, cycle) and pitch == note_byte(board, cycle, 0)
    invariant phase == phase_at(board, cycle) and level == level_at(board, cycle)
    invariant every earlier in 0..cycle {
      samples[earlier] == if phase_at(board, earlier) >= 500 { level_at(board, earlier) } else { 0 }
    }

    sample = if phase >= beat_cycles / 2 { level } else { 0 }
    if board.ticks(:pitch, cycle) { phase = (phase + pitch) % beat_cycles }
    if board.ticks(:fade, cycle) { level -= level / 8 }
    if board.ticks(:tempo, cycle) {
      beat = (beat + 1) % beat_count
      phase = 0
      pitch = board.fetch(:tone, u8(2 * beat))
      level = board.fetch(:tone, u8(2 * beat + 1))
    }
  }

  samples
}

// The next four say what the unit is doing as a cycle starts, in terms of nothing but the bytes
// that it fetches and the ticks that it gets.
spec fn beat_at(board: Board, cycle: Size) -> Int {
  claim 0 <= result < 16

  if cycle == 0 { return 0 }
  (beat_at(board, cycle - 1) + Int(board.ticks(:tempo, cycle - 1))) % 16
}

spec fn note_byte(board: Board, cycle: Size, offset: Int) -> u8 {
  require 0 <= offset <= 1

  board.fetch(:tone, u8(2 * beat_at(board, cycle) + offset))
}

spec fn phase_at(board: Board, cycle: Size) -> Int {
  if cycle == 0 or board.ticks(:tempo, cycle - 1) { return 0 }
  phase = phase_at(board, cycle - 1)
  if board.ticks(:pitch, cycle - 1) {
    (phase + note_byte(board, cycle - 1, 0)) % 1000
  } else {
    phase
  }
}

spec fn level_at(board: Board, cycle: Size) -> u8 {
  if cycle == 0 or board.ticks(:tempo, cycle - 1) { return note_byte(board, cycle, 1) }
  level = level_at(board, cycle - 1)
  if board.ticks(:fade, cycle - 1) { level - level / 8 } else { level }
}

// What the meter hears in one beat: how fast the pulses come, and how tall the first and last are.
pub data Note { hz: Int = 0, loudness: u8 = 0, fades_to: u8 = 0 }

pub fn measure(samples: [u8]) -> List<Note> {
  samples.chunks(beat_cycles).map(beat => measure_beat(beat))
}

fn measure_beat(samples: [u8]) -> Note {
  var note = Note {}, previous = u8(0)
  for sample in samples {
    if previous == 0 and sample != 0 {
      if note.hz == 0 { note.loudness = sample }
      note.hz += hz_step
      note.fades_to = sample
    }

    previous = sample
  }

  note
}
