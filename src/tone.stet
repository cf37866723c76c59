// The tone unit, which plays whatever it fetches from the tone RAM, and the meter that listens to
// it.
//
// The RAM has 16 notes of two bytes: a pitch in steps of 8 Hz, and then a loudness. A pitch of 0 is
// a rest.
import ./board { Board, clock_hz }
import ./faults { Timer }

pub const beat_count = 16
pub const beat_cycles = Timer.tempo.period
pub const hz_step = clock_hz / beat_cycles

pub type Melody = tune | scale

// The game's jingle, in A minor.
const tune_pitches: [u8; beat_count] = [
  55, 65, 82, 110, 104, 82, 62, 104, 131, 82, 65, 131, 123, 98, 82, 110,
]

// Returns what the processor writes to the tone RAM.
pub fn Melody.score(self) -> List<u8> {
  var score = List<u8>()
  for beat in 0..beat_count {
    score.extend(match self {
      :tune => [tune_pitches[beat], if beat % 4 == 0 { 0xf0 } else { 0x8f }]
      // Pitch and loudness run opposite ways, and each of their bits is both high and low.
      :scale => [u8(15 * (beat + 1)), u8(255 - 15 * beat)]
    })
  }

  score
}

// Returns the speaker's level in each clock cycle: a square wave that fades until the next note.
pub fn play(board: Board) -> List<u8> {
  var samples = List.filled(beat_count * beat_cycles, u8(0))
  var beat = 0, phase = 0
  var pitch = board.fetch(:tone, 0), level = board.fetch(:tone, 1)
  for cycle, edit sample in samples {
    sample = if phase >= beat_cycles / 2 { level } else { 0 }
    if board.ticks(:pitch, cycle) { phase = (phase + pitch) % beat_cycles }
    if board.ticks(:fade, cycle) { level -= level / 8 }
    if board.ticks(:tempo, cycle) {
      beat = (beat + 1) % beat_count
      phase = 0
      pitch = board.fetch(:tone, u8(2 * beat))
      level = board.fetch(:tone, u8(2 * beat + 1))
    }
  }

  samples
}

// What the meter hears in one beat: how fast the pulses come, and how tall the first and last are.
pub data Note { hz: Int = 0, loudness: u8 = 0, fades_to: u8 = 0 }

pub fn measure(samples: [u8]) -> List<Note> {
  samples.chunks(beat_cycles).map(beat => measure_beat(beat))
}

fn measure_beat(samples: [u8]) -> Note {
  var note = Note {}, previous = u8(0)
  for sample in samples {
    if previous == 0 and sample != 0 {
      if note.hz == 0 { note.loudness = sample }
      note.hz += hz_step
      note.fades_to = sample
    }

    previous = sample
  }

  note
}
