// Writes the speaker's levels as a WAV file: one channel of 16-bit samples, one per clock cycle.
import ./board { clock_hz }

const sample_bytes = 2

// The loudest level comes to a quarter of the full range, since a square wave is harsh.
const gain = 64

pub fn encode(levels: [u8]) -> List<u8> {
  var format = List<u8>()
  format.put_le16(1)  // The samples aren't compressed.
  format.put_le16(1)  // There's one channel.
  format.put_le32(clock_hz)
  format.put_le32(clock_hz * sample_bytes)
  format.put_le16(sample_bytes)
  format.put_le16(8 * sample_bytes)

  var samples = List<u8>()
  for level in levels { samples.put_le16(u16(level) * gain) }
  chunk("RIFF", concat(["WAVE", chunk("fmt ", format), chunk("data", samples)]))
}

fn chunk(name: Str, contents: [u8]) -> List<u8> {
  concat([name, u32(contents.size).le_bytes(), contents])
}
