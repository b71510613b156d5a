// The bytes of a 16-bit stereo WAV file: a header, and then its frames.
import ./sound { Stereo, sample_rate }

const bytes_per_frame = 4
const header_bytes = 44

// The format counts its bytes in 32 bits.
pub type FrameCount = Int where 0 <= it <= (0xffff_ffff - header_bytes) / bytes_per_frame

// A sample stops short of full scale, so that a player's resampling doesn't clip it either.
type Sample = Int where -32_000 <= it <= 32_000

pub fn header(frames: FrameCount) -> List<u8> {
  claim result.size == 44
  claim result.le32(4) == some(u32(36 + 4 * frames)) and result.le32(40) == some(u32(4 * frames))

  data_bytes = frames * bytes_per_frame
  var out = List<u8>()
  out.extend("RIFF")
  out.put_le32(u32(header_bytes - 8 + data_bytes))
  out.extend("WAVEfmt ")
  out.put_le32(16)  // The size of the fields from here to "data".
  out.put_le16(1)   // Plain PCM.
  out.put_le16(2)   // Channels.
  out.put_le32(u32(sample_rate))
  out.put_le32(u32(sample_rate * bytes_per_frame))
  out.put_le16(u16(bytes_per_frame))
  out.put_le16(16)  // Bits in a sample.
  out.extend("data")
  out.put_le32(u32(data_bytes))
  out
}

pub fn encode(frames: [Stereo]) -> List<u8> {
  claim result.size == 4 * frames.size

  var out = List<u8>()
  for frame in frames {
    out.put_le16(u16.wrap(quantize(frame.left)))
    out.put_le16(u16.wrap(quantize(frame.right)))
  }

  out
}

// Ordinary levels pass unchanged. A bang that lands on a high note is rounded off, and not clipped.
fn quantize(level: F64) -> Sample {
  knee = 0.7
  over = level.abs() - knee
  rounded = if over > 0.0 { (knee + 0.27 * (over / 0.27).tanh()).copysign(level) } else { level }
  (rounded * 32_768.0).round().to_int(-32_000, 32_000) else panic("a sample isn't a number")
}
