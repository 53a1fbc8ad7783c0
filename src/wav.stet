// Writes a mono, 16-bit WAV a piece at a time.
import ./sale { Samples, samples_per_second }

pub fn header(samples: Samples) -> List<u8> {
  var bytes = copy "RIFF".bytes
  bytes.put_le32(u32(36 + 2 * samples))
  bytes.extend("WAVEfmt ")
  bytes.put_le32(16)  // The size of this chunk.
  bytes.put_le16(1)   // PCM.
  bytes.put_le16(1)   // One channel.
  bytes.put_le32(samples_per_second)
  bytes.put_le32(2 * samples_per_second)  // Bytes a second.
  bytes.put_le16(2)                       // Bytes a sample.
  bytes.put_le16(16)                      // Bits a sample.
  bytes.extend("data")
  bytes.put_le32(u32(2 * samples))
  bytes
}

// Loud peaks are rounded off, as on an old amplifier, so that no level clips.
pub fn put_sample(edit bytes: List<u8>, level: F64) {
  rounded_off = level / (1.0 + level * level).sqrt()
  sample = (rounded_off * 32_767.0).round().to_int() else panic("a level isn't a number")
  bytes.put_le16(u16.wrap(sample))
}

test "the header describes mono, 16-bit samples at 44,100 a second" {
  bytes = header(3)
  expect bytes[..4] == "RIFF".bytes and bytes[8..16] == "WAVEfmt ".bytes
  expect [4, 16, 24, 28, 40].filter_map(at => bytes.le32(at)) == [42, 16, 44_100, 88_200, 6]
  expect [20, 22, 32, 34].filter_map(at => bytes.le16(at)) == [1, 1, 2, 16]
  expect bytes[36..40] == "data".bytes
}

test "the header of the longest sale still fits its fields" {
  bytes = header(sale.max_samples)
  expect bytes.size == 44
  expect bytes.le32(4) == 4_294_967_294
  expect bytes.le32(40) == 4_294_967_258
}

test "samples are signed, and loud ones don't wrap around" {
  var bytes = List<u8>()
  for level in [0.0, -0.001, 1000.0, -1000.0] { put_sample(edit bytes, level) }
  expect bytes == [0, 0, 0xdf, 0xff, 0xff, 0x7f, 0x01, 0x80]
}
