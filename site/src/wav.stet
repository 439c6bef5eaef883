// Writes a WAV file, in 16-bit stereo.

const bytes_per_frame = 4
const loudest = 32767

pub fn wav_bytes(left: [F32], right: [F32], sample_rate: u32) -> List<u8> {
  require left.size == right.size

  data_size = u32(left.size * bytes_per_frame)
  var bytes = List<u8>()
  bytes.extend("RIFF")
  bytes.put_le32(36 + data_size)
  bytes.extend("WAVEfmt ")
  bytes.put_le32(16)  // The size of the next six fields
  bytes.put_le16(1)   // Uncompressed
  bytes.put_le16(2)   // Channels
  bytes.put_le32(sample_rate)
  bytes.put_le32(sample_rate * bytes_per_frame)
  bytes.put_le16(bytes_per_frame)
  bytes.put_le16(16)  // Bits per sample
  bytes.extend("data")
  bytes.put_le32(data_size)
  for i in 0..left.size {
    bytes.put_le16(quantize(left[i]))
    bytes.put_le16(quantize(right[i]))
  }

  bytes
}

fn quantize(sample: F32) -> u16 {
  u16.wrap((F64(sample) * F64(loudest)).to_int_clamped(-loudest, loudest))
}

expect wav_bytes([1.0, 0.0], [-2.0, 0.0], 8000)[40..] == [8, 0, 0, 0, 255, 127, 1, 128, 0, 0, 0, 0]
