import codec

// Python's wave module writes these bytes for the same two frames.
test "a file is just what another program would write" {
  expect codec.hex(wav_bytes([1.0, 0.0], [-1.0, 0.0], 8000))
    == "524946462c00000057415645666d74201000000001000200"
      + "401f0000007d0000040010006461746108000000ff7f018000000000"
}
