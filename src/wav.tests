test "the header describes 16-bit stereo at 24 kHz" {
  expect header(3) == concat([
    "RIFF",
    [48, 0, 0, 0],
    "WAVEfmt ",
    [16, 0, 0, 0, 1, 0, 2, 0],
    [0xc0, 0x5d, 0, 0, 0x00, 0x77, 0x01, 0, 4, 0, 16, 0],
    "data",
    [12, 0, 0, 0],
  ])
}

test "a frame is the left sample and then the right, low byte first" {
  expect encode([Stereo { left: 0.5, right: -0.25 }]) == [0x00, 0x40, 0x00, 0xe0]
}

test "a level under the knee isn't touched" (sample: i16) {
  if Int(sample).abs() < 22_937 { expect quantize(F64(sample) / 32_768.0) == sample }
}

test "a louder level is never a smaller sample, and never reaches full scale" (thousandths: i16) {
  level = F64(thousandths) / 1000.0
  expect -32_000 < quantize(level) <= quantize(level + 0.001) < 32_000
}
