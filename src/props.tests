import ./ears

test "a shutter bangs at once, and is quiet before the neighbor speaks" (seed: u32) {
  var rng = random.new(seed)
  clip = shutter(0.4, edit rng)
  expect 0.2 < ears.peak(ears.between(clip, 0, 10)) and ears.peak(clip) < 1.0
  expect ears.peak(ears.between(clip, 400, shutter_ms)) < 0.001
}

test "a wave comes and goes without a click" (seed: u32) {
  var rng = random.new(seed)
  clip = lap(0.1, edit rng)
  expect ears.level(ears.between(clip, 200, 700)) > 0.005
  expect ears.peak(clip[..24]) < 0.0001 and ears.peak(clip.last_items(24)) < 0.0001
}
