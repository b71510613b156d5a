#!/usr/bin/env python3
"""Reads the built program's WAV with Python's own reader, and listens for the shape of the story."""
import array
import math
import os
import subprocess
import wave

printed = subprocess.check_output([os.environ["PROGRAM"], "the baker bought a new hat"], text=True)
lines = printed.splitlines()

with wave.open("gossip.wav") as file:
    assert (file.getnchannels(), file.getsampwidth()) == (2, 2)
    rate = file.getframerate()
    assert os.path.getsize("gossip.wav") == 44 + 4 * file.getnframes()
    samples = array.array("h", file.readframes(file.getnframes()))

ears = {"left": samples[0::2], "right": samples[1::2]}


def level(side, start, seconds):
    heard = ears[side][int(start * rate):int((start + seconds) * rate)]
    return math.sqrt(sum(sample * sample for sample in heard) / len(heard))


def second_of(line):
    minutes, seconds = line.split()[0].split(":")
    return 60 * int(minutes) + int(seconds)


assert max(map(abs, samples)) < 32767, "it clips"
assert max(map(abs, samples[:20] + samples[-20:])) < 30, "it starts or ends with a click"

# The first two neighbors take turns, one in each ear.
assert level("left", second_of(lines[1]) + 1, 0.5) > 3 * level("right", second_of(lines[1]) + 1, 0.5)
assert level("right", second_of(lines[2]) + 1, 0.5) > 3 * level("left", second_of(lines[2]) + 1, 0.5)

for side in ears:
    water = level(side, 0, 1.3)
    mutter = level(side, 1.5, 1.3)
    opera = level(side, second_of(lines[-2]) - 3, 3)
    baker = level(side, len(ears[side]) / rate - 3.2, 1.2)
    assert water > 20, "there's no water"
    assert 3 * water < baker < mutter / 2, "the baker should be small, but heard"
    assert opera > 2 * mutter, "both banks should end at the top of their voices"


# The limiter never reaches full scale, however hard it's driven, so a mix that is too loud shows as
# samples over its knee. A peak may put a few there. Of 200 races, the last two here had
# the highest peak and the most such samples (2% of one second).
knee = 0.7 * 32768
for rumor, seed, *options in [
    ("the baker bought a new hat", 0),
    ("the baker bought a new hat", 0, "--houses", "2"),
    ("the baker bought a new hat", 22),
    ("hat", 12),
]:
    piped = subprocess.run(
        [os.environ["PROGRAM"], rumor, "--seed", str(seed), "-o", "-", *options],
        capture_output=True, check=True)
    race = array.array("h", piped.stdout[44:])
    for ear in race[0::2], race[1::2]:
        for start in range(0, len(ear), rate):
            squashed = sum(abs(sample) > knee for sample in ear[start:start + rate])
            assert squashed < 0.03 * rate, f"{rumor!r}, seed {seed}: too loud at {start // rate} s"

        tops = [at for at, sample in enumerate(ear) if abs(sample) > 31_500]
        assert all(later - at > 2 for at, later in zip(tops, tops[2:])), "a peak is flattened"
