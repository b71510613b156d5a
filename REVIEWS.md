# Reviews

## 2027-01-07, at c6fd9a6
Two small bugs, both in how text is read. None in `--houses`, the race or the saved file.

### Bugs
**1. A beat that is just "y" is sung as "yuh".** That's how dictionaries split very, city, busy and
Mary, so it's a natural entry.

    tmp/main "she is very rich" --say VER-y        -o a.wav
    tmp/main "she is very rich" --say very=VER-yuh -o b.wav
    tmp/main "she is very rich" --say very=VER-ee  -o c.wav

- Right answer: the second beat has the vowel "ee". README.md says that a beat has "the vowel that its
  own letters suggest", and the program gives y that vowel in `very=VER-ry`.
- What it did: a.wav is byte for byte b.wav, and differs from c.wav, so everyone says "ver-yuh". So it
  is with `CIT-y` in "he left the city". `--beats` prints `VER-y`, and nothing warns of it.

**2. Small capitals are sung as nonsense, and circled letters are dropped.** Both are styles that get
pasted from chats, as 𝐛𝐨𝐥𝐝 does.

    tmp/main --beats "ᴛʜᴇ ʙᴀᴋᴇʀ ʙᴏᴜɢʜᴛ ᴀ ɴᴇᴡ ʜᴀᴛ"
    tmp/main --beats "the baker bought a new ⓗⓐⓣ"

- Right answer: `the BA-ker BOUGHT a NEW HAT` for both. NOTES.md says that typefaces make no
  difference, and keeps one syllable a letter for other scripts. README.md says that an entry matches a
  word whatever its typeface.
- What it did: the first has 21 beats for 7, and the baker says "nawodi bogugudito bolubobowona gu
  midigu woguna". `--say HAT` is refused for "the baker bought a new ʜᴀᴛ", as having no word to go to.
  The second loses its last word, with exit 0 and no warning. An owner might call circled letters
  symbols, which aren't said, but small capitals are Latin letters.

### For the owner to decide
- **Everyday sentences can't always have the whole canal.** This is NOTES.md's open question.
  "Dr Bell & Mrs. Zen paid 3.50" with `--houses 9` passes 8, with exit 0 and a line on standard error.
- **A quick one is hardly a race.** On seeds 1 to 100 of the baker's hat, the left bank won all 100 with
  `--houses 2`, and 90 with `--houses 3`.
- **A second `--phrasebook` replaces the first without a word,** though several `--say` options join.
- **`-o` may name the phrasebook.** `hotel --phrasebook names -o names` replaces it with the WAV.
- **An entry can't tell words apart by an apostrophe,** as README.md says. In "we're were",
  `--say WE-re` changes both, and so would a phrasebook line, in every rumor.
- **"ms" is always a title,** as README.md says, so "10ms" is "ten miz".

### What was tried
- The 23 given cases match. 20 rumors and seeds make the same WAV and libretto as the build from before
  `--houses`.
- 150 random rumors and seeds, half with corrections, at every `--houses` from 2 to 9: the same
  neighbors, phrase and baker, the cackle at the last house and in time, the same file at the usual
  number, exactly N when that's fewer, and a warning just when the canal was cut. Odd values of N.
- The `--beats` line given back, for 240,000 random words from all over Unicode. Numbers, titles, quotes
  and punctuation by hand. Phrasebooks with a byte-order mark, odd line ends or no lines, and from a pipe.
- A WAV of nearly the largest size, 12.4 hours, through a pipe: it matches its header, and took 214 s and
  132 MB. Words of 120 KB, and runs of accents, apostrophes and points, take under a second to read.
- Saving through a link, to a missing folder, and from two runs at once. Interrupting a run keeps the
  old WAV, and leaves a hidden part of the new one beside it.
- Nobody listened to the sound.

### What's called proved
In a scratch copy, every claim was still proved with these three slips together: neighbors counted back
from the bridge, so that `--houses` moves them; a request for more than the usual houses ignored; and
each retelling timed to end at its twist. The real program does none of them. README.md is corrected to
say that those parts are only tested.
