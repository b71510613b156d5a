# Reviews

## 2027-01-07, at c6fd9a6
Two small bugs, both in how text is read. None in `--houses`, the race or the saved file.

### Bugs
**1. A beat that is just "y" is sung as "yuh".** That's how dictionaries split very, city, busy and
Mary, so it's a natural entry.

    tmp/main "she is very rich" --say VER-y        -o a.wav
    tmp/main "she is very rich" --say very=VER-yuh -o b.wav
    tmp/main "she is very rich" --say very=VER-ee  -o c.wav

- Right answer: the second beat has the vowel "ee". README.md says that a beat has "the vowel that its
  own letters suggest", and the program gives y that vowel in `very=VER-ry`.
- What it did: a.wav is byte for byte b.wav, and differs from c.wav, so everyone says "ver-yuh". So it
  is with `CIT-y` in "he left the city". `--beats` prints `VER-y`, and nothing warns of it.

**2. Small capitals are sung as nonsense, and circled letters are dropped.** Both are styles that get
pasted from chats, as 𝐛𝐨𝐥𝐝 does.

    tmp/main --beats "ᴛʜᴇ ʙᴀᴋᴇʀ ʙᴏᴜɢʜᴛ ᴀ ɴᴇᴡ ʜᴀᴛ"
    tmp/main --beats "the baker bought a new ⓗⓐⓣ"

- Right answer: `the BA-ker BOUGHT a NEW HAT` for both. NOTES.md says that typefaces make no
  difference, and keeps one syllable a letter for other scripts. README.md says that an entry matches a
  word whatever its typeface.
- What it did: the first has 21 beats for 7, and the baker says "nawodi bogugudito bolubobowona gu
  midigu woguna". `--say HAT` is refused for "the baker bought a new ʜᴀᴛ", as having no word to go to.
  The second loses its last word, with exit 0 and no warning. An owner might call circled letters
  symbols, which aren't said, but small capitals are Latin letters.

### For the owner to decide
- **Everyday sentences can't always have the whole canal.** This is NOTES.md's open question.
  "Dr Bell & Mrs. Zen paid 3.50" with `--houses 9` passes 8, with exit 0 and a line on standard error.
- **A quick one is hardly a race.** On seeds 1 to 100 of the baker's hat, the left bank won all 100 with
  `--houses 2`, and 90 with `--houses 3`.
- **A second `--phrasebook` replaces the first without a word,** though several `--say` options join.
- **`-o` may name the phrasebook.** `hotel --phrasebook names -o names` replaces it with the WAV.
- **An entry can't tell words apart by an apostrophe,** as README.md says. In "we're were",
  `--say WE-re` changes both, and so would a phrasebook line, in every rumor.
- **"ms" is always a title,** as README.md says, so "10ms" is "ten miz".

### What was tried
- The 23 given cases match. 20 rumors and seeds make the same WAV and libretto as the build from before
  `--houses`.
- 150 random rumors and seeds, half with corrections, at every `--houses` from 2 to 9: the same
  neighbors, phrase and baker, the cackle at the last house and in time, the same file at the usual
  number, exactly N when that's fewer, and a warning just when the canal was cut. Odd values of N.
- The `--beats` line given back, for 240,000 random words from all over Unicode. Numbers, titles, quotes
  and punctuation by hand. Phrasebooks with a byte-order mark, odd line ends or no lines, and from a pipe.
- A WAV of nearly the largest size, 12.4 hours, through a pipe: it matches its header, and took 214 s and
  132 MB. Words of 120 KB, and runs of accents, apostrophes and points, take under a second to read.
- Saving through a link, to a missing folder, and from two runs at once. Interrupting a run keeps the
  old WAV, and leaves a hidden part of the new one beside it.
- Nobody listened to the sound.

### What's called proved
In a scratch copy, every claim was still proved with these three slips together: neighbors counted back
from the bridge, so that `--houses` moves them; a request for more than the usual houses ignored; and
each retelling timed to end at its twist. The real program does none of them. README.md is corrected to
say that those parts are only tested.

## 2027-01-07, a second review, at 6a215a3
Two more small bugs, one in corrections and one in the libretto. None in the race, the mix or the saved
file. The code is as it was for the review above, so its two bugs are still open too.

### Bugs
**1. The usual respellings OH, AH, EYE and YOO are sung with other vowels.** They're how pronouncing
guides write names, which is what a respelling is for. Each row's two entries make the same WAV, byte for
byte, as in:

    tmp/main "Rosa bought a hat" --say Rosa=ROH-za -o a.wav
    tmp/main "Rosa bought a hat" --say Rosa=RAW-za -o b.wav

| Entry | Right vowel, as in | What it did: the same WAV as |
|-|-|-|
| `Rosa=ROH-za` | go | `Rosa=RAW-za` |
| `Ivan=EYE-van` | high | `Ivan=AY-van` |
| `Giovanni=jo-VAH-nee` | car | `Giovanni=jo-VAT-nee` |
| `Hugh=HYOO` | who | `Hugh=HIGH` |
| `Chiara=KYAH-ra` | car | `Chiara=KIH-ra` |

- Why: README.md says that a beat has "the vowel that its own letters suggest". The program has these
  vowels, since `RO`, `IGH`, `VAR` and `HOO` get them.
- `--beats` and the libretto show the letters as typed, so nothing warns of it.
- An owner might let the last two rows go, by "if they suggest several, it has the first". But that y only
  leads into the vowel, as the i of `MIL-lion` does.

**2. The libretto shows no hold on the second beat of "mayn't".** It's a rare word.

    $ tmp/main "mayn't"
    0:06  left   the contessa, nasal      trill    ^^MAYY~~nt
    0:08  left   Marietta, breathless     longer   ^^MAYY~~nt

- Right answer: Marietta's line has more repeated letters than the contessa's. README.md says that "a
  repeated letter is longer", and each retelling has one new exaggeration.
- What it did: the two lines are the same. Some line repeats like this on 16 of seeds 0 to 19 of "she
  mayn't", and on none for "she didn't" or "he isn't".

### For the owner to decide
- **A phrasebook's name is passed over when it has 's.** With README.md's phrasebook, "Siobhan saw
  Siobhan's cat" is `siobhan=shi-VAWN SAW SIO-bhans CAT`, with no warning. It needs a second line.
- **A long question can be raced as a statement.** In "did you know that the baker bought a new hat at the
  market last Tuesday and wore it all the way to the opera with his wife?", the neighbors stop at "way",
  with no rise. Only the baker asks it.
- **`--houses 9` can give 8 where 9 would fit,** since it gives up after 100 races, as NOTES.md says.
  "Mr. Rossi is very quiet, isn't he?" gets 9 with seed 0 and 8 with seed 1, and is cut on 329 of 500 seeds.
- **The libretto drops apostrophes,** so "who're you? she'll say" is printed "whore you? shell say".
- **A phrasebook with CR alone for line ends is ignored if it starts with a comment,** with exit 0.
- **In an unquoted rumor, `--` as a dash ends the options.** `the baker -- yes him -- bought a hat -o x.wav`
  sings "o x, wav", and replaces gossip.wav.

### What was tried
- The sound itself, in 1,900 WAVs of 19 rumors, on canals of every length. Each was as long as planned.
  None reached full scale, the limiter touched at most 2.3% of a second, and the baker was always above
  the water. Of 8,793 new high notes, a pitch tracker put 8,544 within 1.5 semitones of the plan. In the
  other 249, the planned note's harmonics were stronger than those that an octave lower would add.
  Two spectrograms show the trills, holds and cackle. Still, nobody has listened.
- Over a million plans, of phrases from one syllable to 5.1 seconds. All were over within the minute and
  passed five houses or more. In 9,500 rumors and seeds, fewer houses than usual never made a longer file.
- Saving to a named pipe, a socket, a descriptor and the file that standard output goes to. A save that
  fails partway keeps the old WAV and leaves nothing beside it, and a private file stays private.
- Phrasebooks of 10,000 lines (0.01 s) and a million (1 s, 378 MB), and one cut off inside a letter.
- Rumors that look like options, odd seeds and paths, text that isn't UTF-8, contractions, and names in
  other Latin alphabets. "Þór" is read as "mior", much like the small capitals above.
