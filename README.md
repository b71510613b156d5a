# Gossip Down Both Banks

This command turns a harmless sentence into a WAV of wordless neighbors racing it down both sides of a
Venetian canal. Shutters bang, each listener gasps and passes it on higher, longer or with a trill, and
within a minute the mutter has become two competing operas. The first bank to the bridge gets a cackle.
Then the baker, very small, says what actually happened.

## Your first WAV
Run `stet build` in this folder, and then give the program a rumor:

    $ tmp/main "the baker bought a new hat"
    0:01         a passerby               mutters  the baker bought a new hat
    0:03  left   Don Piero, hooting       trill    the baker bought a new ha~t
    0:05  right  the contessa, nasal      trill    the ba~~ker bought a new hat
    0:08  left   Zanetto, reedy           longer   the baker bought a neww ha~t
    0:10  right  the fishwife, gravelly   longer   the ba~~ker bought a new haaat
    0:13  left   Nonno Momolo, ancient    higher   the baker bought a neww ^HA~T
    0:15  right  the diva, brassy         higher   the ba~~ker bought a new ^^HAAAT
    0:17  left   the postman, breathless  longer   the baker bouuuught a neww ^HA~T
    0:19  right  the widow Zen, tearful   longer   the ba~~ker bouuuuught a new ^^HAAAT
    0:21  left   the notary, nasal        trill    the ba~~~ker bouuuught a neww ^HA~T
    0:23  right  Siora Lucrezia, booming  trill    the ba~~ker bouuuuught a new ^^HAAA~~~~T
    0:28  left   the coalman, gravelly    higher   the ba~~~ker ^^^BOUUUUGHT a neww ^HA~T
    0:29  right  the abbess, hooting      higher   the ba~~ker ^^^BOUUUUUGHT a new ^^HAAA~~~~T
    0:34  left   the gondolier, brassy    higher   the ba~~~ker ^^^BOUUUUGHT a ^^^^NEWW ^HA~T
    0:35  right  Zia Bice, reedy          higher   the ^^^^BA~~ker ^^^BOUUUUUGHT a new ^^HAAA~~~~T
    0:40  left   poor Alvise, tearful     higher   the ^^^^^BA~~~ker ^^^BOUUUUGHT a ^^^^NEWW ^HA~T
    0:41  right  Nonna Orsola, ancient    longer   the ^^^^BA~~ker ^^^BOUUUUUGHT a newwwwww ^^HAAA~~~~T
    0:47  left   the admiral, booming     longer   the ^^^^^BA~~~ker ^^^BOUUUUGHT a ^^^^NEWW ^HAAAAAAA~T
    0:48  right  Marietta, breathless     higher   the ^^^^BA~~ker ^^^BOUUUUUGHT a newwwwww ^^^^^^HAAA~~~~T
    0:53  left   the admiral              cackles  (first to the bridge)
    0:58         the baker, very small             the baker bought a new hat

That saves gossip.wav, replacing any old one. Play it through headphones, since there's one bank in each
ear. What it prints is a libretto to follow, where `^` is higher, a repeated letter is longer and `~` is a
trill.

- `-o cat.wav` saves the sound under another name. `-o -` sends it to standard output, and the libretto
  then goes to standard error.
- `--seed 2` gives another cast and another race. So does a change to the text, even to 𝐛𝐨𝐥𝐝,
  ꜱᴍᴀʟʟ ᴄᴀᴘɪᴛᴀʟꜱ or ⓒⓘⓡⓒⓛⓔⓢ, though those are read as plain letters.
- `--houses 3` makes a quick one, with three houses on each bank. You can ask for 2 to 9. The same
  neighbors live in the same houses, but the exaggerations, the timing and the winner may change. A rumor
  that's too wordy to pass that many within the minute passes fewer. A last line on standard error then
  says how many, and the exit code is still 0.

If a sentence takes over five seconds to say, the neighbors race only its juiciest stretch, cut between
words wherever it can be, and the baker says all of it.

## Seeing the beats, and putting them right
Beats and stress are guessed from the spelling, and the neighbors seize on the stress. `--beats` prints
the guesses, with the stressed beats in capitals, and writes no file. `--say` corrects them.

    $ tmp/main "the police came to the hotel, didn't they?" --beats
    the PO-lice CAME to the HO-tel, DI-dnt they?
    $ tmp/main "the police came to the hotel, didn't they?" --beats --say "po-LICE ho-TEL"
    the po-LICE CAME to the ho-TEL, DI-dnt they?

Leave out `--beats` to save the corrected sound. For one rumor and seed, corrections never change who
lives in which house, though the race and the canal's length may change.

An entry is a word written that way, as in `ho-TEL`, or respelled, as in `Siobhan=shi-VAWN`. A word in
another script is always respelled: `мария=ma-REE-a`.
- A beat is letters from a to z, all capitals if it's stressed and all lower case if not. Any number
  may be stressed, even none. Small capitals count as lower case.
- Each beat is one syllable, with the vowel that its own letters spell, so `cafe=ca-FAY` ends like
  "day". If they spell several, it has the first, as in `LEAGUE`. But the i of `MIL-lion` only leads
  into the o, and so does a y between a consonant and a, o or u, as in `Hugh=HYOO`. A y with no
  other vowel in its beat is the vowel, as in `VER-y`.
- An entry that agrees with the guess changes nothing, vowels included. So `JOHN` leaves "John" alone.
- An entry matches a whole word, whatever its case, accents, typeface or apostrophes. Numbers, titles
  and & go by their words, so `for-TY` corrects 40. A hyphen in the rumor parts two words.
- `--say` ignores commas and question marks, so you can paste the whole line and mend one word.
  Several `--say` options join in order. A word's entries go to its occurrences in order, and the last
  covers any that remain, so `SHE she` stresses only the first "she". Linux allows 128 KB in one
  argument, so a line of over an hour of talk may need several.

These spellings work for each vowel, with consonants before or after them. Any other is a guess, by the
rules of thumb for English.

| As in | Write | As in | Write |
|-|-|-|-|
| hat | `AT`, if stressed | high | `IGH` or `EYE` |
| car | `AR`, or `AH` if stressed | go | `OA`, or `OH` if stressed |
| day | `AY` | saw | `AW` |
| bed | `EH`, if stressed | too | `OO` |
| see | `EE` | cow | `OW` |
| her | `ER` | boy | `OY` |
| hid | `IH` | cup | `UH` |

Without stress, `at`, `ah` and `eh` are all as in "cup". A w or a y straight after a spelling may change
its vowel.

`--phrasebook FILE` holds your regular names, in UTF-8, one entry a line:

    # The people I gossip about
    Giuseppe=ju-SEP-pay
    Siobhan=shi-VAWN

Each covers every occurrence of its word, unless `--say` names that word. A later line replaces an
earlier one. Blank lines, lines that start with # and words that aren't in the rumor are passed over.

## Numbers, titles and &
These make the very same sound and libretto as typing their words would.

| Typed | Said |
|-|-|
| 105 and 12,000, up to 999,999,999 | one hundred five, twelve thousand |
| 007, or anything larger than that | digit by digit: zero zero seven |
| 21st | twenty first |
| 3.50 | three point five zero |
| Mr. Mrs. Ms. Dr., in any case, with or without the stop | mister, missus, miz, doctor |
| & | and |

## Limits
- A phrasebook's "Siobhan" doesn't cover "Siobhan's", which needs its own line.
- Only the last `--phrasebook` is read, and CR alone doesn't end a line in it.
- A long question is raced as a statement if the raced stretch stops short of its end.
- The libretto drops apostrophes.
- In an unquoted rumor, `--` ends the options, so any that come after it are sung.
- Years get no special reading. 1984 is "one thousand nine hundred eighty four", and the 90s are
  "ninety s". Nor do times, fractions, prices or minus signs: 10:30 is "ten, thirty", and 1/2 is "one
  two". Other symbols, such as $, % and ½, aren't said.
- A point needs a digit on both sides, so .5 is a pause and "five". A comma that doesn't group in
  threes is a pause, so 3,50 is "three, fifty".
- "Dr." at the end of a sentence loses its pause, as the other titles do, and runs on into the next.
  Type a second full stop to keep it. It's "doctor" even in "Elm Dr.", and "MS" is always "miz".
- Other abbreviations, such as "St.", "Prof." and "Drs.", are read as they're spelled, with a pause.
  "Dr's" isn't a title either.
- "Didn't" has two beats and "aren't" has one, but only with the apostrophe, and only if n't ends the
  word. "Didnt" and "couldn't've" go by rules of thumb for English spelling, like all other words.
  Those get some wrong, such as "café" and "ninety's", which `--say` can put right.

## Exit codes
The exit code is 1 if the phrasebook can't be read or the sound can't be saved. It's 2 if the program
refuses one of these:
- a bad option, such as `--houses 10`, even with `--beats`
- a rumor with no words, or with more than a WAV can hold (about 12 hours)
- a malformed entry, or one in `--say` with no occurrence left to go to
- saving the sound over the phrasebook, by any name or link

A refusal prints nothing on standard output, and leaves the phrasebook and any old WAV alone.

## What's proved
The program first makes a plan: the syllables, the cast, the retellings and their timetable. `stet prove`
shows that these hold of the plan, for every rumor, seed, set of corrections and number of houses.
- Any sentence with a syllable in it gets a plan, and the baker is given every syllable that was read.
  Writing it out, reading it, cutting it down and timing the race can't crash.
- A sentence of up to five seconds is raced whole. Of a longer one, the neighbors race an unbroken
  stretch of at least 2.5 seconds.
- Both banks start from the same plain mutter. Each retelling waits for the one before it on its bank,
  and differs from it only by taking one syllable further in one way. That adds at least 3 semitones
  where the syllable starts, 0.3 seconds or two turns of a trill.
- Each new exaggeration goes to a higher level than any of its kind that had been heard from the other
  bank when the neighbor began. Each bank counts its levels of pitch from its own register.
- One bank's cast is all high voices and the other's all low. Nobody shares a timbre, such as reedy, with
  another on their bank, the passerby or the baker.
- The winner has sung at every house, and the other bank didn't finish first or open a shutter afterward.
  The left wins a dead heat. Both banks and the cackle are over within a minute.
- The canal has two to nine houses a side, and never more than you asked for. Asking for a rumor's usual
  number gives the very same plan, and asking for more never gives fewer than that.
- Neither corrections nor `--houses` change the list of who lives in which house, and `--houses` doesn't
  change the syllables.
- A word whose entry differs from its guess gets just that entry's beats, letters and stress. Any other
  keeps its guess.
- Rumors that are the same once their numbers, titles and & are written out get the same plan. So do
  corrections that give a rumor the same syllables.

These are proved of the file:
- The header has the right sizes for the number of frames that it's given, the mixer gives just the
  length that it's asked for, and each frame takes four bytes.
- The sound is only saved once the system has said that it's going to another file than the phrasebook,
  or that the phrasebook isn't an ordinary file. No other file is written. Another program could still
  move a file in between.

The compiler also makes sure that planning, scoring and mixing read no clock, file or outside randomness.

## What's only tested
What goes into the plan and what's made from it aren't proved. `stet test --scripts` tries them on
examples and on generated input.
- **Reading.** Numbers, titles and & become the right words, and text becomes the right syllables. Entries
  are parsed rightly, go to the right words and get the right vowels. The line from `--beats` reads back
  as the same syllables.
- **Choices.** The juiciest stretch and syllables are picked, and drawing the cast doesn't crash. You get
  as many houses as you asked for when they fit in the minute.
- **Following the plan.** Each retelling goes to the neighbor who lives in that house, who sings it on
  time and from their own bank. Its exaggeration is heard 130 ms into its syllable, and shows in the
  libretto. A lifted syllable goes up 3 semitones at its top and its end too. A question stays a
  question, the voices come nearer, the winner cackles, and the baker comes last, alone and small.
- **The sound.** Measured samples show that each timbre sings in tune and differs from the others. In a
  few races, they show that the high notes, shutters, gasps and cackle are heard in the right ear.
- **The file.** The header and the mixer are given the same length, and the same rumor and seed make the
  same file. The system sees through links and other names for the phrasebook.

A limiter keeps every sample under full scale as the program runs. No test can say whether the voices
sound like people, or whether a person can tell them all apart.

## Where things are
The modules are in src/, and x.tests holds the tests of x.stet.

| Job | Modules |
|-|-|
| The command | `main` lists the steps, and `refusals` has the reasons to turn one down. |
| Words | `longhand` writes out titles, & and `numbers`. `alphabets` says what a letter is, and `words` splits the text at its gaps and pauses. |
| Corrections | `entries` parses and prints a word's beats, and `corrections` says which word each entry goes to. |
| Syllables | `reading` turns each word into `syllables`, by `guesses`, by `negatives` if it ends in n't, or by `respellings` for an entry. They find vowel letters with `nuclei`, and choose sounds with `pronunciation`. |
| The plan | `gist` picks the stretch to race. `tellings`, `banks`, `races` and `cast` decide the story, `stories` holds it, and `libretto` prints it. |
| The sound | `score` turns the story into cues with `delivery` and `reactions`. `voice`, `throats` and `props` make the sounds, `canal` and `echo` mix them, and `wav` writes them. `sound` has what those share. |

The tests share helpers.tests, rumors.tests, typefaces.tests and ears.tests, which measures sound. The
expected librettos are in src/golden, and the scripts in test/ run the built program. NOTES.md has the
rules that must always hold, and the smaller ones that this page leaves out.
