# Gossip Down Both Banks

Type a rumor, and get a WAV of wordless neighbors racing it down both sides of a Venetian canal.
Shutters bang, each listener gasps and passes it on higher, longer or with a trill, and within a
minute the mutter has become two competing operas. The first bank to the bridge gets a cackle. Then
the baker, very small, says what actually happened. Wear headphones: there's one bank in each ear.

    stet build
    tmp/main "the baker bought a new hat"                   # saves gossip.wav, replacing any old one
    tmp/main "who is feeding the cat?" -o cat.wav --seed 2  # another seed, another cast and race
    tmp/main "it might rain" -o - > rain.wav                # or pipe it to a player

It also prints a libretto to follow, where `^` is higher, a repeated letter is longer and `~` is a
trill. If the sound goes to standard output, as with `-o -`, the libretto goes to standard error.

    0:01         a passerby               mutters  the baker bought a new hat
    0:03  left   Don Piero, hooting       trill    the baker bought a new ha~t
    0:05  right  the contessa, nasal      trill    the ba~~ker bought a new hat
    0:08  left   Zanetto, reedy           longer   the baker bought a neww ha~t
    ...
    0:47  left   the admiral, booming     longer   the ^^^^^BA~~~ker ^^^BOUUUUGHT a ^^^^NEWW ^HAAAAAAA~T
    0:48  right  Marietta, breathless     higher   the ^^^^BA~~ker ^^^BOUUUUUGHT a newwwwww ^^^^^^HAAA~~~~T
    0:53  left   the admiral              cackles  (first to the bridge)
    0:58         the baker, very small             the baker bought a new hat

Pasted letters in 𝐛𝐨𝐥𝐝, ꜱᴍᴀʟʟ ᴄᴀᴘɪᴛᴀʟꜱ or ⓒⓘⓡⓒⓛⓔⓢ are read as plain ones. Like any other change to the
text, they get another cast and race.

If a sentence takes over five seconds to say, the neighbors race only its juiciest stretch, cut
between words wherever it can be, and the baker says all of it. The exit code is 2 for a rumor with no
words or more than a WAV can hold (about 12 hours), and 1 if the file can't be saved.

## A quick one
`--houses N` asks for N houses on each bank, from 2 to 9, with the bridge at the last. This one lasts
22 seconds, cackle and baker included:

    $ tmp/main "the baker bought a new hat" --houses 3 -o quick.wav
    0:01         a passerby              mutters  the baker bought a new hat
    0:03  left   Don Piero, hooting      trill    the baker bought a new ha~t
    0:05  right  the contessa, nasal     trill    the ba~~ker bought a new hat
    0:06  left   Zanetto, reedy          longer   the baker bought a neww ha~t
    0:08  right  the fishwife, gravelly  longer   the ba~~ker bought a new haaat
    0:11  left   Nonno Momolo, ancient   higher   the baker bought a neww ^HA~T
    0:12  right  the diva, brassy        higher   the ba~~ker bought a new ^HAAAT
    0:13  left   Nonno Momolo            cackles  (first to the bridge)
    0:18         the baker, very small            the baker bought a new hat

For one rumor and seed, the same neighbors live in the same houses whatever N is. The exaggerations,
the timing and the winner may change. Asking for the number that the rumor gets anyway changes nothing.
It works with `--say` and `--phrasebook`. The exit code is 2 for an N that isn't a whole number from 2
to 9, even with `--beats`.

The race is still over within a minute. A rumor that's too wordy for N houses passes as many as the
planner can fit, and a last line on standard error says how many. The exit code is still 0.

## Seeing the beats, and putting them right
Beats and stress are guessed from the spelling, and the neighbors seize on the stress. `--beats` prints
the guesses, with the stressed beats in capitals, and writes no file. `--say` corrects them.

    $ tmp/main "the police came to the hotel, didn't they?" --beats
    the PO-lice CAME to the HO-tel, DI-dnt they?
    $ tmp/main "the police came to the hotel, didn't they?" --beats --say "po-LICE ho-TEL"
    the po-LICE CAME to the ho-TEL, DI-dnt they?
    $ tmp/main "the police came to the hotel, didn't they?" --say "po-LICE ho-TEL"  # saves it

For one rumor and seed, corrections never change who lives in which house. The race and the canal's
length may change.

An entry is a word written that way, as in `ho-TEL`, or respelled, as in `Siobhan=shi-VAWN`. A word in
another script is always respelled: `мария=ma-REE-a`.
- A beat is letters from a to z, all capitals if it's stressed and all lower case if not. Any number
  may be stressed, even none. Small capitals count as lower case.
- Each beat is one syllable, with the vowel that its own letters spell, so `cafe=ca-FAY` ends like
  "day". If they spell several, it has the first, as in `LEAGUE`. But the i of `MIL-lion` only leads
  into the o, and so does a y between a consonant and a, o or u, as in `Hugh=HYOO`. A y with no
  other vowel in its beat is the vowel, as in `VER-y`.
- An entry that agrees with the guess changes nothing, vowels included. So `JOHN` leaves "John" alone.
- An entry matches a whole word, whatever its case, accents, typeface or apostrophes. Numbers, titles
  and & go by their words, so `for-TY` corrects 40. A hyphen in the rumor parts two words.
- `--say` ignores commas and question marks, so you can paste the whole line and mend one word.
  Several `--say` options join in order. A word's entries go to its occurrences in order, and the last
  covers any that remain, so `SHE she` stresses only the first "she". Linux allows 128 KB in one
  argument, so a line of over an hour of talk may need several.

These spellings work for each vowel, with consonants before or after them. Any other is a guess, by the
rules of thumb for English.

| As in | Write | As in | Write |
|-|-|-|-|
| hat | `AT`, if stressed | high | `IGH` or `EYE` |
| car | `AR`, or `AH` if stressed | go | `OA`, or `OH` if stressed |
| day | `AY` | saw | `AW` |
| bed | `EH`, if stressed | too | `OO` |
| see | `EE` | cow | `OW` |
| her | `ER` | boy | `OY` |
| hid | `IH` | cup | `UH` |

Without stress, `at`, `ah` and `eh` are all as in "cup". A w or a y straight after a spelling may change
its vowel.

`--phrasebook FILE` holds your regular names, in UTF-8, one entry a line:

    # The people I gossip about
    Giuseppe=ju-SEP-pay
    Siobhan=shi-VAWN

Each covers every occurrence of its word, unless `--say` names that word. A later line replaces an
earlier one. Blank lines, lines that start with # and words that aren't in the rumor are passed over.

The exit code is 2 for a malformed entry, or one in `--say` with no occurrence left to go to, and 1 if
the phrasebook can't be read. It's also 2 if the sound would be saved over the phrasebook, by any name
or link. A refusal prints nothing on standard output, and leaves the phrasebook and any old WAV alone.

## Numbers, titles and &
These make the very same sound and libretto as typing their words would.

| Typed | Said |
|-|-|
| 105 and 12,000, up to 999,999,999 | one hundred five, twelve thousand |
| 007, or anything larger than that | digit by digit: zero zero seven |
| 21st | twenty first |
| 3.50 | three point five zero |
| Mr. Mrs. Ms. Dr., in any case, with or without the stop | mister, missus, miz, doctor |
| & | and |

There's no dictionary, so there are limits:
- Years get no special reading. 1984 is "one thousand nine hundred eighty four", and the 90s are
  "ninety s". Nor do times, fractions, prices or minus signs: 10:30 is "ten, thirty", and 1/2 is "one
  two". Other symbols, such as $, % and ½, aren't said.
- A point needs a digit on both sides, so .5 is a pause and "five". A comma that doesn't group in
  threes is a pause, so 3,50 is "three, fifty".
- "Dr." at the end of a sentence loses its pause, as the other titles do, and runs on into the next.
  Type a second full stop to keep it. It's "doctor" even in "Elm Dr.", and "MS" is always "miz".
- Other abbreviations, such as "St.", "Prof." and "Drs.", are read as they're spelled, with a pause.
  "Dr's" isn't a title either.
- "Didn't" has two beats and "aren't" has one, but only with the apostrophe, and only if n't ends the
  word. "Didnt" and "couldn't've" go by rules of thumb for English spelling, like all other words.
  Those get some wrong, such as "café" and "ninety's", which `--say` can put right.

## What's proved
These hold for every sentence, seed, set of corrections and number of houses. All but the last two are
about the plan of the race: its syllables, its cast, its retellings and their timetable.

What goes into the plan and what's made from it are only tested: that the text is read as the right
syllables, that the juiciest are picked, and that the sound and the libretto follow the plan. That
includes giving each retelling to the neighbor who lives in that house, and singing it in just the time
that the timetable allows.
- Two rumors that are the same once their numbers, titles and & are written out get the same plan,
  down to the cast and the seed of the sound. That they're written out as the right words is only
  tested.
- Neither corrections nor `--houses` ever change the plan's list of who lives in which house.
- `--houses` doesn't change which syllables are raced or given to the baker. Asking for a rumor's usual
  number, the one that it gets anyway, gives the very same plan.
- The canal has two to nine houses a side, and never more than you asked for. Asking for more than the
  usual number gives at least the usual number. That you get just as many as you asked for, when they
  fit in the minute, is only tested.
- If a word's entry differs from what `--beats` shows for it uncorrected, it gets one syllable for each
  beat, with that beat's letters and stress. Any other word keeps its guess exactly. That entries are
  parsed rightly and go to the right words, and that a beat gets the right vowel, are only tested.
- Two sets of corrections that give a rumor the same syllables give it the same plan. That the line
  from `--beats` gives back the same syllables is only tested.
- No sentence with a syllable in it is turned down by the planner, and the baker is given every
  syllable that was read. Writing it out, reading it, cutting it down and timing the race can't crash.
  That drawing the cast can't is only tested.
- A sentence of up to five seconds is raced whole. Of a longer one, the neighbors race an unbroken
  stretch of at least 2.5 seconds.
- Both banks start from the same plain mutter. Each retelling is the one before it on its bank, with
  one syllable taken further in one way and nothing else changed. It doesn't start until that one
  has ended.
- Each new exaggeration along a bank adds at least 3 semitones, 0.3 seconds or two turns of a trill.
  The semitones are measured where the syllable starts. That its top and its end go up as far is only
  tested.
- Each new exaggeration goes to a higher level than any of its kind that had been heard from the other
  bank when the neighbor began to speak. An exaggeration counts as heard by the end of its retelling at
  the latest. That it's heard 130 ms into its syllable is only tested.
- One bank's cast is all high voices, and the other's is all low. No two on a bank are given the same
  timbre, such as reedy or booming, and none is given the passerby's or the baker's. That the timbres
  sound different is only tested.
- The winning bank has sung at every house, and the other didn't finish before it. The loser opens no
  shutter after the race is won. The left wins a dead heat.
- Both banks and the cackle are over within a minute. The baker may come after that. The planner gets
  there by trying shorter canals, and one is proved to fit.
- The WAV's header has the right sizes for the number of frames that it's given, the mixer gives
  exactly the length that it's asked for, and each frame takes four bytes. That the command gives
  them the same length is only tested.
- The sound is only saved once the system has said that it's going to another file than the phrasebook,
  or that the phrasebook isn't an ordinary file. No other file is written. That the system sees through
  links and other names is only tested, and another program could still move a file in between.

Levels aren't pitches. Each bank counts its high notes from its own register, and the two are an
octave apart, which keeps the banks distinct. So a man's 294 Hz beats a woman's 466 Hz, because it's
further above his speaking voice.

The compiler also makes sure that planning, scoring and mixing read no clock, file or outside
randomness. That the same rumor and seed make the same file is tested too.

**Checked on every run:** no sample reaches full scale. A limiter sees to that, by rounding off
whatever is over 70% of it.

**Only tested, on generated rumors and seeds** (in the cues, before any sound is made):
- Each neighbor sings the plan's pitches, holds and trills, on time and from their own bank, and just
  one thing grows from house to house. A question stays a question.
- Each retelling's line in the libretto has more marks of its new kind than the one before it on its
  bank, and as many of the other kinds.
- A bank has one voice at a time, voices that overlap differ in timbre, and the winner is the one who
  cackles. Even the longest phrase passes five houses.
- On a canal of any length, the winning bank's shutters get louder and echo less from house to house,
  and end as near as on the usual one.
- The baker says the vowels, stresses, pauses and questions that were typed. Those rumors are made
  from twelve words and eleven kinds of gap.
- Numbers, titles and & make the same plan as their words, typed by hand. Those rumors are made from
  twenty pieces and eight kinds of gap. The saved files are compared for one rumor.
- The line from `--beats`, given back, makes the same plan, and the neighbors and the baker are given
  just the beats and stress that it shows. The corrections are drawn from eleven entries. The saved
  files are compared for one rumor.
- A long story is cut inside a word no more often than in any other stretch that could be raced.
- Other things being equal, a gossip picks each open vowel more often than each closed one.
- The baker comes last, alone, small and unexaggerated. That's on many seeds of one rumor.

**Only tested, in how text is read:**
- Every number under a thousand, and generated ones above, are said as in counting.
- Every word that a number can turn into has its true beats and stress, and so do English's words in
  n't. Other spellings have only examples.
- Generated text with no number, title or & stays as it was typed, and so keeps its cast and race.
- Bold, small capitals and circled letters are read as plain ones, in generated rumors and in entries.
- Each spelling in the table of vowels gives its vowel, with any of about 25 consonants and pairs on
  either side.
- What `--beats` shows for a word reads back as an entry for it, in generated text and for the letters
  and marks of every script. Entries go to the same occurrences as in a slow model.

**Only tested, by measuring samples:**
- Every timbre sings in tune across both registers, and any two differ in spectrum, roughness or
  shake by more than one differs from itself.
- In three races, every high note is in the saved file, on time and in its bank's ear. Holds, trills
  and beats are measured on one voice alone.
- In two races, each neighbor's shutter and gasp, and the cackle, stand above all else in their ear.
- In four races, the limiter touches under 3% of any second, and flattens no peak.

No test can say whether the voices sound like people, or whether a person can tell them all apart.

## Where things are
In src/, `longhand` writes out titles, & and `numbers`, and `alphabets` says what a letter is.
`entries` reads and writes a word's beats, and `corrections` says which word each entry goes to.
`reading` and `gist` find the syllables. `tellings`, `banks`, `races` and `cast` decide the story, and
`stories` holds it. `score` turns it into cues with `delivery` and `reactions`. `voice` and `props`
make the sounds, `canal` and `echo` mix them, and `wav` writes them. For the tests, rumors.tests draws
rumors and ears.tests measures sound.
