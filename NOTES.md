# Notes

## Open questions about the spec
None.

## What must always hold
1. Each retelling is the one before it on its bank with exactly one new exaggeration, which is big enough to hear and shows in its line of the libretto. The rest of the tune and the rhythm stay, and a question stays a question.
2. Each new exaggeration beats, in its own kind, whatever last came across the water. That's counted in levels, and each bank counts pitch from its own register, an octave from the other's. So a low voice's 294 Hz can beat a high voice's 466 Hz.
3. I can tell the voices apart: one bank in each ear, one speaker at a time on a bank, and no throat used twice.
4. A canal of any length is a whole story: the mutter, the race, the cackle and the baker. The voices come nearer all the way to the bridge, and the cackle goes to the bank that reached it first. The race is over within a minute, whatever `--houses` asks for.
5. Any rumor that a WAV can hold can be raced. The baker has the last word, alone and small, and says just what I typed, all of it, with nothing exaggerated.
6. The file is a whole stereo WAV that never clips, and the same rumor, seed, corrections and `--houses` make the same file.
7. Typing a number, a title or "&" gives the very same sound and libretto as typing its words in its place, in lower case, with a space wherever two words would touch.
8. Everyone says each word with just the beats and stress that `--beats` shows. Its line, given back as the only correction, makes the very same file and libretto as the corrections that printed it.
9. Asking for what a rumor gets anyway changes nothing in the file or the libretto. That goes for an entry that agrees with the guess, whose word keeps even its vowels, and for the usual number of houses.
10. For one rumor and seed, neither corrections nor `--houses` ever change who lives in which house. Nor does `--houses` change which words are raced, what the baker says or what `--beats` prints.
11. A refusal prints nothing on standard output, and leaves any old WAV alone. `--beats` writes no file. Saving the sound never changes the phrasebook that it was made with.

## Other rules
- A wordier rumor passes fewer houses, so that it still reaches the bridge in time. A short one passes nine on each bank, unless `--houses` asks for fewer.
- `--houses` may ask for more than a rumor gets anyway. A length fits if one of 100 races along it is over within the minute. If it doesn't fit, the next shorter is tried, and the file is the same as if that had been asked for.
- The banks take turns for the first fifth of the canal, and then overlap. The left bank speaks first. The loser finishes the retelling that it's in, which counts from the bang of its shutter.
- The shorter the canal, the more it helps to speak first. With two houses, the left bank nearly always wins.
- Accents make no difference to a word's guessed syllables. Each letter of another script is one syllable, and the libretto shows it as the nonsense that is sung.
- Ⓜ is a letter, even where it's shown as an emoji. Other enclosed letters and digits, such as ⒜, 🅐 and ①, aren't said. Ʀ, Ɪ and raised small capitals such as ᶦ count as another script's letters.
- A word that ends in n't has two beats, stressed on the first, except that ain't, aren't, can't, don't, shan't, weren't and won't have one. Any style of apostrophe counts.
- Commas that group a number in threes are part of it, for as far from its start as they do so. "1,000,20" is "one thousand, twenty".
- Any of st, nd, rd and th straight after a number, with no further letter, makes its last word an ordinal. So "2st" is "second", and "007th" is "zero zero seventh".
- Every word that a number can turn into has its true beats and stress. The teens are stressed as in counting: NINE-teen.
- Any script's digits make a number. But only the plain "&" is "and", and only the plain "," and "." can be part of a number or a title. Their wide forms and another script's don't count.
- There's a pause at any script's commas, colons and full stops, unless they're part of a number or a title, and at ! … and —. There's none at a hyphen, a short dash, a bracket or a line break.
- A word is asked as a question if any of the marks after it is a question mark, as in "really?!". A Greek one that is typed as a semicolon only pauses. Emoji aren't said.
- Other things being equal, a gossip picks an open vowel, as in "hat", more often than a closed one, as in "hid".
- An exaggerated syllable is sung on a steady note, and doesn't fall as speech does. A question's rise comes after any hold and trill.
- The seed is 0 unless it's given, and the rumor's text is mixed into it, with its numbers, titles and "&" written out. The last speaker is the baker, whoever the rumor is about.
- The vowel signs of scripts such as Hindi and Thai aren't accents, so राम and रोम are different words to an entry. The optional vowel points of Hebrew and Arabic are accents.
- A word in n't with no vowel, such as "dn't", has letters on both beats, in the libretto and in `--beats`: `D-nt`.
- Where a beat of a word in n't is just "nt", guessed or corrected, the libretto repeats its n and puts a trill after the n. Any other beat with no vowel letter is marked at its end, or before its "nt", as in `diddd~nt`.
- A beat may be typed in any typeface, or with letters that are read as a to z, such as ß and æ.
- In a beat, OH, AH, EYE and IGH have a pronouncing guide's vowels only where they're the whole vowel. So they do in `JOHN` and `EYEN`, and not in `OOH`, `YEAH`, `EIGHT` or `BYE`. The libretto's marks follow the vowel letters, and come before an h or a gh.
- An entry's own word isn't written out: `Dr=DOC` doesn't match the title, and `40=FOR-ty` is malformed.
- In `--say`, any white space parts two entries. The plain "," and "?" are dropped wherever they are, and don't part them. In a phrasebook they're malformed.
- A phrasebook may have a byte-order mark and CR LF line ends. One that isn't UTF-8 can't be read.
- Only the first fault is reported, in this order: a bad option such as `--houses 10`, no words, a malformed entry in `--say`, the phrasebook, an entry with no occurrence left, a rumor too long for a WAV, a save over the phrasebook.
- `-o -` is refused too if standard output leads to the phrasebook. A pipe or a device, such as /dev/null, may be both, since it has nothing in it to lose.
- `--beats` shows a rumor even if it's too long for a WAV.
