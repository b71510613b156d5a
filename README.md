# Gossip Down Both Banks

Type a rumor, and get a WAV of wordless neighbors racing it down both sides of a Venetian canal.
Shutters bang, each listener gasps and passes it on higher, longer or with a trill, and within a
minute the mutter has become two competing operas. The first bank to the bridge gets a cackle. Then
the baker, very small, says what actually happened. Wear headphones: there's one bank in each ear.

    stet build
    tmp/main "the baker bought a new hat"                   # saves gossip.wav, replacing any old one
    tmp/main "who is feeding the cat?" -o cat.wav --seed 2  # another seed, another cast and race
    tmp/main "it might rain" -o - > rain.wav                # or pipe it to a player

It also prints a libretto to follow, where `^` is higher, a repeated letter is longer and `~` is a
trill. With `-o -`, that goes to standard error.

    0:01         a passerby               mutters  the baker bought a new hat
    0:03  left   Don Piero, hooting       trill    the baker bought a new ha~t
    0:05  right  the contessa, nasal      trill    the ba~~ker bought a new hat
    0:08  left   Zanetto, reedy           longer   the baker bought a neww ha~t
    ...
    0:47  left   the admiral, booming     longer   the ^^^^^BA~~~ker ^^^BOUUUUGHT a ^^^^NEWW ^HAAAAAAA~T
    0:48  right  Marietta, breathless     higher   the ^^^^BA~~ker ^^^BOUUUUUGHT a newwwwww ^^^^^^HAAA~~~~T
    0:53  left   the admiral              cackles  (first to the bridge)
    0:58         the baker, very small             the baker bought a new hat

If a sentence takes over five seconds to say, the neighbors race only its juiciest stretch, and the
baker says all of it. The exit code is 2 for a rumor with no words or more than a WAV can hold (about
12 hours), and 1 if the file can't be saved.

## What's proved
These are about the plan of the race. That the sound follows the plan is only tested.
- Each retelling is the one before it on its bank, with one syllable taken further in one way and
  nothing else changed. It doesn't start until that one has ended.
- A step up is at least 3 semitones, 0.3 seconds or two turns of a trill. For pitch, that's between
  throats of one register. That a bank keeps to one register is only tested.
- A new exaggeration goes further in its kind than anything in the rival version that it answers.
  That this is the latest one heard across the water is only tested.
- The winner has sung at every house, and the other bank didn't fall silent before it did.
- The WAV's header has the right sizes for the number of frames that it's given, and each frame
  takes four bytes. That this many frames follow is only tested.

**Checked on every run:** the race and the time set aside for the cackle end within a minute, and no
sample reaches full scale.

**Only tested:** the splitting into syllables; the pitch, loudness and beats of the voices, measured
from their samples; that each bank is in its own ear, no throat is used twice, and overlapping
voices differ in register and timbre; that the winner is the one who cackles; that the baker comes
last, alone and unexaggerated; and that the same rumor and seed make the same file. No test can say
whether the voices sound like people.

## Where things are
In src/, `reading` and `gist` find the syllables. `tellings`, `banks`, `races` and `cast` decide the
story, and `stories` holds it. `score` turns it into cues with `delivery` and `reactions`. `voice` and
`props` make the sounds, `canal` and `echo` mix them, and `wav` writes them.
