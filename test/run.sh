#!/bin/sh
# Tests the output and exit codes of the built program, $PROGRAM. It runs in an empty folder.
set -eu

"$PROGRAM" --help | grep -q usage
"$PROGRAM" --help | grep -q -- '--houses N'

code=0
"$PROGRAM" '?!' 2> err || code=$?
test "$code" = 2
grep -q 'at least one word' err
test ! -e gossip.wav

# The same rumor makes the same file, quoted or not and saved or piped. Another seed doesn't.
"$PROGRAM" 'the baker bought a new hat' > libretto
"$PROGRAM" the baker bought a new hat -o - > piped.wav 2> piped-libretto
cmp gossip.wav piped.wav
cmp libretto piped-libretto
"$PROGRAM" the baker bought a new hat --seed 1 -o other.wav > /dev/null
if cmp -s gossip.wav other.wav; then exit 1; fi

# Asking for the houses that it gets anyway changes nothing.
"$PROGRAM" the baker bought a new hat --houses 9 -o - > piped.wav 2> piped-libretto
cmp gossip.wav piped.wav
cmp libretto piped-libretto

# The libretto stays out of a WAV that reaches standard output through a link.
ln -s /dev/stdout linked.wav
"$PROGRAM" the baker bought a new hat -o linked.wav 2> piped-libretto | cat > piped.wav
cmp gossip.wav piped.wav
cmp libretto piped-libretto

# Numbers, titles and & make the very same file and libretto as their words do.
"$PROGRAM" 'Mr. Rossi&Dr Bell owe 1,027.50 on the 21st' -o short.wav > short-libretto
"$PROGRAM" 'mister Rossi and doctor Bell owe one thousand twenty seven point five zero' \
  'on the twenty first' > libretto
cmp gossip.wav short.wav
cmp libretto short-libretto

# Corrections from ten thousand lines change the sound. The line that shows them, given back by
# itself, makes the very same file and libretto.
rumor="Мария saw the police at the hotel, didn't she?"
{ seq 10000 | tr 0-9 a-j | sed 's/^/ZAN-/'; echo 'мария=ma-REE-a'; echo ho-TEL; } > names.txt
"$PROGRAM" "$rumor" -o guessed.wav > /dev/null
"$PROGRAM" "$rumor" --say po-LICE --phrasebook names.txt -o mended.wav > mended-libretto
if cmp -s guessed.wav mended.wav; then exit 1; fi
line=$("$PROGRAM" "$rumor" --say po-LICE --phrasebook names.txt --beats)
test "$line" = 'мария=ma-REE-a SAW the po-LICE at the ho-TEL, DI-dnt she?'
"$PROGRAM" "$rumor" --say "$line" > libretto
cmp gossip.wav mended.wav
cmp libretto mended-libretto

# A number far too large for any integer is still raced, and the baker says every digit.
"$PROGRAM" "$(yes 9 | head -n 500 | tr -d '\n')" > libretto
test "$(tail -n 1 libretto | grep -o nine | wc -l)" -eq 500

# A quarter of an hour's story still reaches the bridge within the minute.
"$PROGRAM" $(yes 'the baker bought a new hat,' | head -n 600) -o long.wav > libretto
grep -Eq '^ *(0:[0-9]+) .* cackles' libretto
test "$(wc -c < long.wav)" -gt $((15 * 60 * 24000 * 4))

# More than a WAV can hold is refused before anything is written.
digits=$(yes 7777777777 | head -n 10000 | tr -d '\n')
code=0
"$PROGRAM" "$digits" "$digits" -o huge.wav 2> err || code=$?
test "$code" = 2
grep -q 'too long for a WAV' err
test ! -e huge.wav
