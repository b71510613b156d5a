#!/bin/sh
# Saving the sound never changes the phrasebook, whatever name either of them goes by.
set -eu

echo ho-TEL > expected
cp expected names.txt
mkdir folder
ln -s .. folder/up
ln -s names.txt soft
ln -s soft softer
ln names.txt hard
ln -s names.txt gossip.wav
ln -s /dev/stdout stdout

# Standard input, standard output and descriptor 3 all lead to the phrasebook too.
expect_refusal() {
  code=0
  "$PROGRAM" "$@" < names.txt >> names.txt 3>> names.txt 2> err || code=$?
  if ! { cmp expected names.txt && test "$code" = 2 && grep -q phrasebook err; }; then
    echo "$*: exit $code" | cut -c 1-200 >&2
    exit 1
  fi
}

names="names.txt ./names.txt folder/../names.txt folder/up/names.txt soft softer hard gossip.wav"
for phrasebook in $names "$PWD/names.txt" /dev/stdin; do
  expect_refusal hotel --phrasebook "$phrasebook"
  for out in $names "$PWD/names.txt" - /dev/stdout stdout /dev/fd/3; do
    expect_refusal hotel --phrasebook "$phrasebook" -o "$out"
  done
done

# A rumor that's too long is the fault that's reported.
digits=$(yes 7777777777 | head -n 10000 | tr -d '\n')
"$PROGRAM" "$digits" "$digits" --phrasebook names.txt -o names.txt 2>&1 | grep -q 'too long'

# A copy is another file, and a pipe or a device has nothing in it to lose.
cp names.txt copy.txt
"$PROGRAM" hotel --houses 2 --phrasebook names.txt -o copy.txt > /dev/null
"$PROGRAM" hotel --houses 2 --phrasebook names.txt -o - 2> /dev/null | cmp - copy.txt
echo ho-TEL | "$PROGRAM" hotel --houses 2 --phrasebook /dev/stdin -o - 2> /dev/null | cmp - copy.txt
"$PROGRAM" hotel --houses 2 --phrasebook /dev/null -o /dev/null > /dev/null
cmp expected names.txt
