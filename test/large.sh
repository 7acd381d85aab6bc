#!/bin/sh
# A long clip, and takes whose frames all have the same names and size. Set these for a larger run.
set -eu
megabytes=${MEGABYTES:-200}
takes=${TAKES:-20}
frames=${FRAMES:-50}

mkdir card red blue
"$PROGRAM" label card --drive A --keeper Cam --pooled --card > out
"$PROGRAM" label red --drive Red --keeper Ann --pooled > out
"$PROGRAM" label blue --drive Blue --keeper Bo --pooled > out

head -c "${megabytes}M" /dev/urandom > card/long.mov
for take in $(seq "$takes"); do
  mkdir "card/take$take"
  head -c $((frames * 5000)) /dev/urandom | split -b 5000 -a 5 -d - "card/take$take/frame"
done

"$PROGRAM" copy card red > out &
"$PROGRAM" copy card blue > out2
wait $!
diff -r -x '.lastcopy.*' card red/A
"$PROGRAM" status card red blue > out
grep -q 'card is safe to reuse' out
"$PROGRAM" check red blue > out
tr -d , < out | grep -q "^blue/A: $((takes * frames + 1)) clips 0 missing 0 damaged 0 short"

# One wrong byte at the very end is enough to keep a clip.
printf a >> card/long.mov
printf a >> red/A/long.mov
printf b >> blue/A/long.mov
if "$PROGRAM" clear card red blue > out; then echo 'a damaged copy counted'; exit 1; fi
grep -q 'blue/A/long.mov has different bytes' out
[ "$(grep -c '^  removed' out)" = $((takes * frames)) ]
[ -e card/long.mov ]

# The card is used again, so each new frame has the name and size of a frame of every earlier take.
for take in $(seq "$takes"); do
  head -c $((frames * 5000)) /dev/urandom | split -b 5000 -a 5 -d - "card/take$take/frame"
done

if "$PROGRAM" status card red blue > out; then echo 'another take counted'; exit 1; fi
[ "$(grep -c '^  keep take' out)" = $((takes * frames)) ]
