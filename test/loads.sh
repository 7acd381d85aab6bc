#!/bin/sh
# Real copiers take three loads of one card to a drive at once, and some are killed on the way.
set -eu

loads='am noon pm'
for load in $loads; do
  mkdir $load
  "$PROGRAM" label $load --drive A --keeper Cam --pooled --card > out
  echo 25p > $load/0.ini
  for n in $(seq 15); do head -c 100000 /dev/urandom > "$load/$load$n.mov"; done
done

for delay in 0.01 0.02 0.04 0.08 0.16; do
  rm -rf red blue
  mkdir red blue
  "$PROGRAM" label red --drive Red --keeper Ann --pooled > out
  "$PROGRAM" label blue --drive Blue --keeper Bo --pooled > out

  for load in $loads; do timeout -s KILL $delay "$PROGRAM" copy $load red > "$load.log" & done
  wait

  copiers=
  for load in $loads $loads; do
    "$PROGRAM" copy $load red > "$load.log" &
    copiers="$copiers $!"
  done

  for copier in $copiers; do wait "$copier"; done

  # A copier that was killed before its first clip may leave a scrap where another load then goes.
  find red -name '*.saving~' -delete
  "$PROGRAM" copy red blue > out
  "$PROGRAM" check red blue > out
  for drive in red blue; do
    [ "$(ls $drive | wc -l)" = 3 ]
    for load in $loads; do diff -r -x '.lastcopy.*' $load "$(dirname $drive/*/${load}1.mov)"; done
  done
done
