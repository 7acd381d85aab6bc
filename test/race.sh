#!/bin/sh
# Five real cleaners each try to empty their own drive at once, with the kernel's own locks.
set -eu

drives='a b c d e'
clip_count=200
mkdir original $drives
for n in $(seq $clip_count); do head -c 100000 /dev/urandom > "original/$n.mov"; done
for drive in $drives; do
  "$PROGRAM" label "$drive" --drive "$drive" --keeper "keeper of $drive" --pooled > /dev/null
done

for round in 1 2 3; do
  for drive in $drives; do cp original/* "$drive"; done
  for drive in $drives; do "$PROGRAM" clear "$drive" $drives > "$drive.log" & done
  wait

  # Fewer than two would break the rule, and more would mean that a cleaner gave up for no reason.
  for n in $(seq $clip_count); do
    left=0
    for drive in $drives; do
      if cmp -s "original/$n.mov" "$drive/$n.mov"; then left=$((left + 1)); fi
    done
    [ $left = 2 ] || { echo "round $round left $left copies of $n.mov"; exit 1; }
  done
done
