#!/bin/sh
# Has the kernel count what each comparison reads from the disk, while every file is in its cache.
set -eu
size=4200001

# A shell's count includes the programs that it has run.
bytes_read() { sed -n 's/^read_bytes: //p' /proc/$$/io; }

mkdir card red blue
head -c $size /dev/urandom > card/1.mov
if ! before=$(bytes_read) || ! dd if=card/1.mov of=/dev/null iflag=direct bs=1M status=none ||
  [ $(($(bytes_read) - before)) -lt $size ]; then
  echo "Linux counts no reads from a disk in this folder" > "$SKIP_FILE"
  exit 0
fi

# expect_reads FILES COMMAND...
expect_reads() {
  wanted=$(($1 * size))
  shift
  find card red blue -name 1.mov -exec cat {} + > /dev/null
  before=$(bytes_read)
  "$PROGRAM" "$@" > out
  got=$(($(bytes_read) - before))
  [ $got -ge $wanted ] || { echo "$*: read $got bytes from the disk, and not $wanted"; exit 1; }
}

"$PROGRAM" label card --drive A --keeper Cam --pooled --card > out
"$PROGRAM" label red --drive Red --keeper Ann --pooled > out
"$PROGRAM" label blue --drive Blue --keeper Bo --pooled > out
"$PROGRAM" copy card red > out
"$PROGRAM" copy card blue > out

expect_reads 2 copy card red
expect_reads 3 status card red blue
expect_reads 3 clear card red blue
expect_reads 2 check red blue
[ $got -lt $((5 * size / 2)) ] || { echo "check read $got bytes, so some of them twice"; exit 1; }

# A first copy reads the card just once, even beside a load of the same names and sizes. This count
# includes what comes from the cache.
bytes_asked_for() { sed -n 's/^rchar: //p' /proc/$$/io; }
for name in 1.mov 2.mov; do head -c $size /dev/urandom > card/$name; done
for job in 'red' 'blue 1.mov'; do
  before=$(bytes_asked_for)
  "$PROGRAM" copy card $job > out
  got=$(($(bytes_asked_for) - before))
  [ $got -lt $((5 * size / 2)) ] || { echo "copy card $job: read $got bytes"; exit 1; }
done
