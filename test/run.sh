#!/bin/sh
# Takes the built program, $PROGRAM, through a day's work. It runs in an empty folder.
set -eu

# Runs the program, saves what it prints in the file out, and checks its exit code.
expect_exit() {
  expected_code=$1
  shift
  code=0
  "$PROGRAM" "$@" > out 2>&1 || code=$?
  if [ "$code" != "$expected_code" ]; then
    echo "$*: expected exit code $expected_code, but got $code: $(cat out)"
    exit 1
  fi
}

expect_text() {
  grep -qF -- "$1" out || { echo "expected '$1', but got: $(cat out)"; exit 1; }
}

expect_exit 0 --help
expect_text usage

# These folders share a device, so they stand in for drives in a pool.
mkdir card red blue
expect_exit 0 label card --drive A --keeper Cam --pooled --card
expect_exit 0 label red --drive Red --keeper Ann --pooled
expect_exit 0 label blue --drive Blue --keeper Bo --pooled

mkdir card/DCIM
head -c 3000000 /dev/urandom > card/DCIM/1.mov
chmod 444 card/DCIM/1.mov
touch -d 2020-01-01 card/DCIM/1.mov
expect_exit 1 status card red blue
expect_text 'copy it to red and blue'

expect_exit 0 copy card red
cmp card/DCIM/1.mov red/A/DCIM/1.mov
[ "$(stat -c %Y card/DCIM/1.mov)" = "$(stat -c %Y red/A/DCIM/1.mov)" ]

# A hard link, a symbolic link and half a copy are all useless.
mkdir -p blue/A/DCIM blue/symlink blue/half
ln red/A/DCIM/1.mov blue/A/DCIM/1.mov
ln -s ../../card/DCIM/1.mov blue/symlink/1.mov
head -c 1500000 card/DCIM/1.mov > blue/half/1.mov
expect_exit 1 clear card red blue
expect_text "blue/A/DCIM/1.mov isn't an independent copy"

expect_exit 0 copy card blue
expect_text 'to blue/A.2/DCIM/1.mov'

# In a pool, nothing says which drive a linked file is on, so red's only counts once the link goes.
expect_exit 1 status card red blue
expect_text "red/A/DCIM/1.mov isn't an independent copy"
rm blue/A/DCIM/1.mov
expect_exit 0 status card red blue
expect_text 'card is safe to reuse: 1 clip verified.'

# Nor does a copy count while it's open for writing, or while another program has locked it.
exec 3>> blue/A.2/DCIM/1.mov
expect_exit 1 clear card red blue
expect_text 'is still being written'
flock 3
expect_exit 1 --wait 100ms clear card red blue
expect_text 'is in use by someone else'
exec 3>&-

# A name needn't be UTF-8, and a pipe is neither read nor overlooked.
odd_name=$(printf 'caf\351.mov')
echo take > "card/$odd_name"
mkfifo card/pipe
expect_exit 1 copy card red
expect_exit 1 copy card blue
expect_exit 1 clear card red blue
expect_text "card/pipe: it isn't a regular file"
[ ! -e card/DCIM/1.mov ]
[ ! -e "card/$odd_name" ]
[ -e "red/A/$odd_name" ]

# The records outlast the card's clips, and hold a name that isn't UTF-8 too.
expect_exit 0 check card red blue
expect_text 'red/A: 2 clips, 0 missing, 0 damaged, 0 short'
grep -q "$(sha256sum < red/A/DCIM/1.mov | cut -c -64)" red/A/.lastcopy.record

rm card/pipe
expect_exit 0 clear card red blue
expect_text 'card is safe to reuse'

# The C code reaches any path that a listing does, reads a file that ends anywhere in a block, and
# reads a drive that lives in memory too.
memory=$(mktemp -d -p /dev/shm 2> /dev/null || mktemp -d -p .)
trap 'rm -rf "$memory"' EXIT
mkdir "$memory/$odd_name"
expect_exit 0 label "$memory/$odd_name" --drive Gold --keeper Di --pooled
for size in 0 1 4096 4097 65536 262144 262145; do head -c $size /dev/urandom > card/$size.raw; done
deep=$(printf '%0200d/' $(seq 15))
mkdir -p "card/$deep" "deeper/$deep"
echo take > "deeper/$deep/3.mov"
mv deeper "card/$deep"
expect_exit 0 copy card red
expect_exit 0 copy card "$memory/$odd_name"
expect_exit 0 clear card red "$memory/$odd_name"
rm -r card/0* red/A.2/0*

# A drive that another was copied onto has to be labeled again.
cp -a red/. blue/
expect_exit 2 status card blue
expect_text 'blue has had another drive or card copied onto it, so label it again'
expect_exit 0 label blue --drive Blue --keeper Bo --pooled
expect_exit 0 status card red blue

# An unpooled card has to be a whole mount.
expect_exit 2 label card/DCIM --drive A --keeper Cam --card
expect_text "label the card's top folder"
[ -z "$(ls -A card/DCIM)" ]

# Without --pooled, Linux's word goes against the label's.
expect_exit 0 label blue --drive Blue --keeper Bo
expect_exit 2 clear card red blue
expect_text 'one device'

# A drive's backup on another drive doesn't pass for it, however it's named.
mkdir "blue/$odd_name"
cp -r red "blue/$odd_name/"
ln -s "blue/$odd_name/red" backup
expect_exit 2 check backup
expect_text "backup is inside $(pwd -P)/blue, which is drive Blue"
(cd backup && expect_exit 2 check . && expect_text '. is inside')

# A copier that the system stops partway leaves no clip, and nothing is left over after the next.
head -c 3000000 /dev/urandom > card/2.mov
if (ulimit -c 0; ulimit -f 100; exec "$PROGRAM" copy card red) > out 2>&1; then exit 1; fi
[ ! -e red/A.3/2.mov ]
expect_exit 0 copy card red
cmp card/2.mov red/A.3/2.mov
[ "$(ls -A red/A.3 | grep '^\.')" = .lastcopy.record ]
