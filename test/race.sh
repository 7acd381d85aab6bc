#!/bin/sh
# Five real cleaners each try to empty their own drive at once, with the kernel's own locks.
set -eu

drives='a b c d e'
clip_count=200
mkdir original $drives
for n in $(seq $clip_count); do head -c 100000 /dev/urandom > "original/$n.mov"; done

# race COPIES KEEPERS, and then the keeper of each drive.
race() {
  copies=$1
  keepers=$2
  shift 2
  crew=$*
  for drive in $drives; do
    "$PROGRAM" label "$drive" --drive "$drive" --keeper "$1" --pooled \
      --copies "$copies" --keepers "$keepers" > /dev/null
    cp original/* "$drive"
    shift
  done

  for drive in $drives; do "$PROGRAM" clear "$drive" $drives > "$drive.log" & done
  wait

  for n in $(seq $clip_count); do
    left=0
    bags=0
    seen=' '
    set -- $crew
    for drive in $drives; do
      if cmp -s "original/$n.mov" "$drive/$n.mov"; then
        left=$((left + 1))
        case $seen in *" $1 "*) ;; *) bags=$((bags + 1)); seen="$seen$1 " ;; esac
      fi
      shift
    done

    # Fewer copies would break the rule, and more would mean that a cleaner gave up for no reason.
    if [ $left != "$copies" ] || [ $bags -lt "$keepers" ]; then
      echo "a rule of $copies and $keepers among $crew left $left copies of $n.mov, with$seen"
      exit 1
    fi
  done
}

for _ in 1 2 3; do race 2 2 Ann Bo Cy Di Ed; done

# Here the keepers decide which copies may go.
race 2 2 Ann Ann Ann Bo Bo
race 3 3 Ann Ann Bo Bo Cy
race 4 2 Ann Ann Ann Bo Bo
race 1 1 Ann Ann Ann Ann Ann
