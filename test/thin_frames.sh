#!/bin/sh
# Tracing leaps over clear copies when each is over 100/105 of the one before, or about 95.24%.
# That's meant to save time, so this compares the processor time of the built program, $PROGRAM, on
# each side of that line: at 95%, and at 96% and up.
set -eu

# Prints the corners of a wavy ring, given their count, its center's X and Y, and its radius.
ring() {
  awk -v n="$1" -v x="$2" -v y="$3" -v r="$4" 'BEGIN {
    for (i = 0; i <= n; i++) {
      a = i * 6.283185 / n
      wave = r * (0.9 + 0.1 * cos(8 * a))
      printf " %d,%d", x + wave * cos(a), y + wave * sin(a)
    }
  }'
}

# Each scene is given the width of the frame around its opening.
frame() {
  echo "canvas 10000 10000 white"
  echo "opening rect $1,$1 $((10000 - $1)),$((10000 - $1))"
}

figure() {
  frame "$1"
  echo "front polygon $(ring 2000 1000 9000 400) green"
}

crowd() {
  frame "$1"
  for x in $(seq 500 100 9500); do
    echo "front polygon $(ring 30 "$x" 9300 45) green"
  done
}

# Its box is around the center, so it rules out no point.
garland() {
  frame "$1"
  echo "front polygon $(ring 64 5000 5000 4900) $(ring 64 5000 5000 4500) green"
}

porthole() {
  echo "canvas 10000 10000 white"
  echo "opening polygon $(ring 128 5000 5000 $((5000 - $1)))"
}

# Prints the milliseconds of processor time that a command takes.
time_of() {
  (timeout 120 "$@" && times) > times
  awk -F '[ms]' 'NR == 2 { printf "%d", ($1 * 60 + $2) * 1000 }' times
}

# The frame of 250 makes each copy 95% of the one before, which is traced copy by copy.
expect_no_cliff() {
  scene=$1 width=$2 factor=$3
  shift 3
  $scene 250 > thick
  $scene "$width" > thin
  stepping=$(time_of "$PROGRAM" "$@" thick -o out.ppm)
  leaping=$(time_of "$PROGRAM" "$@" thin -o out.ppm)
  echo "$scene with a frame of $width, $*: $leaping ms, against $stepping ms"
  [ "$leaping" -le $((factor * stepping + 200)) ] || { echo "That's over $factor times."; exit 1; }
}

# Wherever the detail is, and whatever is drawn. The thinnest frame has 250 times as many copies.
for scene in figure crowd garland porthole; do
  for command in 'poster --size 120' 'zoom --size 60 --frames 2 --arms 1'; do
    expect_no_cliff $scene 200 10 $command
    expect_no_cliff $scene 50 15 $command
    expect_no_cliff $scene 1 25 $command
  done
done
