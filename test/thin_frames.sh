#!/bin/sh
# Tracing leaps over clear copies when each is over 95% of the one before. That's meant to save time,
# so this compares the processor time of the built program, $PROGRAM, on each side of that line.
set -eu

# Prints 2,000 corners around a wavy ring, given its center's X and Y and its radius.
ring() {
  awk -v x="$1" -v y="$2" -v r="$3" 'BEGIN {
    for (i = 0; i < 2000; i++) {
      a = i * 6.283185 / 2000
      wave = r * (0.9 + 0.1 * cos(8 * a))
      printf " %d,%d", x + wave * cos(a), y + wave * sin(a)
    }
  }'
}

# Each scene is given the width of the frame around its opening.
frame() {
  echo "canvas 10000 10000 white"
  echo "opening rect $1,$1 $((10000 - $1)),$((10000 - $1))"
}

figure() {
  frame "$1"
  echo "front polygon $(ring 1000 9000 400) green"
}

# Prints the milliseconds of processor time that a command takes.
time_of() {
  (timeout 120 "$@" && times) > times
  awk -F '[ms]' 'NR == 2 { printf "%d", ($1 * 60 + $2) * 1000 }' times
}

# The frame of 250 makes each copy 95% of the one before, which is traced copy by copy.
expect_no_cliff() {
  scene=$1 width=$2
  shift 2
  $scene 250 > thick
  $scene "$width" > thin
  stepping=$(time_of "$PROGRAM" "$@" thick -o out.ppm)
  leaping=$(time_of "$PROGRAM" "$@" thin -o out.ppm)
  echo "$scene with a frame of $width, $*: $leaping ms, against $stepping ms"
  [ "$leaping" -le $((10 * stepping + 200)) ] || { echo "That's over 10 times as long."; exit 1; }
}

expect_no_cliff figure 200 poster --size 120
