#!/bin/sh
# Draws the largest and slowest kinds of input with the built program, $PROGRAM.
set -eu

expect_size() {
  [ "$(wc -c < "$1")" -eq "$2" ] || { echo "$1 doesn't have $2 bytes"; exit 1; }
}

# An opening that barely shrinks the scene. Without leaps, the straight poster takes many minutes.
cat > barely <<END
canvas 1000000 1000000 white
rect 0,0 500000,500000 red
opening circle 500000,500000 499999
front polygon 0,600000 400000,520000 0,700000 blue
END

# The opening that shrinks it most.
printf 'canvas 1000000 1000000 white\nopening rect 500000,500000 500001,500001\n' > pinhole

for scene in barely pinhole; do
  for arms in 0 -1000 1000; do
    timeout 60 "$PROGRAM" poster $scene -o out.ppm --size 400 --arms $arms
    expect_size out.ppm $((15 + 400 * 400 * 3))
  done

  "$PROGRAM" zoom $scene -o first.ppm --size 50 --arms 7 --frames 1000000 --only 0
  "$PROGRAM" zoom $scene -o again.ppm --size 50 --arms 7 --frames 1000000 --only 1000000
  cmp first.ppm again.ppm
done

# Draws a placed copy, given its two corners and then each number of arms.
draw_placed() {
  { cat barely; echo "copy $1"; } > placed
  shift
  for arms in "$@"; do
    timeout 60 "$PROGRAM" poster placed -o out.ppm --size 200 --arms $arms
    expect_size out.ppm $((15 + 200 * 200 * 3))
    "$PROGRAM" zoom placed -o first.ppm --size 51 --arms $arms --frames 1000000 --only 0
    "$PROGRAM" zoom placed -o again.ppm --size 51 --arms $arms --frames 1000000 --only 1000000
    cmp first.ppm again.ppm
  done
}

draw_placed '5000,5000 994999,5001' 0 -1000 1000    # The largest, with the slightest tilt
draw_placed '500000,500000 500000,499999' 0 -3 1000 # The smallest
draw_placed '995000,995000 5000,995000' 0 -1000 1   # Upside down
draw_placed '172207,87236 912764,172207' 55         # The tilts fall only just short of a full turn.

# The thinnest and the thickest haze, over the most copies and the fewest.
for scene in barely pinhole placed; do
  for percent in 1 100; do
    { cat $scene; echo "haze navy $percent"; } > hazy
    for arms in 0 -1000 55; do
      timeout 60 "$PROGRAM" poster hazy -o out.ppm --size 101 --arms $arms
      expect_size out.ppm $((15 + 101 * 101 * 3))
      "$PROGRAM" zoom hazy -o first.ppm --size 51 --arms $arms --frames 1000000 --only 0
      "$PROGRAM" zoom hazy -o again.ppm --size 51 --arms $arms --frames 1000000 --only 1000000
      cmp first.ppm again.ppm
    done
  done
done

# These copies converge 140 canvases away.
{ cat barely; echo 'copy -1000000,-1000000 -10000,-1000000'; } > far
timeout 60 "$PROGRAM" poster far -o out.ppm --size 200
expect_size out.ppm $((15 + 200 * 200 * 3))

# The longest side, and the most samples.
printf 'canvas 10000 20 white\nopening circle 5000,10 9\n' > banner
"$PROGRAM" poster banner -o out.ppm --size 100000 --samples 1
expect_size out.ppm $((18 + 100000 * 200 * 3))
"$PROGRAM" poster barely -o out.ppm --size 20 --samples 16
expect_size out.ppm $((13 + 20 * 20 * 3))
