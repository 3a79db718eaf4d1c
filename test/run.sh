#!/bin/sh
# Tests the output and exit codes of the built program, $PROGRAM. It runs in an empty folder.
set -eu

# Runs a command, saves what it prints in the files out and err, and checks its exit code.
expect_exit() {
  expected_code=$1
  shift
  code=0
  "$@" > out 2> err || code=$?
  if [ "$code" != "$expected_code" ]; then
    echo "$*: expected exit code $expected_code, but got $code: $(cat err)"
    exit 1
  fi
}

expect_text() {
  grep -qF -- "$2" "$1" || { echo "expected '$2' in $1, but got: $(cat "$1")"; exit 1; }
}

cat > room <<END
canvas 80 60 white
rect 0,0 40,30 red
opening rect 20,20 60,50
END
expect_exit 0 "$PROGRAM" measure room
expect_text out 'converge at 40,40'

printf 'canvas 80 60 white\nopening circle 40,30 30\n' > wide
expect_exit 1 "$PROGRAM" measure wide
expect_text err "doesn't shrink"

expect_exit 2 "$PROGRAM" measure missing
expect_text err 'no such file or folder'

expect_exit 0 "$PROGRAM" --help
expect_text out usage

expect_exit 0 "$PROGRAM" poster room -o room.ppm --size 80
[ "$(wc -c < room.ppm)" -eq $((13 + 80 * 60 * 3)) ]
expect_exit 0 "$PROGRAM" poster room -o - --size 80
cmp out room.ppm

# The scene isn't overwritten under another name, whichever of the two is the link.
cp room kept
ln -s room soft
ln room hard
for names in 'room -o soft' 'soft -o room' 'room -o hard'; do
  for command in poster zoom; do
    expect_exit 1 "$PROGRAM" $command $names --size 8
    expect_text err 'would overwrite the scene'
    cmp room kept
  done
done

# Nor is it written through standard output, if the shell has opened it for that.
for redirection in '1<> room' '>> room' '>> hard'; do
  for command in 'poster room -o - --size 8' 'zoom soft -o - --size 8' 'measure room'; do
    expect_exit 1 sh -c "\"\$PROGRAM\" $command $redirection"
    expect_text err 'would overwrite the scene'
    cmp room kept
  done
done

# Output that's lost is reported.
if [ -w /dev/full ]; then
  expect_exit 3 sh -c '"$PROGRAM" measure room > /dev/full'
  expect_exit 3 sh -c '"$PROGRAM" poster room -o - --size 8 > /dev/full'
fi
