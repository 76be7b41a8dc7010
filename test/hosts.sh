#!/bin/sh
# Builds the library for C, and runs its callers. It runs in the package's folder.
set -eu

stet build --lib c balance.stet -o dist/c

flags="-O2 -Wall -Wextra -Werror -fsanitize=address,undefined -fno-sanitize-recover=all -iquote dist/c"

# Builds the named caller, along with any other files that are given.
compile() {
  name=$1
  shift
  cc $flags "hosts/c/$name.c" "$@" hosts/c/rig.c dist/c/balance_rt.c dist/c/libbalance.a -pthread -lm -o "dist/$name"
}

# The station's output has to have this many lines that match.
expect_lines() {
  found=$(grep -c "$2" "$3" || true)
  if [ "$found" != "$1" ]; then
    echo "expected $1 lines with '$2', but the station said:" >&2
    cat "$3" >&2
    exit 1
  fi
}

compile station
dist/station >dist/station.out
expect_lines 0 "ework" dist/station.out

# These drums respond differently from the calibration's, and pass after one rework and after two.
for drum in 10:1 30:2; do
  dist/station "${drum%:*}" >dist/station.out
  expect_lines "${drum#*:}" "^Rework" dist/station.out
done

cc $flags -Drig_spin=faulty_spin -c hosts/c/station.c -o dist/station.o
compile faults dist/station.o

# With this fault, the station has to exit with 1 and end by saying this.
expect_stop() {
  status=0
  FAULT=$1 dist/faults >dist/faults.out 2>dist/faults.err || status=$?
  said=$(cat dist/faults.out dist/faults.err | tail -n 1)
  if [ $status != 1 ] || [ "$said" != "$2" ]; then
    echo "fault $1: the station exited with $status, and said: $said" >&2
    exit 1
  fi
}

# A rework that predicts a pass isn't enough. The station spins after each of two, and then gives up.
expect_stop none "The drum fails."
expect_lines 2 "^Rework" dist/faults.out
expect_lines 3 "measured" dist/faults.out

expect_stop pure_rattle "The drum fails."
expect_lines 1 "^No rework would help" dist/faults.out
expect_lines 1 "measured" dist/faults.out

# The first rework takes all four of its steps. Both would like a 40 g weight, but the only one is on.
expect_stop heavy_loss "The drum fails."
sed -n '/^Rework 1/,/^$/p' dist/faults.out >dist/steps.out
expect_lines 4 " slot " dist/steps.out
expect_lines 1 "^Clip 40 g" dist/faults.out

expect_stop tolerable_motor "The drum fails."
for fault in every_other_mark:300 two_marks_a_turn:1200 slow_motor:240 slightly_slow_motor:585 slightly_fast_motor:615; do
  expect_stop "${fault%:*}" "Refused: the marks give ${fault#*:} rpm, but the motor was set to 600"
done

for fault in unplugged unplugged_after_rework; do
  expect_stop $fault "Refused: the turn after mark 0 shows less than the floor: check the sensor"
done
expect_stop loose_plug "Refused: the turn after mark 12 shows less than the floor: check the sensor"
for fault in lowest_sample highest_sample; do
  expect_stop $fault "Refused: the recording's peaks are cut off: check the sensor's range"
done

# Each reading in turn is 0.3, give or take 0.13 and then 0.07, against a pass limit of 0.4.
for reading in 0 1 2 3 4 5; do
  export READING=$reading
  expect_stop rattle "The drum fails."
  FAULT=slight_rattle dist/faults >dist/faults.out
done

compile tests
dist/tests
