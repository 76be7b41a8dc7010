#!/bin/sh
# Builds the library for C, and runs its callers. It runs in the package's folder.
set -eu

stet build --lib c balance.stet -o dist/c

flags="-O2 -Wall -Wextra -Werror -fsanitize=address,undefined -fno-sanitize-recover=all -iquote dist/c"

# Builds the named caller, along with any other files that are given.
compile() {
  name=$1
  shift
  cc $flags "hosts/c/$name.c" "$@" hosts/c/rig.c dist/c/balance_rt.c dist/c/libbalance.a -pthread -lm -o "dist/$name"
}

compile station
dist/station

cc $flags -Drig_spin=faulty_spin -c hosts/c/station.c -o dist/station.o
compile faults dist/station.o

# With this fault, the station has to exit with 1 and end by saying this.
expect_stop() {
  status=0
  FAULT=$1 dist/faults >dist/faults.out 2>dist/faults.err || status=$?
  said=$(cat dist/faults.out dist/faults.err | tail -n 1)
  if [ $status != 1 ] || [ "$said" != "$2" ]; then
    echo "fault $1: the station exited with $status, and said: $said" >&2
    exit 1
  fi
}

expect_stop none "The drum fails."
expect_stop tolerable_motor "The drum fails."
for fault in every_other_mark:300 two_marks_a_turn:1200 slow_motor:240 slightly_slow_motor:585 slightly_fast_motor:615; do
  expect_stop "${fault%:*}" "Refused: the marks give ${fault#*:} rpm, but the motor was set to 600"
done

expect_stop unplugged "Refused: the turn after mark 0 shows less than the floor: check the sensor"
expect_stop loose_plug "Refused: the turn after mark 12 shows less than the floor: check the sensor"
for fault in lowest_sample highest_sample; do
  expect_stop $fault "Refused: the recording's peaks are cut off: check the sensor's range"
done

# Each reading in turn is 0.3, give or take 0.13 and then 0.07, against a pass limit of 0.4.
for reading in 0 1 2 3 4 5; do
  export READING=$reading
  expect_stop rattle "The drum fails."
  FAULT=slight_rattle dist/faults >dist/faults.out
done

compile tests
dist/tests
