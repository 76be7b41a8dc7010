#!/bin/sh
# Compares reworks of full-size drums with a search of every plan. It runs in the package's folder.
set -eu

out=dist/rework_quality
stet build --lib c balance.stet -o $out
cc -O2 -Wall -Wextra -Werror -iquote $out hosts/c/rework_quality.c $out/balance_rt.c $out/libbalance.a \
  -pthread -lm -o $out/rework_quality
$out/rework_quality
