#!/bin/sh
# Compares suggestions and reworks for full-size drums with a search of every plan. It runs in the
# package's folder.
set -eu

out=dist/quality
stet build --lib c balance.stet -o $out

survey() {
  cc -O2 -Wall -Wextra -Werror -iquote $out "hosts/c/$1.c" $out/balance_rt.c $out/libbalance.a \
    -pthread -lm -o "$out/$1" && "$out/$1"
}

# Each takes about half a minute, so they run side by side.
status=0
survey quality &
survey rework_quality || status=1
wait $! || status=1
exit $status
