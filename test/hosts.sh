#!/bin/sh
# Builds the library for C, and runs its callers. It runs in the package's folder.
set -eu

stet build --lib c balance.stet -o dist/c

compile() {
  cc -O2 -Wall -Wextra -Werror -fsanitize=address,undefined -fno-sanitize-recover=all -iquote dist/c \
    "hosts/c/$1.c" hosts/c/rig.c dist/c/balance_rt.c dist/c/libbalance.a -pthread -lm -o "dist/$1"
}

compile station
dist/station

compile tests
dist/tests
