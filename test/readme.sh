#!/bin/sh
# Checks that README.md's example prints what it's said to. It runs in the package's folder.
set -eu

out=dist/readme
stet build --lib c balance.stet -o $out

# Prints README.md's first block in this language.
first_block() {
  sed -n "/^\`\`\`$1\$/,/^\`\`\`\$/p" README.md | sed '1d; /^```$/,$d'
}

first_block c >$out/example.c
cc -O2 -Wall -Wextra -Werror -iquote $out $out/example.c $out/balance_rt.c $out/libbalance.a \
  -pthread -lm -o $out/example
$out/example >$out/printed
first_block text | diff - $out/printed
