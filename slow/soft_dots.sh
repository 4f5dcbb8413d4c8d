#!/bin/sh
# Takes about five minutes, so the gate doesn't run it. It runs in the package's folder.
set -eu

work=$(mktemp -d)
trap 'rm -rf "$work"' EXIT

stet build --lib c squareup.stet -o "$work/c"
cc -O3 -Wall -Wextra -Werror -iquote "$work/c" slow/soft_dots.c \
  "$work/c/squareup_rt.c" "$work/c/libsquareup.a" -pthread -lm -o "$work/soft_dots"
"$work/soft_dots"
