#!/bin/sh
# Builds the library for C, and runs its callers. It runs in the package's folder.
set -eu

work=$(mktemp -d)
trap 'rm -rf "$work"' EXIT

stet build --lib c squareup.stet -o "$work/c"
for program in square_ppm make_sample library_test; do
  cc -O2 -Wall -Wextra -Werror -iquote "$work/c" "hosts/c/$program.c" \
    "$work/c/squareup_rt.c" "$work/c/libsquareup.a" -pthread -lm -o "$work/$program"
done

cd "$work"
./library_test

./make_sample > photo.ppm

./square_ppm photo.ppm view.ppm 1200x900 900 1 25 350,100 1530,170 1580,1110 160,1010 > report
cat report
grep -qx 'view: 900 x 675' report
grep -q '^corners: 336\..,100\.. 1535\..,174\.. 1576\..,1119\.. 161\..,1016\..$' report
grep -q '^bowing: 0.075,' report
test "$(wc -c < view.ppm)" -eq $((15 + 900 * 675 * 3))

for bowing in 0.000 0.080 -0.010; do
  for radius in 25 0; do
    ./square_ppm photo.ppm given.ppm 1200x900 900 1 $radius 350,100 1530,170 1580,1110 160,1010 $bowing > report
    grep -q "^bowing: $bowing," report
  done
done

# Expects the sample shot to give a view of this size, with these flags and at most this long side.
expect_view() {
  width=$1 height=$2 long_side=$3
  shift 3
  ./square_ppm "$@" photo.ppm sized.ppm 1200x900 "$long_side" 1 25 350,100 1530,170 1580,1110 160,1010 > report
  grep -qx "view: $width x $height" report
  test "$(head -n 2 sized.ppm | tail -n 1)" = "$width $height"
}

expect_view 957 718 65535 --largest
expect_view 900 670 900 --part 12,12,1176,876

# This part is 4 mm inside the card's plain patch.
expect_view 116 56 116 --largest --part 124,124,232,112
test "$(tail -c $((116 * 56 * 3)) sized.ppm | od -An -v -tx1 -w3 | sort -u)" = ' cb 8d 2f'

expect_view 370 220 300 --part 450,650,300,150 --bleed 35
expect_view 370 220 300 --part 450,650,300,150 --bleed 35 --largest

# This bleed is 20 mm wide, so it carries on to the same rectangle of the plain patch.
expect_view 116 56 96 --part 144,144,192,72 --bleed 10
test "$(tail -c $((116 * 56 * 3)) sized.ppm | od -An -v -tx1 -w3 | sort -u)" = ' cb 8d 2f'

expect_view 900 675 900 --bleed 0
cmp sized.ppm view.ppm

# Expects a run to end with this status and these words, and to leave the earlier view as it was.
cp view.ppm earlier.ppm
expect_failure() {
  expected=$1 words=$2 flags_and_photo=$3
  shift 3
  status=0
  ./square_ppm $flags_and_photo view.ppm "$@" 2> message || status=$?
  cat message >&2
  test "$status" -eq "$expected"
  grep -q "$words" message
  cmp view.ppm earlier.ppm
}

head -c 5000 photo.ppm > short.ppm
expect_failure 1 'too little detail' photo.ppm 1200x900 1200 1 25 350,100 1530,170 1580,1110 160,1010
expect_failure 1 'crossed' photo.ppm 1200x900 900 1 25 350,100 1530,170 160,1010 1580,1110
expect_failure 1 'mirror' photo.ppm 1200x900 900 1 25 350,100 160,1010 1580,1110 1530,170
expect_failure 1 'top edge' photo.ppm 1200x900 900 1 25 350,160 1530,230 1580,1110 160,1010
expect_failure 1 'any bowing' photo.ppm 1200x900 900 1 25 350,100 1530,170 1580,1110 160,1010 0.26
expect_failure 1 'any bowing' photo.ppm 1200x900 900 1 0 350,100 1530,170 1580,1110 160,1010 nan
expect_failure 1 'past the canvas' '--part 801,650,400,250 photo.ppm' 1200x900 100 1 25 350,100 1530,170 1580,1110 160,1010
expect_failure 1 'over 65,535' '--largest photo.ppm' 1200x900 65536 1 25 350,100 1530,170 1580,1110 160,1010
expect_failure 1 'bleed is negative' '--part 400,300,400,250 --bleed -1 photo.ppm' 1200x900 100 1 25 350,100 1530,170 1580,1110 160,1010
expect_failure 1 'past the canvas' '--bleed 1 photo.ppm' 1200x900 100 1 25 350,100 1530,170 1580,1110 160,1010
expect_failure 2 'usage' '--bleed 1.5 photo.ppm' 1200x900 100 1 25 350,100 1530,170 1580,1110 160,1010
expect_failure 2 'usage' '--part 20,20,100 photo.ppm' 1200x900 100 1 25 350,100 1530,170 1580,1110 160,1010
expect_failure 2 'usage' photo.ppm 1200x900 900 1 25 350,100 1530,170 1580,1110 160,1010 wide
expect_failure 2 'usage' photo.ppm 1200 900 1 25 350,100 1530,170 1580,1110 160,1010
expect_failure 2 "can't read" short.ppm 1200x900 900 1 25 350,100 1530,170 1580,1110 160,1010
expect_failure 2 "can't write the report" photo.ppm 1200x900 900 1 25 350,100 1530,170 1580,1110 160,1010 > /dev/full
