#!/bin/sh
# Builds the library for C, and runs its callers. It runs in the package's folder.
set -eu

work=$(mktemp -d)
trap 'rm -rf "$work"' EXIT

stet build --lib c squareup.stet -o "$work/c"
for program in square_ppm make_sample library_test; do
  cc -O2 -Wall -Wextra -Werror -iquote "$work/c" "hosts/c/$program.c" \
    "$work/c/squareup_rt.c" "$work/c/libsquareup.a" -pthread -lm -o "$work/$program"
done

cd "$work"
./library_test

./make_sample > photo.ppm

./square_ppm photo.ppm view.ppm 1200x900 900 1 25 350,100 1530,170 1580,1110 160,1010 > report
cat report
grep -qx 'view: 900 x 675' report
grep -q '^corners: 336\..,100\.. 1535\..,174\.. 1576\..,1119\.. 161\..,1016\..$' report
grep -q '^bowing: 0.075,' report
test "$(wc -c < view.ppm)" -eq $((15 + 900 * 675 * 3))

for bowing in 0.000 0.080 -0.010; do
  for radius in 25 0; do
    ./square_ppm photo.ppm given.ppm 1200x900 900 1 $radius 350,100 1530,170 1580,1110 160,1010 $bowing > report
    grep -q "^bowing: $bowing," report
  done
done

# Expects a run to end with this status and these words, and to leave the earlier view as it was.
cp view.ppm earlier.ppm
expect_failure() {
  expected=$1 words=$2 photo=$3
  shift 3
  status=0
  ./square_ppm "$photo" view.ppm "$@" 2> message || status=$?
  cat message >&2
  test "$status" -eq "$expected"
  grep -q "$words" message
  cmp view.ppm earlier.ppm
}

head -c 5000 photo.ppm > short.ppm
expect_failure 1 'too little detail' photo.ppm 1200x900 1200 1 25 350,100 1530,170 1580,1110 160,1010
expect_failure 1 'crossed' photo.ppm 1200x900 900 1 25 350,100 1530,170 160,1010 1580,1110
expect_failure 1 'mirror' photo.ppm 1200x900 900 1 25 350,100 160,1010 1580,1110 1530,170
expect_failure 1 'top edge' photo.ppm 1200x900 900 1 25 350,160 1530,230 1580,1110 160,1010
expect_failure 1 'any bowing' photo.ppm 1200x900 900 1 25 350,100 1530,170 1580,1110 160,1010 0.26
expect_failure 1 'any bowing' photo.ppm 1200x900 900 1 0 350,100 1530,170 1580,1110 160,1010 nan
expect_failure 2 'usage' photo.ppm 1200x900 900 1 25 350,100 1530,170 1580,1110 160,1010 wide
expect_failure 2 'usage' photo.ppm 1200 900 1 25 350,100 1530,170 1580,1110 160,1010
expect_failure 2 "can't read" short.ppm 1200x900 900 1 25 350,100 1530,170 1580,1110 160,1010
expect_failure 2 "can't write the report" photo.ppm 1200x900 900 1 25 350,100 1530,170 1580,1110 160,1010 > /dev/full
