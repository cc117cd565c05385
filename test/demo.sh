#!/bin/sh
# Runs the built demo on its own mug, and on the largest photos and lengths.
set -e
work=$(mktemp -d)
trap 'rm -rf "$work"' EXIT
stet build demo/main.stet -o "$work/demo"

# Takes a length, and then the demo's other arguments.
expect_safe_string() {
  length=$1
  shift
  "$work/demo" --length "$length" "$@" > "$work/text"
  grep -Eqx "[A-Za-z0-9_-]{7,$length}" "$work/text"
}

# Takes a width, a height and a length.
expect_round_trip() {
  { printf 'P6\n%s %s\n255\n' "$1" "$2"; seq 100000000 | head -c $((3 * $1 * $2)); } > "$work/in.ppm"
  expect_safe_string "$3" "$work/in.ppm" --out "$work/out.ppm"
  [ "$(wc -c < "$work/out.ppm")" -eq "$(wc -c < "$work/in.ppm")" ]
}

# Takes the width, the height and the length of a page for the last photo.
expect_page() {
  expect_safe_string "$3" "$work/in.ppm" --page "$work/page"
  grep -Eq 'src="data:image/png;base64,[A-Za-z0-9+/]+={0,2}"' "$work/page/index.html"
  grep -q "src=\"photo.bmp\" width=\"$1\" height=\"$2\"" "$work/page/index.html"
  [ "$(wc -c < "$work/page/photo.bmp")" -eq $((54 + (3 * $1 + 3) / 4 * 4 * $2)) ]
}

expect_safe_string 7
expect_safe_string 200
expect_safe_string 20000
expect_round_trip 6000 4000 200

# That photo was shrunk and drawn on all cores, and one core has to get the same.
STET_CORES=1 "$work/demo" --length 200 "$work/in.ppm" --out "$work/alone.ppm" | cmp - "$work/text"
cmp "$work/alone.ppm" "$work/out.ppm"

expect_page 6000 4000 20000
expect_round_trip 1048576 4 200
expect_page 1048576 4 14
expect_round_trip 4 1048576 200
expect_page 4 1048576 200
expect_round_trip 1 1 200
expect_page 1 1 200

if "$work/demo" --length 6 2> "$work/error"; then exit 1; fi
grep -q 'needs 7 characters' "$work/error"
if "$work/demo" --length 13 --page "$work/page" 2> "$work/error"; then exit 1; fi
grep -q 'needs 14 characters' "$work/error"
