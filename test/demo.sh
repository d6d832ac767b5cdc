#!/bin/sh
# The demo's source is 1% of the power. It should show once the calibration has started, not before.
set -e

folder=$(mktemp -d)
trap 'rm -r "$folder"' EXIT

stet build examples/demo.stet -o "$folder/demo"
"$folder/demo" >"$folder/printed"
cat "$folder/printed"
awk '
  $1 == 16384 && $5 + 0 > -0.2 && $5 + 0 < 0.2 { hidden = 1 }
  $1 == 40960 && $5 + 0 > 0.8 && $5 + 0 < 1.2 && $2 == 0 && $3 == 16384 && $4 == 16 { found = 1 }
  END { exit !(hidden && found) }
' "$folder/printed"
