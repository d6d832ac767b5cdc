#!/bin/sh
# Compares the real vector instructions with the plain version, at both of x86's vector widths.
set -e

folder=$(mktemp -d)
trap 'rm -r "$folder"' EXIT

stet build tests/built.stet -o "$folder/widest"
"$folder/widest"
stet build tests/built.stet --no-avx512 -o "$folder/narrower"
"$folder/narrower"
