#!/bin/sh
# Tests and .stet scripts run vector code a lane at a time. This builds the checks in tests/programs
# as a caller would, so that they run the real instructions, both with and without AVX-512.
set -e

folder=$(mktemp -d)
trap 'rm -rf "$folder"' EXIT

for name in vectors threads; do
  for option in "" --no-avx512; do
    stet build "tests/programs/$name.stet" $option -o "$folder/$name"
    "$folder/$name"
  done
done
