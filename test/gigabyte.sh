#!/bin/sh
# Makes a catalogue of just over a gigabyte, verifies it, and then damages it.
set -e

folder=$(mktemp -d)
trap 'rm -rf "$folder"' EXIT
sky="$folder/sky"

# The last batch and the shares all come out uneven.
made=$("$PROGRAM" make "$sky" --stars 67108901)
intact="intact: 67,108,901 stars, checksum ${made##* }"

# $PROGRAM may be a development build, which has no vector instructions, so time an optimized one.
# That takes under a second, so the limit only catches a change that's many times slower.
stet build src/catalogue/main.stet -o "$folder/catalogue"
test "$(timeout 10 "$folder/catalogue" verify "$sky")" = "$intact"
test "$(STET_CORES=1 timeout 10 "$folder/catalogue" verify "$sky")" = "$intact"

# This is the top byte of a star's distance, which is always 0.
printf '\001' | dd of="$sky" bs=1 seek=$((8 + 16 * 50000000 + 11)) conv=notrunc 2>/dev/null
status=0
verdict=$("$PROGRAM" verify "$sky") || status=$?
test "$status" = 1
case "$verdict" in
  "DAMAGED: its checksum is "*", but should be ${made##* }") ;;
  *) echo "unexpected verdict: $verdict"; exit 1 ;;
esac
