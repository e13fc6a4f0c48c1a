#!/bin/sh
# Runs each of the demo's commands on a gigabyte. It makes a catalogue, verifies and indexes it, and
# then damages and mends it. Last, it corrects a star in another.
set -e

folder=$(mktemp -d)
trap 'rm -rf "$folder"' EXIT
sky="$folder/sky"
list="$folder/list"
spare="$folder/spare"

# $PROGRAM may be a development build, and inside this project those emulate the vector code.
stet build src/catalogue/main.stet -o "$folder/catalogue"
catalogue() { timeout 10 "$folder/catalogue" "$@"; }

# The last batch and the shares all come out uneven.
made=$("$PROGRAM" make "$sky" --stars 67108901)
test "$(catalogue verify "$sky")" = "intact: 67,108,901 stars, checksum ${made##* }"
test "$(catalogue index "$sky" "$list")" = "indexed 16385 blocks"
test "$(catalogue locate "$sky" "$list")" = intact
cp "$sky" "$spare"

# This is the top byte of a star's distance, which is always 0.
printf '\001' | dd of="$sky" bs=1 seek=$((8 + 16 * 50000000 + 11)) conv=notrunc 2>/dev/null
status=0
verdict=$("$PROGRAM" verify "$sky") || status=$?
test "$status" = 1
case "$verdict" in
  "DAMAGED: its checksum is "*", but should be ${made##* }") ;;
  *) echo "unexpected verdict: $verdict"; exit 1 ;;
esac

dd if=/dev/zero of="$sky" bs=4096 seek=100000 count=1 conv=notrunc 2>/dev/null
status=0
report=$(catalogue locate "$sky" "$list") || status=$?
test "$status" = 1
test "$report" = "$(printf 'damaged 409600000..409665536\ndamaged 799997952..800063488')"

# A repair waits for the disk, so it gets no time limit.
mends() {
  answer=$("$folder/catalogue" repair "$sky" "$list" "$spare")
  test "$answer" = "$(printf 'copied %s bytes\nintact' "$1")"
  cmp "$sky" "$spare"
}

mends 131072
: > "$sky"
mends 1073742432

# This one has the default size.
rm "$sky" "$spare"
"$folder/catalogue" make "$sky" > /dev/null
catalogue index "$sky" "$list" > /dev/null

# Linux counts what this shell's finished commands have read. Elsewhere, that isn't measured.
bytes_read() { if [ -r /proc/$$/io ]; then sed -n 's/^rchar: //p' /proc/$$/io; else echo 0; fi; }

earlier=$(bytes_read)
answer=$("$folder/catalogue" set-star "$sky" "$list" 33554432 00112233445566778899aabbccddeeff)
test $(($(bytes_read) - earlier)) -lt 1000000
test "$answer" = "set star 33554432, checksum 8bdd322861938ba4"
test "$(catalogue verify "$sky")" = "intact: 67,108,864 stars, checksum 8bdd322861938ba4"
test "$(catalogue locate "$sky" "$list")" = intact
