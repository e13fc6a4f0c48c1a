#!/bin/sh
# Makes set-star's writes fail in ways that the simulated disk doesn't.
set -e

folder=$(mktemp -d)
trap 'rm -rf "$folder"' EXIT

stet build src/catalogue/main.stet -o "$folder/catalogue"
cd "$folder"
./catalogue make spare --stars 70
./catalogue index spare list
cp spare sky

# This is the same catalogue's manifest of CRC-64/XZ, as earlier versions of `index` saved it.
base64 -d > xz_list << END
Q1JDTElTVDFAAAAAAAAAAJM26qnr4fBC//////////8BAAAAAAAAAAEAAAAA
AAAA//////////8AAAEAAAAAAHAEAAAAAAAAwMqCQmVzaraLhUK+JhFRNA==
END

# Runs a command that has to exit with 2 and give a message.
fails() {
  code=0
  "$@" 2> message || code=$?
  test "$code" = 2
  grep -q '^catalogue: ' message
}

# Star 31 is at 504. This changes its first nine bytes by CRC-64/XZ's polynomial, so with xz_list no
# checksum would notice if only those were written.
star=$(
  set -- 0x85 0x1e 0x0e 0xaf 0x2b 0xaf 0xd8 0x92 1 1 1 1 1 1 1 1
  for byte in $(od -An -v -tu1 -j 504 -N 16 spare); do
    printf %02x $((byte ^ $1))
    shift
  done
)

# A limit on a file's size cuts a write at that very byte, here in the star or in the checksum.
if command -v prlimit > /dev/null; then
  for limit in $(seq 504 520) $(seq 1128 1135); do
    for manifest in list xz_list; do
      fails prlimit --fsize="$limit" ./catalogue set-star sky "$manifest" 31 "$star"
      ./catalogue repair sky "$manifest" spare > /dev/null
      cmp sky spare
    done
  done
fi

# Lost output is a failure too, though the star is set by then.
if [ -c /dev/full ]; then
  fails ./catalogue set-star sky list 31 "$star" > /dev/full
  test "$(od -An -v -tx1 -j 504 -N 16 sky | tr -d ' \n')" = "$star"
  test "$(./catalogue locate sky list)" = intact
fi
