#!/bin/sh
# Builds the demo inside this project, and in four ways as a program that imports the package. Each
# build has to verify a gigabyte in time, and three of them have to keep the vector code.
set -e

folder=$(mktemp -d)
trap 'rm -rf "$folder"' EXIT

# $PROGRAM may be a development build, and inside this project those emulate the vector code.
stet build src/catalogue/main.stet -o "$folder/catalogue"

# The importer's development build is what `stet run` makes. Its release has to prove the scanners'
# claims again, without this project's proofs/found.
package=$(pwd)
stet new "$folder/caller" tool empty
for source in src/catalogue/*.stet; do
  sed 's|^import any_crc|import stars/any_crc|' "$source" > "$folder/caller/src/${source##*/}"
done
(
  cd "$folder/caller"
  stet add "$package" stars/any_crc
  stet needs --fix
  stet build --dev -o "$folder/development"
  stet build -o "$folder/plain"
  stet release
  sed 's|crc_64_xz)|crc_64_xz, always_use_vectors: true)|' src/stars.stet > "$folder/edited"
  mv "$folder/edited" src/stars.stet
  stet build -o "$folder/opted_in"
)

# A release that can't find those proofs still succeeds, but without the vector code. That's three
# times slower, which the time limit wouldn't notice.
for build in catalogue opted_in caller/out/main; do
  grep -q scan_tiles "$folder/$build" || { echo "$build has no vector code"; exit 1; }
done

# The shares all come out uneven.
sky="$folder/sky"
made=$("$folder/catalogue" make "$sky" --stars 67108901)
intact="intact: 67,108,901 stars, checksum ${made##* }"

# The slowest build takes about two seconds, so this only catches a change that's many times slower.
for build in catalogue development plain opted_in caller/out/main; do
  test "$(timeout 10 "$folder/$build" verify "$sky")" = "$intact"
  test "$(STET_CORES=1 timeout 10 "$folder/$build" verify "$sky")" = "$intact"
done

"$folder/catalogue" index "$sky" "$folder/list" > /dev/null
for build in development plain caller/out/main; do
  test "$(timeout 10 "$folder/$build" locate "$sky" "$folder/list")" = intact
done
