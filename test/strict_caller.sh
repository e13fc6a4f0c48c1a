#!/bin/sh
# Releases and runs tests/programs/strict_caller.stet as a program that imports the package.
set -e

folder=$(mktemp -d)
trap 'rm -rf "$folder"' EXIT
package=$(pwd)

stet new "$folder/caller" tool empty
cd "$folder/caller"
sed 's|^import any_crc|import stars/any_crc|' "$package/tests/programs/strict_caller.stet" \
  > src/main.stet
stet add "$package" stars/any_crc
stet release
out/main
