#!/bin/sh
# Builds and runs each of README.md's examples as it's printed, in a program that adds this package.
# Each has to print the text that's shown after it.
set -eu

package=$PWD
folder=$(mktemp -d)
trap 'rm -rf "$folder"' EXIT

stet new "$folder/user" tool empty
cd "$folder/user"
stet add "$package" local/fragile
awk '/^```stet/ { file = "src/example" ++count ".stet"; next }
  /^```text/ { file = "src/example" count ".txt"; next }
  /^```/ { file = ""; next }
  file { print > file }' "$package/README.md"

for example in src/example*.stet; do
  stet run "$example" > printed.txt
  diff "${example%.stet}.txt" printed.txt
done
