#!/bin/sh
# Builds and runs each of README.md's examples as it's printed, in a program that adds this package.
set -eu

package=$PWD
folder=$(mktemp -d)
trap 'rm -rf "$folder"' EXIT

stet new "$folder/user" tool empty
cd "$folder/user"
stet add "$package" local/fragile
awk '/^```/ { file = /stet/ ? "src/example" ++count ".stet" : ""; next } file { print > file }' \
  "$package/README.md"

for example in src/example*.stet; do stet run "$example"; done
