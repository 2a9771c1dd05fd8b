#!/bin/sh
# Runs each example in README.md in a new project, and compares what it prints with what's shown.
set -eu

package=$PWD
folder=$(mktemp -d)
trap 'rm -rf "$folder"' EXIT
cd "$folder"

awk '
  /^```stet$/ { file = "example" ++count ".code"; next }
  /^```text$/ { file = "example" count ".shown"; next }
  /^```$/ { file = "" }
  file { print > file }
' "$package/README.md"

stet new user tool empty
cd user
stet add "$package" local/relayout
for example in ../example*.code; do
  cp "$example" src/main.stet
  stet run src/main.stet > ../printed
  diff "${example%.code}.shown" ../printed
done
