#!/bin/sh
# Runs each example in README.md as a user's program, which has to print the text that follows it.
set -eu

package=$PWD
user=$(mktemp -d)
trap 'rm -rf "$user"' EXIT
cd "$user"
stet new . tool empty > /dev/null
stet add "$package" shop/chunkfs > /dev/null

awk '
  /^```stet$/ { count += 1; file = count ".example"; next }
  /^```text$/ { file = count ".expected"; next }
  /^```$/ { file = "" }
  file != "" { print > file }
' "$package/README.md"

for example in *.example; do
  cp "$example" src/main.stet
  stet run src/main.stet > printed
  diff "${example%.example}.expected" printed
done
