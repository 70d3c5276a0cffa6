#!/bin/sh
# Runs each of README.md's examples in a separate project, as a new user would, and compares what it
# prints with the block that follows it.
set -eu
package=$PWD
folder=$(mktemp -d)
trap 'rm -rf "$folder"' EXIT
cd "$folder"

awk '
  /^```stet$/ { count++; file = count ".stet"; next }
  /^```$/ && file ~ /stet$/ { getline; file = count ".shown"; next }
  /^```$/ { file = "" }
  file { print > file }
' "$package/README.md"

stet new app tool empty
cd app
stet add "$package" local/regroup
for example in ../*.stet; do
  cp "$example" src/main.stet
  stet run src/main.stet > ../printed
  diff "${example%.stet}.shown" ../printed
done
