#!/bin/sh
# Runs each program in README.md as it's shown there, and compares what it prints with the block of
# text that follows it.
. test/helpers/setup.sh

awk '
  /^```stet$/ { file = "example" ++count ".program"; next }
  /^```text$/ { file = "example" count ".output"; next }
  /^```/ { file = ""; next }
  file != "" { print > file }
' "$package/README.md"

for example in example*.program; do
  cp "$example" src/main.stet
  stet run > printed
  diff "${example%.program}.output" printed
done
