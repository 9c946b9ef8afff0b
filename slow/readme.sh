#!/bin/sh
# Follows the steps of README.md's first program, and compares what it prints with the text there.
# Run it from the project's top. With a cold cache it keeps every core busy for most of a minute,
# which could upset the timed scripts in test/.
set -eu

package=$PWD
work=$(mktemp -d)
trap 'rm -rf "$work"' EXIT

# The section's commands become a script, which also saves the program and the expected output.
awk '
  /^## / { is_inside = ($0 == "## A first program") }
  !is_inside { next }
  { sub(/^   /, "") }
  /^```sh$/ { kind = "commands"; next }
  /^```stet$/ { kind = "file"; print "cat > src/main.stet <<\\END"; next }
  /^```text$/ { kind = "file"; print "cat > ../expected <<\\END"; next }
  /^```$/ { if (kind == "file") print "END"; kind = ""; next }
  kind == "commands" { sub(/DIR/, "\"$1\"") }
  kind != "" { print }
' README.md > "$work/steps.sh"

cd "$work"
sh -e steps.sh "$package" > printed
tail -n 1 printed | diff expected -
