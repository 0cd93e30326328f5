#!/bin/sh
# Runs the example in README.md as a separate program, and expects the output that's shown there.
set -eu
package=$PWD
work=$(mktemp -d)
trap 'rm -rf "$work"' EXIT

# Prints the lines of the fenced block that has this language.
block() {
  awk -v language="$1" '/^```/ { inside = substr($0, 4) == language; next } inside' \
    "$package/README.md"
}

stet new "$work/buyer" tool empty
cd "$work/buyer"
stet add "$package" local/rankdial

block stet > src/main.stet
stet run src/main.stet > printed
block text | diff - printed
