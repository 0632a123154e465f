#!/bin/sh
# Each whole program in README.md has to run in a user's own project, and print what's shown.
set -eu
package=$PWD
work=$(mktemp -d)
trap 'rm -rf "$work"' EXIT
cd "$work"

# An example is a block of output, along with the block of code before it.
awk '
  /^```stet$/ { kind = "code"; code = ""; next }
  /^```text$/ { kind = "output"; n += 1; printf "%s", code > (n ".code"); next }
  /^```$/ { kind = "" }
  kind == "code" { code = code $0 "\n" }
  kind == "output" { print > (n ".expected") }
' "$package/README.md"

stet new program tool empty
cd program
rm -f src/main.tests
stet add "$package" survey/multistage
for code in ../*.code; do
  cp "$code" src/main.stet
  stet run src/main.stet > ../printed
  diff "${code%.code}.expected" ../printed
done
