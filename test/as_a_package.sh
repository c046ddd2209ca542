#!/bin/sh
# A program that adds this package has to prove some of its claims again, and the prover may go
# about them differently there. This proves and runs the README's examples in a project of its own.
set -eu

package=$PWD
folder=$(mktemp -d)
trap 'rm -rf "$folder"' EXIT

cd "$folder"
stet new reader tool empty
cd reader
rm -f src/*.tests
stet add "$package" books/pagecurl

# The first reads by pointer, and the second by clicker.
for example in 1 2; do
  awk -v wanted="$example" '
    /^```/ { is_wanted = ($0 == "```stet" && ++seen == wanted); next }
    is_wanted
  ' "$package/README.md" > src/main.stet

  stet prove
  stet run > printed
  grep -qx 'The book is open at spread 1\.' printed
done
