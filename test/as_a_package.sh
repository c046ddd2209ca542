#!/bin/sh
# A program that adds this package has to prove some of its claims again, and the prover may go
# about them differently there. This proves and runs the README's example in a project of its own.
set -eu

package=$PWD
folder=$(mktemp -d)
trap 'rm -rf "$folder"' EXIT

cd "$folder"
stet new reader tool empty
cd reader
rm -f src/*.tests
stet add "$package" books/pagecurl
sed -n '/^```stet/,/^```$/p' "$package/README.md" | grep -v '^```' > src/main.stet

stet prove
stet run > printed
grep -qx 'The book is open at spread 1\.' printed
