#!/bin/sh
# Adds the package to a new project, as README.md says to, and runs the README's examples there.
set -eu

package=$PWD
work=$(mktemp -d)
trap 'rm -rf "$work"' EXIT
cd "$work"

stet new app tool empty
cd app
stet add "$package" local/strips > ../added 2>&1 || { cat ../added; exit 1; }
cat ../added
if grep -q 'unproved guard' ../added; then
  echo "Users would be told of guards that could panic." >&2
  exit 1
fi

awk '/^```stet$/ { file = "../example" ++count; next } /^```$/ { file = "" } file { print > file }' \
  "$package/README.md"

# Each line that prints has what it should print in its comment.
for example in ../example1 ../example2 ../example3; do
  cp "$example" src/main.stet
  sed -n 's|.*Console.print(.*  // ||p' src/main.stet > ../expected
  stet run src/main.stet > ../printed
  test -s ../expected
  diff ../expected ../printed
done

test ! -e ../example4
