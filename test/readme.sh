#!/bin/sh
# Runs README.md's examples in order, in one shell, and checks that each prints what's shown.
set -eu
project=$(cd "$(dirname "$0")/.." && pwd)

# These stand in for the project's folder and its `stet build`.
ln -s "$project/examples" examples
mkdir tmp && cd tmp
ln -s "$PROGRAM" unwind

sed -n '/^```console$/,/^```$/p' "$project/README.md" | grep -v '^```' > ../shown
sed -n 's/^\$ //p' ../shown > ../commands
test -s ../commands
while IFS= read -r command; do
  printf '$ %s\n' "$command"
  eval "$command" < /dev/null 2>&1 || echo "exit $?"
done < ../commands > ../printed
diff ../shown ../printed
