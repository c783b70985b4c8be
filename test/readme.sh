#!/bin/sh
# Runs README.md's examples through the built program, $PROGRAM. It runs in an empty folder.
set -eu

project=$(dirname "$0")/..
ln -s "$PROGRAM" factorit
cp -R "$project/examples" examples

# Each fenced block has commands, which start with "$ ", and what they print.
awk '/^```/ { is_inside = !is_inside; next } is_inside' "$project/README.md" > shown
sed -n 's/^\$ //p' shown > commands
[ -s commands ] || { echo 'README.md has no examples'; exit 1; }

while IFS= read -r command; do
  printf '$ %s\n' "$command"

  # The examples have faulty answers, and don't show their exit codes.
  sh -c "$command" < /dev/null 2>&1 || [ "$?" = 1 ]
done < commands > printed
diff shown printed
