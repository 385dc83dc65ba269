#!/bin/sh
# Runs README.md's example, and compares what it prints with what README.md shows.
set -e
mkdir -p tmp
trap 'rm -f tmp/readme.stet' EXIT

block() { sed -n "/^\`\`\`$1\$/,/^\`\`\`\$/p" README.md | sed '1d;$d'; }

# Inside its own project, the package is imported without a scope.
block stet | sed 's|prizes/giveaway|giveaway|' > tmp/readme.stet
printed=$(stet run tmp/readme.stet)
if [ "$printed" != "$(block text)" ]; then
  printf "README.md's example printed this instead:\n%s\n" "$printed" >&2
  exit 1
fi
