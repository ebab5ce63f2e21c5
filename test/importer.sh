#!/bin/sh
# Runs README.md's examples in a project of its own, as a user would, and checks that each prints
# what README.md shows.
set -eu

. test/new_project.sh

# Prints one of README.md's blocks, given its language and its number among those.
block() {
  awk -v fence="\`\`\`$1" -v wanted="$2" \
    '/^```/ { inside = $0 == fence && ++seen == wanted; next } inside' "$package/README.md"
}

examples=$(grep -c '^```stet$' "$package/README.md")
for number in $(seq "$examples"); do
  block stet "$number" > src/main.stet
  if grep -q '^import io$' src/main.stet; then stet needs src/main.stet --fix; fi
  stet run src/main.stet > printed < /dev/null
  block text "$number" | diff - printed

  # A `proved require` in the wrong place makes every importer prove our claims again.
  stet prove > proved 2>&1 || { cat proved; exit 1; }
  if grep '^Proved' proved; then exit 1; fi
done
