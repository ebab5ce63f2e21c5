#!/bin/sh
# Runs README.md's example in a project of its own, as a user would.
set -eu

package=$PWD
project=$(mktemp -d)
trap 'rm -rf "$project"' EXIT
cd "$project"
stet new . tool empty
stet add "$package" local/askrank
sed -n '/^```stet$/,/^```$/p' "$package/README.md" | grep -v '^```' > src/main.stet

stet run src/main.stet > printed
diff - printed <<'END'
Salt or Tides?
Moths or Tides?
Moths will rank 1 to 2
[["Moths"], ["Tides"], ["Salt"]]
it contradicts earlier answers: Moths beats Tides, Tides beats Salt
END

# A `proved require` in the wrong place makes every importer prove our claims again.
stet prove > proved 2>&1 || { cat proved; exit 1; }
if grep '^Proved' proved; then exit 1; fi
