#!/bin/sh
# Runs README.md's examples in a project of its own, as a user would.
set -eu

. test/new_project.sh

# Takes an example's number, and reads what it should print.
check_example() {
  awk -v wanted="$1" '/^```/ { inside = /stet/ && ++seen == wanted; next } inside' \
    "$package/README.md" > src/main.stet
  stet run src/main.stet > printed < /dev/null
  diff - printed

  # A `proved require` in the wrong place makes every importer prove our claims again.
  stet prove > proved 2>&1 || { cat proved; exit 1; }
  if grep '^Proved' proved; then exit 1; fi
}

check_example 1 <<'END'
Salt or Tides?
Moths or Tides?
Moths will rank 1 to 2
[["Moths"], ["Tides"], ["Salt"]]
it contradicts earlier answers: Moths beats Tides, Tides beats Salt
END

check_example 2 <<'END'
[[93], [87]]
[87, 93]
END

check_example 3 <<'END'
Salt or Tides?
there's no answer about Tides and Salt to correct
END

check_example 4 <<'END'
[["Tides", "Moths", "Salt"]]
END
