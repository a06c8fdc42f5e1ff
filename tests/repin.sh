#!/bin/sh
# Takes the numbers that roomy.tests and crowded.tests pin, from the earlier machines that they came
# from. Run it from the package's top, in a clone that has the whole history.
#
# Each machine is given today's history.stet, since two later fixes there changed the counts
# (a24d152 and 7762469). If a change elsewhere is meant to alter them, make it here too.
set -eu

scratch=$(mktemp -d)
trap 'rm -rf "$scratch"' EXIT

take_numbers() {
  commit=$1 tests=$2 old=$scratch/$1
  git clone --quiet . "$old"
  git -C "$old" checkout --quiet "$commit"

  # cooling_from has since become a method.
  cp history.stet history.tests "$old"
  git show "$commit:numa.stet" |
    sed 's/history\.cooling_from/@histories[page].cooling_from/' >"$old/numa.stet"

  # Print each number in place of expecting it, so stet may warn that a test expects nothing.
  # Neither machine has a displace_ratio.
  sed -E -e 's/expect (.*) == [0-9_]+$/trace(\1)/' \
    -e '/ratio = each/d' -e 's/\.with_ratio\(ratio\)//' "$tests" >"$old/$tests"

  echo "$tests, from the machine at $commit:"
  (cd "$old" && stet test "$tests")
}

take_numbers 04111b2 tests/roomy.tests
take_numbers e61ccb4 tests/crowded.tests
