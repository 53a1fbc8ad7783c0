#!/bin/sh
# Runs the longest sale that a WAV can hold through $PROGRAM. It takes a few minutes.
set -eu

lots=$(seq -f 'crate%g' 52 | tr '\n' ' ')
script() {
  echo "Lots: $lots"
  yes "$lots" | head -n "$1"
}

# The list and its breath, 2,808 rows of 52 beats, and the end.
samples=$(((53 + 2808 * 52) * 14700 + 110250))
[ "$(script 2808 | "$PROGRAM" - --wav - | wc -c)" -eq $((44 + 2 * samples)) ]
[ "$(script 2808 | "$PROGRAM" - --svg - | grep -c 'class="note"')" -eq $((2809 * 52)) ]
script 2809 | "$PROGRAM" - --svg - 2>&1 | grep -q 'longer than a WAV can hold'
