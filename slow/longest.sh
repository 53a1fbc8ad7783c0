#!/bin/sh
# Runs the longest sale that a WAV can hold through $PROGRAM. It takes a few minutes.
set -eu

lots=$(seq -f 'crate%g' 52 | tr '\n' ' ')
script() {
  echo "Lots: $lots"
  yes "$lots" | head -n "$1"
}

# The list and its breath, 2,808 rows of 52 beats, and the end.
samples=$(((53 + 2808 * 52) * 14700 + 110250))
[ "$(script 2808 | "$PROGRAM" - --wav - | wc -c)" -eq $((44 + 2 * samples)) ]
[ "$(script 2808 | "$PROGRAM" - --svg - | grep -c 'class="note"')" -eq $((2809 * 52)) ]
script 2809 | "$PROGRAM" - --svg - 2>&1 | grep -q 'longer than a WAV can hold'

# The fullest sale: both hands strike four lots on each of 4,400 beats, 292 times over.
chord='crate1 and crate2 and crate3 and crate4'
fullest() {
  echo "Lots: $lots"
  yes "$chord" | head -n 4400 | tr '\n' ' '
  echo "meanwhile $chord"
  yes Going | head -n 291
}

[ "$(fullest | "$PROGRAM" - --svg - | grep -c 'class="note"')" -eq $((52 + 8 * 4400 * 292)) ]

# The most that can ring at once: both hands go through all the lots under the pedal, ever faster.
chords=$(echo "$lots" | sed -E 's/(\w+) (\w+) (\w+) (\w+)/\1 and \2 and \3 and \4/g')
ringing() {
  echo "Lots: $lots"
  echo "Pedal down"
  yes "$chords" | head -n 16 | tr '\n' ' '
  echo "meanwhile: , $chords"
  yes Going | head -n 291
}

# The list and its breath, 208 beats at each tempo, and the end. The pedal takes no time.
samples=$((53 * 14700 + 110250))
for tempo in $(seq 180 20 6000); do samples=$((samples + 208 * (60 * 44100 / tempo))); done
[ "$(ringing | "$PROGRAM" - --wav - | wc -c)" -eq $((44 + 2 * samples)) ]
