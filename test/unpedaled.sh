#!/bin/sh
# The samples have no pedal, so they have to make the same files as they did before there was one.
set -eu

same() {
  [ "$("$PROGRAM" "$(dirname "$0")/../samples/$1.txt" "--$2" - | cksum)" = "$3" ]
}

same house-clearance wav '4045089455 7420184'
same house-clearance svg '1622780871 145361'
same last-waltz wav '260006153 6717884'
same last-waltz svg '1647807836 261330'
