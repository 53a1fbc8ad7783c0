#!/bin/sh
# These scripts have to make the same files as they always have.
set -eu

same() {
  [ "$("$PROGRAM" "$(dirname "$0")/$1.txt" "--$2" - | cksum)" = "$3" ]
}

same ../samples/house-clearance wav '4045089455 7420184'
same ../samples/house-clearance svg '1622780871 145361'
same ../samples/last-waltz wav '260006153 6717884'
same ../samples/last-waltz svg '1647807836 261330'
same measured svg '2729467141 42191'
