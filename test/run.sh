#!/bin/sh
# Tests the built program, $PROGRAM, with real files and pipes. It runs in an empty folder.
set -eu

printf 'Lots: bed, lamp.\nlamp bed -, going, going, sold!\n' > script
"$PROGRAM" script --wav saved.wav
"$PROGRAM" - --wav - < script | cmp - saved.wav
[ "$(head -c 4 saved.wav)" = RIFF ]
