#!/bin/sh
# Tests the built program, $PROGRAM, with real files and pipes. It runs in an empty folder.
set -eu

# Runs the command, and checks that it exits with the status that's given first.
exits_with() {
  expected=$1
  shift
  status=0
  "$PROGRAM" "$@" 2> message || status=$?
  [ "$status" -eq "$expected" ]
}

# Runs the command, and checks that it's refused for the reason that's given first.
refused() {
  reason=$1
  shift
  exits_with 2 "$@"
  [ "$(cat message)" = "everything-must-go: $reason" ]
}

# A script can be named, redirected or piped in.
printf 'Lots: bed, lamp.\nlamp bed -, going, going, sold!\n' > script
"$PROGRAM" script --wav saved.wav
[ "$(head -c 4 saved.wav)" = RIFF ]
"$PROGRAM" - --wav - < script | cmp - saved.wav
cat script | "$PROGRAM" - --wav - | cmp - saved.wav

# It's never overwritten, by whatever name.
cp script original
ln script hard_link
ln -s script soft_link
for source in - script; do
  for output in script hard_link soft_link; do
    refused 'that would overwrite the script' "$source" --wav new.wav --svg "$output" < script
    [ ! -e new.wav ]
    cmp script original
  done
done

# The shell may have pointed standard input or output at the script, or at the other output.
refused 'that would overwrite the script' script --svg - >> script
refused 'that would overwrite the script' - --wav script <> script
cmp script original
refused "the sound and the score can't go to the same place" script --wav - --svg both > both
"$PROGRAM" script --wav /dev/null --svg - > /dev/null

# A name that's too long is a file that can't be saved, and not a wrong option.
exits_with 3 script --wav "$(printf '%0300d' 0)"

# A card of one word that nearly fills a WAV is broken into lines, and keeps all its letters.
printf 'Lots: bed. "%s"' "$(head -c 1200000 /dev/zero | tr '\0' Z)" > long_card
[ "$("$PROGRAM" long_card --svg - | tr -cd Z | wc -c)" -eq 1200000 ]
