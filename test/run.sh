#!/bin/sh
# Tests the built program, $PROGRAM, with real files and pipes. It runs in an empty folder.
set -eu

printf 'Lots: bed, lamp.\nlamp bed -, going, going, sold!\n' > script
"$PROGRAM" script --wav saved.wav
"$PROGRAM" - --wav - < script | cmp - saved.wav
[ "$(head -c 4 saved.wav)" = RIFF ]

# A script can be redirected or piped in, and it's never overwritten, by whatever name.
cat script | "$PROGRAM" - --wav - | cmp - saved.wav
cp script original
ln script hard_link
ln -s script soft_link
for source in - script; do
  for output in script hard_link soft_link; do
    status=0
    "$PROGRAM" "$source" --wav new.wav --svg "$output" < script 2> message || status=$?
    [ "$status" -eq 2 ]
    [ "$(cat message)" = 'everything-must-go: that would overwrite the script' ]
    [ ! -e new.wav ]
    cmp script original
  done
done

# Runs the command, and checks that it's refused for the reason that's given first.
refused() {
  reason=$1
  shift
  status=0
  "$PROGRAM" "$@" 2> message || status=$?
  [ "$status" -eq 2 ] && [ "$(cat message)" = "everything-must-go: $reason" ]
}

# The shell may have pointed standard input or output at the script, or at the other output.
refused 'that would overwrite the script' script --svg - >> script
refused 'that would overwrite the script' - --wav script <> script
cmp script original
refused "the sound and the score can't go to the same place" script --wav - --svg both > both
"$PROGRAM" script --wav /dev/null --svg - > /dev/null

# A name that's too long is a file that can't be saved, and not a wrong option.
status=0
"$PROGRAM" script --wav "$(printf '%0300d' 0)" 2> message || status=$?
[ "$status" -eq 3 ]

# A card of one word that nearly fills a WAV is broken into lines, and keeps all its letters.
printf 'Lots: bed. "%s"' "$(head -c 1200000 /dev/zero | tr '\0' Z)" > long_card
[ "$("$PROGRAM" long_card --svg - | tr -cd Z | wc -c)" -eq 1200000 ]
