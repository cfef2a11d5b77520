#!/bin/sh
# Runs the built program, $PROGRAM, on real threads. It starts in an empty folder.
set -e

echo 'a S' > words
echo '_ + _ -> _' > joins
echo 'S -> S S' > grammar
echo aaaaaaaaaaa | "$PROGRAM" -w words -j joins -g grammar -t 4 > out
grep -qx '  16796 readings' out
