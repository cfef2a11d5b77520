#!/bin/sh
# Times a build on a corpus that corpus.py wrote: sh bench/time.sh PROGRAM FOLDER [TEXT [OPTION...]]
program=$1 folder=$2 text=${3:-text}
shift $(($# < 3 ? $# : 3))
for _ in 1 2 3 4 5; do
  rm -f "$folder/output"
  env time -f "%e s, %U s user, %S s system, %M KB" "$program" \
    -w "$folder/words" -j "$folder/joins" -g "$folder/grammar" "$@" "$folder/$text" >"$folder/output"
done
