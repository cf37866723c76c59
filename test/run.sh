#!/bin/sh
# Plays the built program, $PROGRAM, in an empty folder.
set -eu

# Works a job as a learner who takes every hint, going only by what the program prints.
play() {
  : > commands
  while :; do
    { cat commands; echo hint; } | "$PROGRAM" --job "$1" --probe "$2" > out
    suggested=$(sed -n 's/^Try `\(.*\)`\. .*/\1/p' out)
    [ -n "$suggested" ] || break
    echo "$suggested" >> commands
    [ "$(wc -l < commands)" -le 3 ]
  done

  # The one suspect that's left is the right answer, and its part mends the board.
  { cat commands; echo suspects; } | "$PROGRAM" --job "$1" --probe "$2" > out
  sed -n 's/^  U[1-9] .\{13\} \(U.*\)/\1/p' out > suspects
  grep -q '^1 candidate is left' out
  { cat commands; sed 's/^/answer /' suspects; sed 's/^\(U.\).*/swap \1/' suspects; } |
    "$PROGRAM" --job "$1" --probe "$2" > out
  grep -q 'the board passes every test' out
  grep -q '0 wrong answers, 0 wasted parts' out
}

for job in $(seq 1 20); do
  echo "job $job"
  play "$job" counter
  play "$job" lamp
done

# Two seconds of sound, at 8,000 samples a second, after a header of 44 bytes.
echo 'sound tune' | "$PROGRAM" --sound tune.wav > out
[ "$(wc -c < tune.wav)" -eq 32044 ]

# Output that can't be written ends the job with 1.
code=0
echo 'frame game' | "$PROGRAM" > /dev/full 2> errors || code=$?
[ "$code" -eq 1 ]
grep -q '^repair-bench: ' errors

# A long session, and a very long line.
yes 'frame game' | head -n 2000 | "$PROGRAM" --job 1 > out
[ "$(grep -c '^\[frame game' out)" -eq 2000 ]
yes 'probe U3 A5' | head -n 2000 | "$PROGRAM" --job 12 --probe lamp > out
[ "$(grep -c '^Pulsing\.$' out)" -eq 2000 ]
{ printf 'answer '; yes 'U1' | head -n 1000000 | tr '\n' ' '; } | "$PROGRAM" > out
grep -q 'no such fault' out
