#!/bin/sh
# Plays the built program, $PROGRAM, through real pipes.
set -e

# Each reply has to arrive while the program is still waiting for the next line.
mkfifo moves replies
timeout 30 "$PROGRAM" < moves > replies &
game=$!
exec 3> moves 4< replies

wait_for() {
  while read -r line <&4; do
    case $line in *"$1"*) return 0 ;; esac
  done
  echo "never saw '$1'"
  exit 1
}

wait_for '40 minutes until tea'
echo 'ask 5' >&3
wait_for '39 minutes until tea'
printf 'object 5 guesswork\r\n' >&3
wait_for 'Upheld.'
echo 'quit' >&3
wait_for 'adjourned'
wait "$game"

# A ten-megabyte line and invalid UTF-8 are only mistakes, and the end of the input ends the game.
{ head -c 10000000 /dev/zero | tr '\0' 'x'; printf '\n\377\376\nrest'; } | "$PROGRAM" > out
test "$(grep -c 'does not follow you' out)" = 2
grep -q 'I find the goose GUILTY' out

# So is a ten-megabyte name, and Wilf can still be called afterward.
{ printf 'next\ncall '; head -c 10000000 /dev/zero | tr '\0' 'x'; printf '\ncall wilf\nrest'; } | "$PROGRAM" > out
grep -q 'Call whom?' out
grep -q '32 minutes until tea' out
grep -q 'The Beadle: "Statement 12' out

# An undo with ten megabytes after it isn't understood, and the real one still finds the last move
# after a hundred thousand lines that took no time.
{ printf 'ask 3\nundo '; head -c 10000000 /dev/zero | tr '\0' 'x'; echo; yes 'ask 99' | head -n 100000; printf 'undo\nundo'; } | "$PROGRAM" > out
test "$(grep -c 'does not follow you' out)" = 1
test "$(grep -c 'question about statement 3 is taken back' out)" = 1
grep -q 'You have had your undo' out
tail -n 2 out | grep -q '40 minutes until tea'

# Five million words of an objection or a name are only mistakes, and ten megabytes of question marks
# are only punctuation. None of them stops the hint from finding the slip, however often it's asked.
words() { yes "$1" | head -n 5000000 | tr '\n' ' '; echo; }
{
  printf 'next trial\nnext trial\nnext trial\nask 8\npress 8'; head -c 10000000 /dev/zero | tr '\0' '?'
  printf '\nobject hearsay '; words 3
  printf 'call Dr '; words x
  printf 'next trial '; words x
  yes hint | head -n 1000
} | "$PROGRAM" > out
grep -q 'as in: object 2 hearsay' out
grep -q 'Waiting outside: Jem, Fenn, Nat and Annie.' out
test "$(grep -c 'does not follow you' out)" = 1
test "$(grep -c 'Marjorie walks backward' out)" = 1000
tail -n 2 out | grep -q '33 minutes until tea'
