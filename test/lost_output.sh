#!/bin/sh
# Runs the built program, $PROGRAM, with a standard output that can't be written, or is slow.
set -eu

# Each of these prints more than a pipe holds, with any --show.
awk 'BEGIN { print "devices a b"; for (i = 0; i < 3000; i++) print "0:01 a report foul", i }' > finished
{ cat finished; echo '0:00 b crash'; } > unfinished

# This prints so little that nothing is written until the run is over.
printf 'devices a b\n0:00 a crash\n0:01 a report foul\n' > short

play() {
  code=0
  "$PROGRAM" "$@" --record 2> errors || code=$?
  echo "$code" > code
}

expect_loss() {
  echo "$match, --show $show, $1: exit code $(cat code)"
  [ "$(cat code)" -eq 101 ]
  [ "$(cat errors)" = "The program couldn't write its standard output." ]
}

for show in summary events messages; do
  for match in finished unfinished short; do
    play "$match" --show "$show" > /dev/full
    expect_loss "a full disk"
    play "$match" --show "$show" >&-
    expect_loss "a closed output"
    play "$match" --show "$show" 1< /dev/null
    expect_loss "a read-only output"
  done

  for match in finished unfinished; do
    (trap '' XFSZ; ulimit -f 20; play "$match" --show "$show" > out)
    [ -s out ]
    expect_loss "a file that's cut short"
  done
done

echo "A slow reader loses nothing"
play unfinished --show summary > whole
play unfinished --show summary | { sleep 3; cmp - whole; }
[ "$(cat code)" -eq 1 ]
[ ! -s errors ]
