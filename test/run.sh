#!/bin/sh
# Runs the built program, $PROGRAM, on large scripts. It starts in an empty folder.
set -eu

expect_lines() {
  count=$(grep -c -- "$2" out) || true
  [ "$count" = "$1" ] || { echo "expected $1 lines like '$2', but got $count"; exit 1; }
}

# A domino effect that topples 40,000 saves, all the way back to the start.
awk 'BEGIN {
  print "workers ann bob"
  for (i = 1; i <= 20000; i++) {
    print "bob sends p" i " to ann\nann receives p" i "\nann saves a" i
    print "ann sends q" i " to bob\nbob receives q" i "\nbob saves b" i
  }
  print "ann crashes"
}' > domino
"$PROGRAM" domino > out
expect_lines 40000 " can't use "
expect_lines 2 ' goes back to start,'

# A lost message that has been passed along 200 workers, on a very bad network.
awk 'BEGIN {
  printf "workers"
  for (i = 0; i < 200; i++) printf " w" i
  print ""
  for (i = 1; i < 200; i++) print "w" (i - 1) " sends m" i " to w" i "\nw" i " receives m" i
  print "w100 crashes"
}' > chain
"$PROGRAM" chain --loss 80 > out
expect_lines 100 ' goes back to start,'
expect_lines 100 ' keeps all its work'
expect_lines 1 ' resends '

# A long run with 5,000 recoveries, each of which abandons one message.
awk 'BEGIN {
  print "workers ann bob"
  for (i = 1; i <= 5000; i++) {
    print "ann sends kept" i " to bob\nann saves a" i "\nann sends lost" i " to bob\nann crashes"
    print "bob receives lost" i "\nbob receives kept" i "\nbob saves b" i
  }
}' | "$PROGRAM" > out
expect_lines 5000 'ignores lost.*abandoned'
expect_lines 5000 'accepts kept'
