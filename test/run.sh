#!/bin/sh
# Runs the built program, $PROGRAM, on large scripts. It starts in an empty folder.
set -eu

expect_lines() {
  count=$(grep -c -- "$2" out) || true
  [ "$count" = "$1" ] || { echo "expected $1 lines like '$2', but got $count"; exit 1; }
}

# A domino effect that topples 40,000 saves, all the way back to the start.
awk 'BEGIN {
  print "workers ann bob"
  for (i = 1; i <= 20000; i++) {
    print "bob sends p" i " to ann\nann receives p" i "\nann saves a" i
    print "ann sends q" i " to bob\nbob receives q" i "\nbob saves b" i
  }
  print "ann crashes"
}' > domino
"$PROGRAM" domino > out
expect_lines 40000 " can't use "
expect_lines 2 ' goes back to start,'

# Forced saves stop it at the first step.
"$PROGRAM" domino --policy forced --totals > out
expect_lines 1 '^In all: saved 40000, forced 39999, skipped 0, undone 2\.$'
"$PROGRAM" domino --policy lean --totals > out
expect_lines 1 '^In all: saved 20000, forced 20000, skipped 20000, undone 2\.$'

# Pruning just before that crash takes all but the newest saves and the two that it needs.
{ sed '$d' domino; printf 'ann prunes to 10000\nbob prunes to 1\nann crashes\n'; } > pruned
"$PROGRAM" pruned > out
expect_lines 1 '^    ann prunes a1, a2, .*, a10000\.$'
expect_lines 1 '^    bob prunes b1, b2, .*, b19999\.$'
expect_lines 10001 " can't use "
expect_lines 2 ' goes back to start,'

# Two workers prune after each of 20,000 saves.
awk 'BEGIN {
  print "workers ann bob"
  for (i = 1; i <= 10000; i++) {
    print "ann sends m" i " to bob\nann saves a" i "\nann prunes to 2"
    print "bob receives m" i "\nbob saves b" i "\nbob prunes to 2"
  }
}' | "$PROGRAM" > out
expect_lines 2 ' has nothing to prune'
expect_lines 19998 '^    ... prunes [a-z0-9]*\.$'

# Eight workers in a ring swap messages for 200 steps, and each saves at its own tenth step.
awk 'BEGIN {
  print "workers w0 w1 w2 w3 w4 w5 w6 w7"
  for (step = 0; step < 200; step++) {
    for (i = 0; i < 8; i++) {
      print "w" i " sends r" step "." i " to w" (i + 1) % 8
      print "w" i " sends l" step "." i " to w" (i + 7) % 8
    }
    for (i = 0; i < 8; i++) {
      print "w" i " receives r" step "." (i + 7) % 8
      print "w" i " receives l" step "." (i + 1) % 8
      if (step % 10 == i) print "w" i " saves s" step
    }
  }
  print "w7 crashes"
}' > ring
"$PROGRAM" ring --totals > out
expect_lines 8 ' goes back to start,'
expect_lines 1 '^In all: saved 160, forced 0, skipped 0, undone 6400\.$'
for policy in forced lean; do
  "$PROGRAM" ring --policy $policy > out
  newest=$(sed -n 's/.*w7 restarts on another machine, from \(.*\)\.$/\1/p' out)
  expect_lines 1 "w7 goes back to $newest,"
  expect_lines 0 ' goes back to start,'
done

# A lost message that has been passed along 200 workers, on a very bad network.
awk 'BEGIN {
  printf "workers"
  for (i = 0; i < 200; i++) printf " w" i
  print ""
  for (i = 1; i < 200; i++) print "w" (i - 1) " sends m" i " to w" i "\nw" i " receives m" i
  print "w100 crashes"
}' > chain
"$PROGRAM" chain --loss 80 > out
expect_lines 100 ' goes back to start,'
expect_lines 100 ' keeps all its work'
expect_lines 1 ' resends '

# A long run with 5,000 recoveries, each of which abandons one message.
awk 'BEGIN {
  print "workers ann bob"
  for (i = 1; i <= 5000; i++) {
    print "ann sends kept" i " to bob\nann saves a" i "\nann sends lost" i " to bob\nann crashes"
    print "bob receives lost" i "\nbob receives kept" i "\nbob saves b" i
  }
}' | "$PROGRAM" > out
expect_lines 5000 'ignores lost.*abandoned'
expect_lines 5000 'accepts kept'

# The rest take a few seconds at most. The time limit leaves room for a slow machine.
run_crowd() {
  awk -v n="$1" 'function ring(lap) {
      for (i = 0; i < n; i++) {
        print "w" i " sends m" lap "." i " to w" (i + 1) % n
        print "w" (i + 1) % n " receives m" lap "." i
      }
    }
    function all(deed) { for (i = 0; i < n; i++) print "w" i " " deed }
    BEGIN { printf "workers"; for (i = 0; i < n; i++) printf " w" i; print ""; '"$2"' }' > crowd
  timeout 60 "$PROGRAM" crowd > out
}

# Each script runs without messages, and then with a ring of them.
for talk in '' 'ring(lap);'; do
  # A power cut.
  run_crowd 1000 "$talk"' all("saves s")
    for (i = 0; i < n; i++) printf "%sw%d crashes", (i ? ", " : ""), i'
  expect_lines 1000 ' goes back to s, and loses nothing'

  # One worker prunes regularly, while the others' saves pile up.
  run_crowd 100 'for (lap = 0; lap < 1000; lap++) {
    '"$talk"' all("saves s" lap); print "w0 prunes to 2"
  }'
  expect_lines 999 '^    w0 prunes [a-z0-9]*\.$'

  # A rolling restart.
  run_crowd 1000 "$talk"' all("crashes")'
  expect_lines 1000 ' restarts on another machine, from start'

  # Each worker prunes in turn.
  run_crowd 1000 "$talk"' all("saves s"); all("prunes to 1")'
  expect_lines 1000 ' prunes start\.'
done
