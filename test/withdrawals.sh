#!/bin/sh
# Runs a million items from one clerk through the built program, and withdraws half of them long
# after they were finished. Each run takes a few seconds.
set -eu

printf 'level,percent,clean_run\nfull,100,0\nlight,10,1\n' > levels.csv

report() { timeout 60 "$PROGRAM" "$1" levels.csv log.csv --seed cebu > out; }

# All are queued at full checking. The odd ones come back clean, and the even ones are withdrawn,
# newest first, so the whole run is held until the very last line.
awk 'BEGIN {
  print "event,item,clerk,task,result"
  for (i = 0; i < 1000000; i++) printf "finished,INV-%d,Ana,totals,\n", i
  for (i = 1; i < 1000000; i += 2) printf "audited,INV-%d,,,clean\n", i
  for (i = 999998; i >= 0; i -= 2) printf "withdrawn,INV-%d,,,\n", i
}' > log.csv
report levels
printf 'clerk,task,level,percent,clean_run\nAna,totals,light,10,500000\n' | diff - out

# At light checking, the even ones are withdrawn, sampled or not. Then half of those come back
# critical, and the recalls leave just the odd ones in the queue.
awk 'BEGIN {
  print "event,item,clerk,task,result\nfinished,first,Ana,totals,\naudited,first,,,clean"
  for (i = 0; i < 1000000; i++) printf "finished,INV-%d,Ana,totals,\n", i
  for (i = 0; i < 1000000; i += 2) printf "withdrawn,INV-%d,,,\n", i
  for (i = 999998; i >= 0; i -= 4) printf "audited,INV-%d,,,critical\n", i
}' > log.csv
report queue
awk 'BEGIN { print "item"; for (i = 1; i < 1000000; i += 2) print "INV-" i }' > expected
cut -d, -f1 out | cmp - expected
