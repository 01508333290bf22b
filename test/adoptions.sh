#!/bin/sh
# Runs a million items and fifty adoptions through the built program. Each run takes a few seconds.
set -eu

# Each plan has a seed, a percent and a run of its own, so every adoption counts all the work again.
awk 'BEGIN {
  print "plan,level,percent,clean_run,seed"
  for (p = 0; p <= 50; p++) printf "p%d,full,100,0,seed-%d\np%d,light,%d,%d,\n", p, p, p, 10 + p, 1 + p
}' > levels.csv

# Each of 100 clerks has 50 clean audits, and then keys 10,000 more items.
awk 'BEGIN {
  print "event,item,clerk,task,result"
  for (i = 0; i < 5000; i++) {
    printf "finished,first-%d,c%d,totals,\naudited,first-%d,c%d,,clean\n", i, i % 100, i, i % 100
  }
  for (i = 0; i < 1000000; i++) printf "finished,INV-%d,c%d,totals,\n", i, i % 100
}' > log.csv

report() { timeout 60 "$PROGRAM" "$1" levels.csv log.csv --seed cebu > "$2"; }

# About a tenth are sampled. The standard deviation is 300.
report queue before.csv
test "$(wc -l < before.csv)" -ge 99000
test "$(wc -l < before.csv)" -le 101000

awk 'BEGIN { for (p = 1; p <= 50; p++) printf "adopted,p%d,,%s,\n", p, p % 2 ? "totals" : "" }' >> log.csv
report queue after.csv
cmp before.csv after.csv

# The last plan needs one more clean audit than anyone has.
report levels standings.csv
test "$(grep -c ',totals,full,100,50,p50$' standings.csv)" = 100
