#!/bin/sh
# Runs a million items from 100 clerks through the built program, with audits as late as can be.
set -eu

printf 'level,percent,clean_run\nfull,100,0\nlight,10,1\n' > levels.csv

# Each clerk is promoted by one clean audit, and keys 10,000 more items. Only then does the first of
# those come back critical.
awk 'BEGIN {
  print "event,item,clerk,task,result"
  for (i = 0; i < 100; i++) printf "finished,first-%d,c%d,totals,\naudited,first-%d,,,clean\n", i, i, i
  for (i = 0; i < 1000000; i++) printf "finished,INV-%d,c%d,totals,\n", i, i % 100
  for (i = 0; i < 100; i++) printf "audited,INV-%d,c%d,,critical\n", i, i
}' > log.csv

# All the other items are in the queue, once each and in order.
"$PROGRAM" queue levels.csv log.csv --seed cebu > queue.csv
awk 'BEGIN { print "item"; for (i = 100; i < 1000000; i++) print "INV-" i }' > expected
cut -d, -f1 queue.csv | cmp - expected

# About a tenth had been sampled. The standard deviation is 300.
sampled=$(grep -c ',check$' queue.csv)
test "$sampled" -ge 99000
test "$sampled" -le 101000

# They come back clean, newest first, so each run is held until the clerk's very last audit.
awk 'BEGIN { for (i = 999999; i >= 100; i--) printf "audited,INV-%d,,,clean\n", i }' >> log.csv
"$PROGRAM" levels levels.csv log.csv --seed cebu > standings.csv
test "$(grep -c ',totals,light,10,9999$' standings.csv)" = 100

# A slip of capitals is still caught two million lines after the first spelling.
echo 'finished,last,C1,totals,' >> log.csv
code=0
"$PROGRAM" queue levels.csv log.csv --seed cebu > out 2> err || code=$?
test "$code" = 1
test ! -s out
grep -qF 'line 2000202: the clerk differs only in capitals, white space or invisible characters from the one on line 4' err
