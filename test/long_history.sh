#!/bin/sh
# One clerk's long history on one task mustn't make each audit slower. Each of these logs takes well
# under a second, or minutes if every audit goes through the rest of the clerk's items.
set -eu

printf 'level,percent,clean_run\nfull,100,0\nrare,0.01,1\n' > levels.csv

expect_level() {
  timeout 20 "$PROGRAM" levels levels.csv "$1" --seed cebu > out || echo "$1: exit code $?"
  printf 'clerk,task,level,percent,clean_run\nAna,totals,%s\n' "$2" | diff - out || failed=1
}

failed=0

# The few sampled items come back clean, and then all the others are audited too, oldest first.
awk 'BEGIN {
  print "event,item,clerk,task,result\nfinished,first,Ana,totals,\naudited,first,,,clean"
  for (i = 0; i < 250000; i++) printf "finished,INV-%d,Ana,totals,\n", i
}' > reaudit.csv
"$PROGRAM" queue levels.csv reaudit.csv --seed cebu > sampled.csv
awk -F, 'NR > 1 { is_sampled[$1] = 1; printf "audited,%s,,,clean\n", $1 }
END {
  for (i = 0; i < 250000; i++) if (!(("INV-" i) in is_sampled)) printf "audited,INV-%d,Ana,,clean\n", i
}' sampled.csv >> reaudit.csv
expect_level reaudit.csv rare,0.01,250001

# A whole backlog comes back critical.
awk 'BEGIN {
  print "event,item,clerk,task,result"
  for (i = 0; i < 250000; i++) printf "finished,INV-%d,Ana,totals,\n", i
  for (i = 0; i < 250000; i++) printf "audited,INV-%d,,,critical\n", i
}' > critical.csv
expect_level critical.csv full,100,0

exit "$failed"
