#!/bin/sh
# Copies a queue of a million marked rows back into the log. Each run takes a few seconds.
set -eu

printf 'level,percent,clean_run\nfull,100,0\n' > levels.csv

report() { timeout 60 "$PROGRAM" "$1" levels.csv log.csv --seed cebu > "$2"; }

awk 'BEGIN {
  print "event,item,clerk,task,result"
  for (i = 0; i < 1000000; i++) printf "finished,-CN%d,@Ana,+VAT,\n", i
}' > log.csv
report queue queue.csv
test "$(grep -c "'-CN.*'@Ana.*'+VAT" queue.csv)" = 1000000

# Half come back clean, and the others are withdrawn.
awk -F, -v OFS=, 'NR > 1 {
  if (NR % 2) print "audited", $1, $2, $3, "clean"; else print "withdrawn", $1, $2, $3, ""
}' queue.csv >> log.csv
report queue out
echo 'item,clerk,task,action' | diff - out
report levels out
grep -qF '"full","100","500000"' out
