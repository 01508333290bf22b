#!/bin/sh
# A report that couldn't be written in full must never pass for a whole one.
set -eu

printf 'level,percent,clean_run\nfull,100,0\n' > levels.csv

write_log() {
  awk -v count="$1" 'BEGIN {
    print "event,item,clerk,task,result"
    for (i = 0; i < count; i++) printf "finished,INV-%d,clerk-%d,totals,\n", i, i
  }' > log.csv
}

# The caller redirects standard output, so a complaint goes to standard error.
expect_lost() {
  code=0
  "$PROGRAM" "$1" levels.csv log.csv --seed cebu 2> err || code=$?
  if [ "$code" != 3 ] || ! grep -q '^sampling: the output is incomplete: ' err; then
    echo "$1: expected exit code 3 and its message, but got $code: $(cat err)" >&2
    exit 1
  fi
}

for report in levels queue; do
  # A short report is lost only when its buffer is flushed, and a long one while it's being written.
  for count in 1 20000; do
    write_log "$count"
    expect_lost "$report" > /dev/full
    expect_lost "$report" 1< levels.csv
  done

  # The file reaches its size limit partway, so what it holds looks like a shorter report.
  (trap '' XFSZ; ulimit -f 8; expect_lost "$report" > part.csv)
  "$PROGRAM" "$report" levels.csv log.csv --seed cebu > whole.csv
  test -s part.csv
  test "$(wc -l < part.csv)" -lt 20001
  test "$(wc -l < whole.csv)" -eq 20001
done
