#!/bin/sh
# Tests the output and exit codes of the built program, $PROGRAM. It runs in an empty folder.
set -eu

# Runs a command, saves what it prints in the files out and err, and checks its exit code.
expect_exit() {
  expected_code=$1
  shift
  code=0
  "$@" > out 2> err || code=$?
  if [ "$code" != "$expected_code" ]; then
    echo "$*: expected exit code $expected_code, but got $code: $(cat err)"
    exit 1
  fi
}

expect_text() {
  grep -qF -- "$2" "$1" || { echo "expected '$2' in $1, but got: $(cat "$1")"; exit 1; }
}

printf 'level,percent,clean_run\nfull,100,0\nreduced,12.5,1\n' > levels.csv
cat > log.csv <<END
event,item,clerk,task,result
finished,a,Ana,totals,
audited,a,,,clean
finished,b,Ana,totals,
finished,e,Ana,totals,
audited,e,,,critical
END

expect_exit 0 "$PROGRAM" levels levels.csv log.csv --seed cebu
printf 'clerk,task,level,percent,clean_run\nAna,totals,full,100,0\n' | diff - out

expect_exit 0 "$PROGRAM" queue levels.csv log.csv --seed cebu
printf 'item,clerk,task,action\nb,Ana,totals,recheck\n' | diff - out

expect_exit 1 "$PROGRAM" queue log.csv levels.csv --seed cebu
expect_text err 'log.csv: line 1: the header has no column called level'

expect_exit 2 "$PROGRAM" queue levels.csv missing --seed cebu
expect_text err 'no such file or folder'

expect_exit 0 "$PROGRAM" --help
expect_text out usage
