#!/bin/sh
# The cores share out a log differently on every run, and learn different phrases from it. That
# mustn't show in the report, whether the log is a file, a redirected file or a pipe.
set -eu

for pass_share in 0.27 0; do
  python3 "$(dirname "$0")/../bench/nightly.py" 40000 13 "$pass_share" > log
  cat log | STET_CORES=1 "$PROGRAM" > expected
  grep -q '^40,000 playthroughs, .* 40 bugs$' expected

  "$PROGRAM" log > from_file
  "$PROGRAM" < log > from_redirect
  cat log | "$PROGRAM" > from_pipe
  for report in from_file from_redirect from_pipe; do cmp expected "$report"; done

  known=$(grep -o ' +[^ ]*' log | head -n 1 | tr -d ' ')
  cat log | STET_CORES=1 "$PROGRAM" --without "$known" > expected
  grep -q ' set aside$' expected
  "$PROGRAM" log --without "$known" > from_file
  cmp expected from_file
done

# The first invalid line is the one that's reported, though a later chunk may be parsed sooner.
sed '30000s/$/ oops/; 30400s/$/ later/' log > bad
code=0
"$PROGRAM" bad > out 2> err || code=$?
[ "$code" = 1 ]
[ ! -s out ]
grep -q 'line 30000: .*: oops$' err

# So is a playthrough with no events, up to the log's last line.
for line in 29999 40000; do
  sed "${line}s/ /,/g" log > bad
  code=0
  "$PROGRAM" bad > out 2> err || code=$?
  [ "$code" = 1 ]
  [ ! -s out ]
  grep -q "line $line: the line has no events" err
done
