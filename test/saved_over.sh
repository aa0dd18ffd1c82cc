#!/bin/sh
# Pauses the built program while it reads a large timeline, and saves another one over it.
set -eu
diner=$(dirname "$0")/../examples/diner.txt

{ echo '# A heading'; yes '1 19:00:00 window coin 10' | head -n 4000000; } > dimes
{ echo '# A heading'; yes '1 19:00:00 corner coin 25' | head -n 4000000; } > quarters
"$PROGRAM" --totals "$diner" dimes > dimes.out
"$PROGRAM" --totals "$diner" quarters > quarters.out
grep -qF 'takings  $400000.00' dimes.out
grep -qF 'takings  $1000000.00' quarters.out

named() { exec "$PROGRAM" --totals "$diner" timeline; }
on_one_core() { export STET_CORES=1; named; }
redirected() { exec "$PROGRAM" --totals "$diner" < timeline; }
partly_read() { { read -r _; exec "$PROGRAM" --totals "$diner"; } < timeline; }
open_to_write() { exec "$PROGRAM" --totals "$diner" <> timeline; }

copy_over() { cp quarters timeline; }
write_over() { dd if=quarters of=timeline bs=1048576 conv=notrunc 2> /dev/null; }
write_and_keep_time() { write_over && touch -r dimes timeline; }
rename_over() { ln quarters new && mv new timeline; }

# Starts $run on the dimes, and pauses it for $save after $delay seconds, unless it's over by then.
save_during_run() {
  rm -f timeline
  cp -p dimes timeline
  $run > out 2> err &
  pid=$!
  sleep "$delay"
  kill -STOP "$pid" 2> /dev/null || true
  $save || { kill -KILL "$pid"; exit 1; }
  kill -CONT "$pid" 2> /dev/null || true
  code=0
  wait "$pid" || code=$?
}

wrong() {
  echo "$run, $save: $1. The exit code was $code: $(cat out err)"
  exit 1
}

expect_whole_report() {
  [ "$code" = 0 ] && [ ! -s err ] && { cmp -s out dimes.out || cmp -s out quarters.out; } ||
    wrong "expected the report of one version"
}

delays='0.01 0.02 0.005 0.05 0.002 0.1'

expect_no_refusal() {
  run=$1 save=$2
  for delay in $delays; do
    save_during_run
    expect_whole_report
  done
}

# A pause may come before the reading or after it, so this goes on until one has come during it.
expect_refusal() {
  run=$1 save=$2
  for _ in 1 2 3 4 5; do
    for delay in $delays; do
      save_during_run
      [ "$code" = 2 ] || { expect_whole_report; continue; }
      [ ! -s out ] && [ "$(cat err)" = "jukebox: $3 changed while it was being read" ] ||
        wrong "expected a refusal that names $3"
      return
    done
  done

  wrong "it was never refused"
}

expect_refusal on_one_core copy_over timeline
expect_refusal named write_over timeline
expect_refusal redirected copy_over "standard input"
expect_refusal partly_read copy_over "standard input"
expect_refusal open_to_write write_over "standard input"
expect_no_refusal on_one_core rename_over
expect_no_refusal redirected rename_over
expect_no_refusal partly_read rename_over
expect_no_refusal on_one_core write_and_keep_time

# A named pipe's time changes as it's written, which is no reason to refuse it.
mkfifo pipe
timeout 60 sh -c 'cat dimes > pipe' &
"$PROGRAM" --totals "$diner" pipe | cmp - dimes.out
wait
