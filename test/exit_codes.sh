#!/bin/sh
# Tests the output and exit codes of the built program, $PROGRAM. It runs in an empty folder.
set -eu

# Runs a command, saves what it prints in the files out and err, and checks its exit code.
expect_exit() {
  expected_code=$1
  shift
  code=0
  "$@" > out 2> err || code=$?
  if [ "$code" != "$expected_code" ]; then
    echo "$*: expected exit code $expected_code, but got $code: $(cat err)"
    exit 1
  fi
}

expect_text() {
  grep -qF -- "$2" "$1" || { echo "expected '$2' in $1, but got: $(cat "$1")"; exit 1; }
}

# One frame of length 14: the time 258 ms, vehicle 7 and the payload "hi".
write_log() { printf '\016\0\2\1\0\0\0\0\0\0\7\0\0\0hi' > "$1"; }

mkdir logs
write_log logs/a.tlog
printf '1970-01-01T00:00:00.258Z\t7\ta.tlog:0\thi\n' > expected
expect_exit 0 "$PROGRAM" logs
diff expected out

# The user may name the folder by a link.
ln -s logs linked
expect_exit 0 "$PROGRAM" linked
diff expected out

# A link inside it isn't followed, and a pipe isn't waited for.
write_log outside.tlog
ln -s ../outside.tlog logs/link.tlog
mkfifo logs/pipe.tlog
mkdir logs/folder.tlog
expect_exit 1 "$PROGRAM" logs
diff expected out
printf 'telemetry-sample: %s.tlog:0: not a regular file\n' folder link pipe | diff - err

expect_exit 2 "$PROGRAM" missing
expect_text err 'missing: No such file or directory'
expect_exit 2 "$PROGRAM" outside.tlog
expect_text err 'outside.tlog: Not a directory'

if [ -e /dev/full ]; then
  expect_exit 3 sh -c '"$PROGRAM" logs > /dev/full'
  expect_text err 'the output is incomplete'
fi

# Descriptor 4 is a pipe whose reader has gone, as after `| head`.
mkfifo pipe
mkdir clean
write_log clean/a.tlog
expect_exit 141 sh -c 'exec 3<> pipe 4> pipe 3<&-; "$PROGRAM" clean >&4'
diff /dev/null err

expect_exit 0 "$PROGRAM" --help
expect_text out usage
for option in '--vehicle N' '--from WHEN' '--until WHEN' --per-vehicle 2026-11-18T09:50Z; do
  expect_text out "$option"
done
