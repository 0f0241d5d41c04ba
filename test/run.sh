#!/bin/sh
# Tests the output and exit codes of the built program, $PROGRAM. It runs in an empty folder.
set -eu

# Runs a command, saves what it prints in the files out and err, and checks its exit code.
expect_exit() {
  expected_code=$1
  shift
  code=0
  "$@" > out 2> err || code=$?
  if [ "$code" != "$expected_code" ]; then
    echo "$*: expected exit code $expected_code, but got $code: $(cat err)"
    exit 1
  fi
}

expect_text() {
  grep -qF -- "$2" "$1" || { echo "expected '$2' in $1, but got: $(cat "$1")"; exit 1; }
}

# Prints the time that's this many seconds into the timeline, which began four minutes ago.
start=$(($(date +%s) / 60 * 60 - 240))
at() { date -u -d "@$((start + $1))" +%FT%TZ; }
jakarta() { TZ=WIB-7 date -d "$(at "$1")" '+%F %H:%M WIB'; }

expect_exit 0 "$PROGRAM" record room depok <<END
reading $(at 20) 200
reading $(at 140) 201.5
promise $(at 180)
END
expect_exit 0 "$PROGRAM" record room karet <<END
reading $(at -10) 400
reading $(at 50) 399
promise $(at 60)
END
expect_exit 0 "$PROGRAM" merge room --once --from "$(at 0)"

cat > expected <<END
$(jakarta -60)  karet              400.0 cm                LATE CORRECTION
$(jakarta 0)  depok              200.0 cm                ok
$(jakarta 0)  karet              399.0 cm    -60.0 cm/h  ok
$(jakarta 60)  depok            no reading                quiet
$(jakarta 60)  karet            no reading                DEAD
$(jakarta 120)  depok              201.5 cm    +45.0 cm/h  ok
$(jakarta 120)  karet            no reading                DEAD
END
expect_exit 0 env TZ=WIB-7 "$PROGRAM" show room
head -n 7 out | diff expected -

# A merger was killed during a sync. The next renews the batch, in the file that `tail -f` has open.
cp room/timeline.jsonl published
inode=$(stat -c %i room/timeline.jsonl)
touch room/.syncing
expect_exit 0 "$PROGRAM" merge room --once
# The quick build that `stet test` makes remarks on the renewal's hard link.
sed '/^A saved file had other names (hard links)/d' err | diff /dev/null -
cmp -n "$(stat -c %s published)" published room/timeline.jsonl
test "$(stat -c %i room/timeline.jsonl)" = "$inode"
test "$(ls -A room | tr '\n' ' ')" = "gauges position timeline.jsonl "

rm room/position
expect_exit 1 "$PROGRAM" merge room
expect_text err "the timeline doesn't match the position"

# A recorder that's given its own file doesn't go on to read what it has added.
echo "promise $(at 0)" | "$PROGRAM" record loop depok
expect_exit 0 timeout 20 "$PROGRAM" record loop depok < loop/gauges/depok.log
test "$(cut -d ' ' -f 1 loop/gauges/depok.log | tr '\n' ' ')" = "promise restart promise "

# The board is in local time. A pipe in place of some thresholds holds nothing up, and the longest
# name that a gauge can have is short enough for its thresholds.
longest=$(printf '%0251d' 0)
for gauge in depok karet "$longest"; do
  echo "reading $(at 20) 860" | "$PROGRAM" record flood "$gauge"
done
expect_exit 0 "$PROGRAM" thresholds flood karet 750 850 950
expect_exit 0 "$PROGRAM" thresholds flood "$longest" 900 950 1000
mkfifo flood/thresholds/depok
expect_exit 0 timeout 20 "$PROGRAM" merge flood --once --from "$(at 0)"
expect_text err "can't read depok's thresholds"

cat > expected <<END
karet             SIAGA 2    860.0 cm at $(jakarta 0)      no trend  DEAD        thresholds 750.0 850.0 950.0
depok             no stage   860.0 cm at $(jakarta 0)      no trend  DEAD
END
expect_exit 0 env TZ=WIB-7 timeout 20 "$PROGRAM" board flood
sed -n '2p;4p' out | diff expected -

expect_exit 1 "$PROGRAM" show nowhere
expect_text err 'no such file or folder'

expect_exit 2 "$PROGRAM" merge room --lateness=-1s

expect_exit 0 "$PROGRAM" --help
expect_text out usage
