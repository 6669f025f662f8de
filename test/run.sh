#!/bin/sh
# Tests the output and exit codes of the built program, $PROGRAM. It runs in an empty folder.
set -eu

# Runs a command, saves what it prints in the files out and err, and checks its exit code.
expect_exit() {
  expected_code=$1
  shift
  code=0
  "$@" > out 2> err || code=$?
  if [ "$code" != "$expected_code" ]; then
    echo "$*: expected exit code $expected_code, but got $code: $(cat err)"
    exit 1
  fi
}

expect_text() {
  grep -qF -- "$2" "$1" || { echo "expected '$2' in $1, but got: $(cat "$1")"; exit 1; }
}

examples=$(dirname "$0")/../examples

expect_exit 0 "$PROGRAM" month "$examples/manchester.json" 6
expect_text out 'Mon 21  02:35*  03:45*   04:39'

expect_exit 0 "$PROGRAM" upcoming "$examples/manchester.json" --on 2027-03-21
expect_text out 'Dhuhr gathers at 13:45 (it was at 12:45).'

# Publishing again replaces the folder, and leaves nothing else behind.
expect_exit 0 "$PROGRAM" publish "$examples/oslo.json" times
expect_exit 0 "$PROGRAM" publish "$examples/oslo.json" times
expect_text out 'Under a week: Fajr'
test "$(ls -A times)" = 2028
test "$(ls -A times/2028 | wc -l)" -eq 26

# The changes can't be listed a second time, so they aren't lost to an output that's full.
sed -e 's/01-28/01-27/' -e 's/02-25/02-24/' "$examples/oslo.json" > sighted.json
if [ -w /dev/full ]; then
  expect_exit 3 sh -c '"$0" publish sighted.json times > /dev/full' "$PROGRAM"
  expect_text err 'Changed: Isha from 2028-01-27 to 2028-02-01: 18:15 (it was 18:45)'
fi

# The most work that a file can ask for: a leap year, with any minute of each period permitted.
sed -e 's/"gathering": {[^}]*}/"gathering": { "rule": "steady", "min_wait": 1, "max_wait": 1440, "round_to": 1 }/' \
  -e 's/"margin": [0-9]*/"margin": 1/' -e 's/59.9139/0/' "$examples/oslo.json" > widest.json
expect_exit 0 "$PROGRAM" publish widest.json times
expect_text times/2028/notices.txt 'The timetable for 2028 starts.'

# The same with the most sittings, whose first sermon may be at any minute.
friday='"sittings": 6, "ramadan_sittings": 6, "earliest": "00:00", "latest": "23:59",'
friday="$friday"' "max_wait": 1440, "round_to": 1, "spacing": 2, "sermon": 1'
sed "s/\"notice_days\"/\"friday\": { $friday }, &/" widest.json > fridays.json
expect_exit 0 "$PROGRAM" publish fridays.json times
expect_text times/2028/2028-03.txt "Jumu'ah on 3, 10, 17, 24, 31 March: "
test "$(grep -c "Jumu'ah" times/2028/notices.txt)" -eq 1

# And with a day for changes.
sed 's/"notice_days"/"change_day": "friday", &/' fridays.json > weekly.json
expect_exit 0 "$PROGRAM" publish weekly.json times
expect_text times/2028/notices.txt 'The timetable for 2028 starts.'

# A refusal may plan its prayer twice more, for the advice. Here Fajr's fixed wait starts on
# 6 January, and its steady waits are just short of the widest.
fasts='01-06", "last_fast": "2028-02-03" }, { "first_fast": "2028-12-25", "last_fast": "2029-01-22'
fixed='"ramadan_gathering": { "rule": "fixed_wait", "wait": 5 },'
sed -e "s/01-28.*02-25/$fasts/" -e "s/\"fajr\": {/& $fixed/" -e 's/\["fajr"\]/[]/' \
  -e 's/"min_wait": 1,/"min_wait": 2,/' weekly.json > refused.json
expect_exit 1 "$PROGRAM" publish refused.json times
expect_text err "Wider waits wouldn't prevent that."

expect_exit 2 "$PROGRAM" month missing.json 1
expect_text err 'no such file or folder'

expect_exit 0 "$PROGRAM" --help
expect_text out usage
