#!/bin/sh
# Tests the output and exit codes of the built program, $PROGRAM. It runs in an empty folder.
set -eu

# Runs a command, saves what it prints in the files out and err, and checks its exit code.
expect_exit() {
  expected_code=$1
  shift
  code=0
  "$@" > out 2> err || code=$?
  if [ "$code" != "$expected_code" ]; then
    echo "$*: expected exit code $expected_code, but got $code: $(cat err)"
    exit 1
  fi
}

expect_text() {
  grep -qF -- "$2" "$1" || { echo "expected '$2' in $1, but got: $(cat "$1")"; exit 1; }
}

cat > forecasts.csv <<'END'
place,quantity,issued,valid,value
Tromsø,temperature_c,2027-01-04T06:00:00Z,2027-01-07T12:00:00Z,-3.5
Tromsø,temperature_c,2027-01-05T06:00:00Z,2027-01-07T12:00:00Z,-1.5
END

ask() {
  "$PROGRAM" ask --place Tromsø --quantity temperature_c --valid 2027-01-07T12:00:00Z "$@"
}

expect_exit 0 ask --as-of 2027-01-04T09:00:00Z forecasts.csv
echo '-3.5 (issued 2027-01-04T06:00:00Z)' | diff - out

expect_exit 1 ask --as-of 2027-01-03T09:00:00Z forecasts.csv
expect_text out 'unavailable: nothing had been issued'

expect_exit 2 ask --as-of 2027-01-04T09:00:00Z missing
expect_text err 'no such file or folder'

# A file may be a pipe, as it is when an archive is unpacked on the fly.
cat forecasts.csv | expect_exit 0 ask --as-of 2027-01-06T00:00:00Z /dev/stdin
echo '-1.5 (issued 2027-01-05T06:00:00Z)' | diff - out

expect_exit 0 "$PROGRAM" --help
expect_text out usage

# A number may have any count of digits. These zeros once took a division each, and minutes in all.
head -n 1 forecasts.csv > long.csv
printf 'Tromsø,temperature_c,2027-01-04T06:00:00Z,2027-01-07T12:00:00Z,1.5%01000000d\n' 0 >> long.csv
expect_exit 0 timeout 30 "$PROGRAM" ask long.csv --place Tromsø --quantity temperature_c \
  --valid 2027-01-07T12:00:00Z --as-of 2027-01-04T09:00:00Z
echo '1.5 (issued 2027-01-04T06:00:00Z)' | diff - out
