#!/bin/sh
# Runs the built program, $PROGRAM, on matches far larger than a real one. It checks the printed
# timeline by itself, so it doesn't rely on the program's own summary.
set -eu
export LC_ALL=C

# Prints a script with this many devices, and this many reports, 50ms apart.
reports() {
  awk -v devices="$1" -v count="$2" 'BEGIN {
    printf "devices"
    for (i = 0; i < devices; i++) printf " d%d", i
    print ""
    for (i = 0; i < count; i++) {
      ms = i * 50
      printf "%d:%02d.%03d d%d report foul %d\n", ms / 60000, ms / 1000 % 60, ms % 1000, i % devices, i
    }
  }'
}

# Prints such a script for 6 devices, in which d0 corrects each report as soon as it's made. It
# withdraws every fifth one, and amends the others.
corrected_reports() {
  reports 6 "$1" | awk '{ print } $3 == "report" {
    if ($5 % 5 == 0) print $1, "d0 withdraw", $2, $1
    else print $1, "d0 amend", $2, $1, "dive", $5
  }'
}

# Checks the record of 50,000 corrected reports against the script.
expect_record() {
  grep -qx 'Final record: 40,000 standing, 10,000 withdrawn.' out
  awk '$3 == "amend" { print $4, $2, $6, $7 }' match > standing
  sed '1,/^time /d' out | awk '{ print $2, $3, $4, $5 }' | cmp - standing
}

# Checks that each device released all that was filed, by stamp and then by name.
expect_agreement() {
  awk '$3 == "files" { sub(":$", "", $4); print $4 }' out | sort -t / -k 1,1n -k 2,2 > agreed
  [ "$(wc -l < agreed)" -eq "$2" ]
  device=0
  while [ "$device" -lt "$1" ]; do
    awk -v name="d$device" '$2 == name && $3 == "releases" { print $4 }' out | cmp - agreed
    device=$((device + 1))
  done
}

echo "100,000 reports, all held up by a device that's down for two hours"
{ reports 6 100000; printf '0:00 d3 crash\n120:00 d3 restart\n'; } > match
"$PROGRAM" match > out
expect_agreement 6 100000
awk '$3 == "releases" && $1 + 0 < 120 { exit 1 }' out

echo "100,000 lines, half of them corrections"
corrected_reports 50000 > match
"$PROGRAM" match --record > out
expect_agreement 6 100000
expect_record

echo "The same, with the corrections kept by an official who is cut off for an hour"
printf '0:00 d0 disconnect\n60:00 d0 reconnect\n' >> match

# One author's backlog goes 32 reports at a time, which takes longer than the usual overtime.
"$PROGRAM" match --record --overtime 1h > out
expect_agreement 6 100000
expect_record

echo "100,000 reports, half of them double taps, of which 10,000 are withdrawn and so not ignored"
reports 6 50000 | awk '{ print } $3 == "report" {
  sub("0$", "9", $1)
  print
  if ($5 % 5 == 0) print $1, "d0 withdraw", $2, $1
}' > match
"$PROGRAM" match --double-tap 1s --record > out
expect_agreement 6 70000
[ "$(grep -c '  ignores a double tap: ' out)" -eq 40000 ]
grep -qx 'Double taps ignored: 40,000.' out
grep -qx 'Final record: 50,000 standing, 10,000 withdrawn.' out

echo "30 devices on a bad network"
reports 30 300 | "$PROGRAM" - --loss 50 --repeat 30 --delay 2s > out
expect_agreement 30 300

echo "100 devices, which is the most, each filing a report"
reports 100 100 | "$PROGRAM" - > out
expect_agreement 100 100

echo "A day of silence"
code=0
{ reports 6 10; echo '0:00 d5 disconnect'; } | "$PROGRAM" - --overtime 24h > out || code=$?
[ "$code" -eq 1 ]
[ "$(tail -n 1 out)" = "Held up by d5 (disconnected)." ]
awk '$3 == "releases" { exit 1 }' out
