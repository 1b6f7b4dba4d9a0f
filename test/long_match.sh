#!/bin/sh
# Runs the built program, $PROGRAM, on matches far larger than a real one. It checks the printed
# timeline by itself, so it doesn't rely on the program's own summary.
set -eu
export LC_ALL=C

# Prints a script with this many devices, and this many reports, 50ms apart.
reports() {
  awk -v devices="$1" -v count="$2" 'BEGIN {
    printf "devices"
    for (i = 0; i < devices; i++) printf " d%d", i
    print ""
    for (i = 0; i < count; i++) {
      ms = i * 50
      printf "%d:%02d.%03d d%d report foul %d\n", ms / 60000, ms / 1000 % 60, ms % 1000, i % devices, i
    }
  }'
}

# Checks that each device released all that was filed, by stamp and then by name.
expect_agreement() {
  awk '$3 == "files" { sub(":$", "", $4); print $4 }' out | sort -t / -k 1,1n -k 2,2 > agreed
  [ "$(wc -l < agreed)" -eq "$2" ]
  device=0
  while [ "$device" -lt "$1" ]; do
    awk -v name="d$device" '$2 == name && $3 == "releases" { print $4 }' out | cmp - agreed
    device=$((device + 1))
  done
}

echo "100,000 reports, all held up by a device that's down for two hours"
{ reports 6 100000; printf '0:00 d3 crash\n120:00 d3 restart\n'; } > match
"$PROGRAM" match > out
expect_agreement 6 100000
awk '$3 == "releases" && $1 + 0 < 120 { exit 1 }' out

echo "30 devices on a bad network"
reports 30 300 | "$PROGRAM" - --loss 50 --repeat 30 --delay 2s > out
expect_agreement 30 300

echo "100 devices, which is the most, each filing a report"
reports 100 100 | "$PROGRAM" - > out
expect_agreement 100 100

echo "A day of silence"
code=0
{ reports 6 10; echo '0:00 d5 disconnect'; } | "$PROGRAM" - --overtime 24h > out || code=$?
[ "$code" -eq 1 ]
[ "$(tail -n 1 out)" = "Held up by d5 (disconnected)." ]
awk '$3 == "releases" { exit 1 }' out
