#!/bin/sh
# Runs the built program, $PROGRAM, on the example's test day, whose true coefficients are known.
set -eu
example=$(dirname "$0")/../example

coasts() { "$PROGRAM" "$@" --road "$example/road.csv" --setups "$example/setups.csv"; }

# expect_figures SETUP CRR CDA: the report's figures are within 3% of these.
expect_figures() {
  sed -n '/^Estimates/,$s/^'"$1"' *//p' report | awk -v crr="$2" -v cda="$3" '
    function is_near(value, truth) { return value > truth * 0.97 && value < truth * 1.03 }
    { is_right = is_near($2, crr) && is_near($5, cda) }
    END { exit !is_right }' || { tail -5 report; exit 1; }
}

# Eight hours of driving, in about 800,000 rows.
python3 "$example/make_log.py" 10 > day.csv
coasts day.csv > report
expect_figures 'open wheels' 0.0045 0.150
expect_figures fairings 0.0045 0.110
grep -q '^long tail .*no estimate: its speeds span' report
for reason in 'motor power' braking turning 'pit change' 'gap in the position'; do
  grep -q "rejected  *$reason" report
done

# With 1 in 100 speeds and steering angles wild, the day needs --drop-spikes to get its estimates.
awk -F, -v OFS=, '
  $2 == "speed" && ++speeds % 100 == 0 { $3 = 0 }
  $2 == "steering" && ++angles % 100 == 0 { $3 = -12 }
  { print }' day.csv > spiky.csv
coasts spiky.csv > report
test "$(grep -c 'no estimate' report)" = 3
coasts spiky.csv --drop-spikes > report
expect_figures 'open wheels' 0.0045 0.150
expect_figures fairings 0.0045 0.110

# Part of the day is a copy even with its clock restarted, and the rest of the day isn't.
part() {
  awk -F, -v OFS=, -v from="$1" -v to="$2" '
    NR == 1 { print; print "0,setup,open wheels" }
    NR > 1 && from < $1 && $1 < to { $1 = sprintf("%.2f", $1 - from); print }' day.csv
}
part 25 65 > scrap.csv
part 0 400 > first.csv
part 400 800 > second.csv
coasts first.csv second.csv > report
test "$(grep -c ' coast 1  ' report)" = 2
code=0
coasts day.csv scrap.csv 2> err || code=$?
test "$code" = 2
grep -q 'scrap.csv: repeats a coast from day.csv' err

# Eight hours of one speed, all of it allowed. Measuring the hold anew at each step takes minutes.
awk 'BEGIN {
  print "time,channel,value\n0,setup,fairings"
  for (tick = 0; tick <= 576000; tick++) {
    time = sprintf("%.2f", tick / 20)
    print time ",speed,20"
    if (tick % 20 > 0) continue
    print time ",position," tick "\n" time ",power,0\n" time ",brake,0\n" time ",steering,0"
  }
}' > held.csv
printf 'section,position,elevation\nlong,0,0\nlong,576000,0\n' > long.csv
timeout 30 "$PROGRAM" held.csv --road long.csv --setups "$example/setups.csv" --max-hold 28800 \
  > report
grep -q ' 0  *28800  coast 1 ' report

# The same with the pedals read only at either end, where trying every two speeds would take hours.
awk -F, '$2 !~ /power|brake/ || $1 == 0 || $1 == 28800' held.csv > unread.csv
run_unread() {
  timeout 30 "$PROGRAM" "$1" --road long.csv --setups "$example/setups.csv" \
    --max-hold 28800 --max-gap 28800 > report
}
run_unread unread.csv
grep -q ' 0  *28800  coast 1 ' report
sed 's/^28799.00,speed,20$/28799.00,speed,20.55/' unread.csv > tapped.csv
run_unread tapped.csv
grep -q ' 0  *28800  rejected  speed changes too fast for a coast' report

# README.md's example with coordinates.
python3 "$example/make_log.py" --fixes > gps.csv
"$PROGRAM" gps.csv --road "$example/gps_road.csv" --setups "$example/setups.csv" > report
expect_figures 'open wheels' 0.0045 0.150
expect_figures fairings 0.0045 0.110

# Eight hours of fixes at 10 Hz, on a lap of 2,000 rows with a radius of 3 km. The car goes round
# 30.6 times. At the lap's centre every row is as near as any other, which is the slowest search.
circle='function at(metres, radius) {
  latitude = sprintf("%.7f", radius * sin(metres / 3000) / 111195)
  longitude = sprintf("%.7f", 30 + radius * cos(metres / 3000) / 111195)
}'
awk "$circle"' BEGIN {
  print "section,latitude,longitude,elevation"
  for (row = 0; row < 2000; row++) {
    at(row / 1999 * 6000 * atan2(0, -1), 3000)
    print "lap," latitude "," longitude ",0"
  }
}' > lap.csv

# run_laps RADIUS
run_laps() {
  awk -v radius="$1" "$circle"' BEGIN {
    print "time,channel,value\n0,setup,fairings"
    for (tick = 0; tick <= 288000; tick++) {
      time = sprintf("%.1f", tick / 10)
      at(2 * tick + 1, radius)
      print time ",latitude," latitude "\n" time ",longitude," longitude
      print time ",speed," 20 + tick % 2 / 100
      if (tick % 10 == 0) print time ",power,0\n" time ",brake,0\n" time ",steering,0"
    }
  }' > laps.csv
  timeout 50 "$PROGRAM" laps.csv --road lap.csv --setups "$example/setups.csv" > report
}
run_laps 3002
test "$(grep -c 'sudden jump in position' report)" = 30
test "$(grep -c 'outbound on lap' report)" = 31
run_laps 1
grep -q ' 0  *28800  rejected  too far from the road' report

"$PROGRAM" --help | grep -q -- '--max-gap'

code=0
coasts lost.csv 2> err || code=$?
test "$code" = 2
grep -q 'lost.csv: no such file or folder' err

if [ -w /dev/full ]; then
  code=0
  coasts day.csv > /dev/full 2> err || code=$?
  test "$code" = 3
fi
