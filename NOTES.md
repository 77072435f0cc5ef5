# Notes

## Rules that must always hold
1. No accepted coast contains motor power or braking, even with `--drop-spikes`. A lone reading of
   either is never dropped to make a coast.
2. No accepted coast contains a long gap in any channel, or a position that sticks for as long.
   Nor does it contain a speed that stays the same for longer than `--max-hold`.
3. Every moment of a log is in exactly one stretch, and a rejected stretch says why.
4. Paired coasts run opposite ways, and share the same setup, road section and some speed range.
5. No coast is used in more than one pair, even by way of a second log that holds it too.
   A copy of a log is refused, even if it was trimmed, lost some rows or had its clock restarted,
   however many decimals its times have.
   A log of fixes that was converted to positions by hand isn't a copy in that sense.
6. A setup's estimate rests on its own pairs alone, and one with too little evidence gets none.
   No setup gets an estimate from fewer than `--min-pairs` runs each way.
7. A hill or a steady wind doesn't pass for the car's own resistance.
8. No accepted coast rests on a fix that's more than `--max-offset` from the coast's section, or
   beyond its ends.
9. No accepted coast contains a sudden jump between positions or fixes.
10. Coordinates that aren't needed never change a report, or get a file refused.
11. No reading is dropped unless it's a spike.
12. Without `--drop-spikes`, nothing is dropped, and the report doesn't mention spikes.
13. No pair in a log of fixes spans a bend of over `--max-bend`.
14. No estimate rests on a pair whose wind is over half of its setup's highest shared speed.
15. No accepted coast contains a change of speed that shows a tap between a pedal's readings.

## Other rules that a user would notice
- Power, braking or steering in one reading spoils the time back to that channel's reading before,
  and on to the one after, since nobody knows when it began or ended.
- The stretches go from a log's first sensor reading to its last, so a log of one instant has none.
- A rejected stretch gives one reason, the first of: a gap, a pit change, power, braking, turning,
  too slow, too far from the road, off a section, a jump in position, a jump in speed, a stuck
  position, a stuck speed, a tap that only the speed shows. A new stretch begins when the reason
  changes.
- A fix that's too far from the road, or beyond its section's first or last row, spoils the time
  back to the fix before and on to the one after. Two neighbouring fixes spoil the time between them
  if they're on different sections. So do two fixes or positions that jump. Each step between speed
  readings is judged whole.
- The road follows a great circle between rows, on a sphere of radius 6,371 km. Of the points that
  are nearest to a fix, it takes the lowest position, and then the section that's earlier along the
  road, whatever their order in the file.
- To allow for rounding, distances within 1 µm are a tie, and a fix within 1 mm of being level with
  a section's first or last row isn't beyond it.
- A value is held from when it's first read until another is, or its channel ends, even if it's read
  only once. The whole hold is stuck if it's over `--max-gap` for a position, or `--max-hold` for a
  speed.
- A jump in speed is a change between two readings of more than `--speed-noise`, plus 1.5 m/s for
  each second between them.
- A change of speed within 1 nm/s of the limit for a tap is a tie, and so no tap.
- A spike is a reading whose two neighbours in its channel are at most `--max-gap` apart. A speed is
  a jump from each of them, and they're no jump from each other. Steering, power or braking is
  beyond what a coast allows, on either side of 0, and both neighbours are within that.
- Spikes are found in order of time. The reading just after one is never a spike, nor is a channel's
  first or last. Missing readings aren't neighbours. Positions, fixes and setups have no spikes.
- A dropped spike is a missing reading, so the holds on either side of it may become one. Taps are
  looked for among the readings that are left. Files are checked before anything is dropped.
- With `--drop-spikes`, the line under a log's stretches counts all of its dropped readings, in a
  coast or not, even if there are none.
- A coast is rejected if its change in position is over 10% off the distance that its speeds give.
- A coast ends at its section's edge, even if another section begins there.
- A coast first looks for a partner with at least half the shared speed range of its best one, and
  then for any. Each time, it takes the nearest in the order of coasts.
- A coast with no partner gives its nearest miss. From furthest to nearest, they are: no opposite
  coast, another piece of road, other speeds, too long apart, a bend, and partners that are taken.
- A pair's bend is over all the road between the ends of both coasts, and is rounded to a millionth
  of a degree. It's 180° if the middle point is at the same place as either of the others.
- A run that's cut in two by a gap or a tap of the brake is two coasts, and each may be paired.
- A setup with no estimate gives one reason. Too few pairs comes first, then too few runs, then too
  narrow a span of speeds. Too strong a wind comes last of all.
- A setup gets no estimate if it would take over 30 m/s of wind to explain one of its pairs.
- An empty or NaN value is a missing reading. So is a latitude with no longitude at the same time,
  or the reverse, and a fix of exactly 0, 0. Those still have to be in range, and in order of time.
- Where coordinates are needed, a file is refused if one isn't a number or is beyond ±90 or ±180,
  or if two neighbouring rows of a section are at the same place.
- A log is refused if it lacks a channel, names a setup that isn't listed, or has a channel whose
  times don't rise. An exact repeat of a channel's last row is ignored. Times are rounded to 1 µs.
- Two logs that hold the same run, or overlapping parts of it, are refused. Two coasts are one run
  if they have the same speed and position at some time, the same speed whenever both read it, and
  the same position whenever both logs read it during both coasts.
  Whatever their clocks say, they're also one run if one begins within the other, and has its speeds
  and positions for as long as both go on, which has to be at least 10 s. So are two whose
  clocks can be set to overlap by 10 s, with the same speed whenever both read it, and the same
  position too at most of the sparser one's readings, including one in the first 10 s.
  In those last two tests, times within 5 µs are the same, and so are positions within 0.5 mm.
- Copies are also looked for among the coasts that the logs would have without `--max-hold`,
  without `--drop-spikes`, or without the limits on taps and on how far neighbouring positions may
  differ. A coast is also compared with its dropped speeds put back.
- A heading such as `Air density (kg/m3)` is refused, unless the column that it resembles is there
  too. That goes for a road's `Position (m)`, even with coordinates beside it. Any other unknown
  column is ignored.
- One bad file stops the run, with its name and, where there is one, the line.
