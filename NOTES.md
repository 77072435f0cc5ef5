# Notes

## Open questions
- SPEC.md gives no log format. The program reads CSV with a row for each reading, and expects the
  car's place as metres along a surveyed road. A team that logs only latitude and longitude has to
  convert them first.
- SPEC.md doesn't say how long a "long" gap is, or how little evidence is "too little". Both are
  options, whose defaults should be tried on a real car's logs.
- Should coasts in different logs be paired? They aren't, since each log may have its own clock,
  and a pair needs the same wind. A logger that starts a file for each run needs its files joined.
- Should logs have to name their runs? Copies are known only by their readings. One that was rounded
  or resampled, or joined into the same log, passes for another run, so one run each way can get an
  estimate with tiny margins. A looser test would refuse more real repeats, as this one already can
  if speeds are in whole m/s.
- Is sharing a section enough for a pair? Its coasts also have to overlap on the road. So runs that
  are all cut near the middle may get no pairs, as their pieces of like speed are at opposite ends.

## Rules that must always hold
1. No accepted coast contains motor power or braking.
2. No accepted coast contains a long gap in any channel, or a position that sticks for as long.
   Nor does it contain a speed that stays the same for longer than `--max-hold`.
3. Every moment of a log is in exactly one stretch, and a rejected stretch says why.
4. Paired coasts run opposite ways, and share the same setup, road section and some speed range.
5. No coast is used in more than one pair, even by way of a second log that holds it too.
6. A setup's estimate rests on its own pairs alone, and one with too little evidence gets none.
   No setup gets an estimate from fewer than `--min-pairs` runs each way.
7. A hill or a steady wind doesn't pass for the car's own resistance.

## Other rules that a user would notice
- Power, braking or steering in one reading spoils the time back to that channel's reading before,
  and on to the one after, since nobody knows when it began or ended.
- The stretches go from a log's first sensor reading to its last, so a log of one instant has none.
- A rejected stretch gives one reason, the first of: a gap, a pit change, power, braking, turning,
  too slow, off a section, a jump in speed, a stuck position, a stuck speed. A new stretch begins
  when the reason changes.
- A value is held from when it's first read until another is, or its channel ends, even if it's read
  only once. The whole hold is stuck if it's over `--max-gap` for a position, or `--max-hold` for a
  speed.
- A jump in speed is a change between two readings of more than `--speed-noise`, plus 1.5 m/s for
  each second between them.
- A coast is rejected if its change in position is over 10% off the distance that its speeds give.
- A coast ends at its section's edge, even if another section begins there.
- A coast first looks for a partner with at least half the shared speed range of its best one, and
  then for any. Each time, it takes the nearest in the order of coasts.
- A run that's cut in two by a gap or a tap of the brake is two coasts, and each may be paired.
- A setup with no estimate gives one reason. Too few pairs comes first, then too few runs, then too
  narrow a span of speeds.
- A setup gets no estimate if it would take over 30 m/s of wind to explain one of its pairs.
- An empty or NaN value is a missing reading.
- A log is refused if it lacks a channel, names a setup that isn't listed, or has a channel whose
  times don't rise. An exact repeat of a channel's last row is ignored. Times are rounded to 1 µs.
- Two logs that hold the same run, or overlapping parts of it, are refused. Two coasts are one run
  if they have the same speed and position at some time, the same speed whenever both read it, and
  the same position whenever both logs read it during both coasts.
  Whatever their clocks say, they're also one run if one begins within the other, and has its speeds
  and positions for as long as both go on, which has to be at least 10 s. So are two whose
  clocks can be set to overlap by 10 s, with the same speed whenever both read it, and the same
  position too at most of the sparser one's readings, including one in the first 10 s.
- Copies are also looked for among the coasts that the logs would have without `--max-hold`.
- A heading such as `Air density (kg/m3)` is refused, unless the column that it resembles is there
  too. Any other unknown column is ignored.
- One bad file stops the run, with its name and, where there is one, the line.
