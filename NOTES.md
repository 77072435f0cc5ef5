# Notes

## Rules that must always hold
1. No accepted coast contains motor power or braking, whether a reading shows it, or only a tap in
   the speed does. That's so even with `--drop-spikes`.
2. No accepted coast contains a long gap in any channel, a position that sticks for as long, or a
   speed that stays the same for longer than `--max-hold`.
3. No accepted coast contains a sudden jump in position, or rests on a fix that's more than
   `--max-offset` from the coast's section, or beyond its ends.
4. Every moment of a log is in exactly one stretch, and a rejected stretch says why.
5. Paired coasts run opposite ways, and share the same setup, road section and some speed range. In
   a log of fixes, they span no bend of over `--max-bend`.
6. No coast is used in more than one pair, even by way of a second log. So a copy of a log, or of a
   part of it, is refused, even if it lost some rows or had its clock restarted, however many
   decimals its times have. Logs are copies if a coast in one and a coast in the other pass any of
   these tests. In the last two, times within 5 µs are the same, and so are positions within 0.5 mm.
   - They have the same speed and position at some time, the same speed whenever both read it, and
     the same position whenever both logs read it during both coasts.
   - Their clocks can be set to overlap by 10 s, with the same speed whenever both read it, and the
     same position too at most of the sparser one's readings, including one in the first 10 s.
   - One begins within the other, and has its speeds and positions for as long as both go on, which
     has to be at least 10 s.

   That also goes for the coasts that a log would have without `--max-hold`, without the limits on
   taps and leaps, without `--drop-spikes`, or without several of those, and for a coast with its
   dropped speeds put back. A log of fixes that was converted to positions by hand isn't a copy in
   this sense.
7. A setup's estimate rests on its own pairs alone, and one with too little evidence gets none. It
   never comes from fewer than `--min-pairs` runs each way.
8. A hill or a steady wind doesn't pass for the car's own resistance. So no estimate rests on a pair
   whose wind is over half of its setup's highest shared speed.
9. Coordinates that aren't needed never change a report, or get a file refused.
10. Only spikes are dropped, and only with `--drop-spikes`. Without it, the report doesn't mention
    them.

## Other rules that a user would notice
**Files**
- One bad file stops the run, with its name and, where there is one, the line. The road is checked
  first, then the setups, then each log in turn. The coordinates of a road that has positions are
  checked just after the first log of fixes is read.
- A heading such as `Air density (kg/m3)` or `Position (m)` is refused, unless the column that it
  resembles is there too. Any other unknown column is ignored.
- A log is refused if it lacks a channel, names a setup that isn't listed, or has a channel whose
  times don't rise. An exact repeat of a channel's last row is ignored. Times are rounded to 1 µs.
- An empty or NaN value is a missing reading. So is a latitude with no longitude at the same time,
  or the reverse, and a fix of exactly 0, 0. Those still have to be in range, and in order of time.
- Where coordinates are needed, a file is refused if one isn't a number or is beyond ±90 or ±180,
  or if two neighbouring rows of a section are at the same place.

**Fixes**
- The road follows a great circle between rows, on a sphere of radius 6,371 km. Of the points that
  are nearest to a fix, it takes the lowest position, and then the section that's earlier along the
  road, whatever their order in the file.
- To allow for rounding, distances within 1 µm are a tie, and a fix within 1 mm of being level with
  a section's first or last row isn't beyond it.

**Stretches**
- Each step between speed readings is judged whole, and a new stretch begins when the reason
  changes. A log of one instant has no stretches.
- A reading of power, braking or steering spoils the time back to that channel's reading before, and
  on to the one after, since nobody knows when it began or ended. So does a fix that's too far from
  the road, or beyond its section's ends.
- Two neighbouring positions or fixes spoil all the time between them if they jump, and so do two
  fixes on different sections. A tap spoils all the time between its pedal's two readings.
- A value is held from when it's first read until another is, or its channel ends, even if it's read
  only once. The whole of a hold that's too long is stuck, for a position as for a speed.

**Spikes**
- Spikes are found in order of time, and missing readings aren't neighbours. Files are checked
  before anything is dropped, and the count is given even if it's 0.
- Holds and taps are looked for among the readings that are left, so the holds on either side of a
  dropped spike may become one.

**Pairs**
- A coast first looks for a partner with at least half the shared speed range of its best one, and
  then for any. Each time, it takes the nearest in the order of coasts.
- A coast with no partner gives its nearest miss. From furthest to nearest, they are: no opposite
  coast, another piece of road, other speeds, too long apart, a bend, and partners that are taken.
- Each of the coasts that a run is cut into may be paired.
- A bend is rounded to a millionth of a degree. It's 180° if the middle point is at the same place
  as either of the others.
