# Finding the Clean Coasts

`coasts` picks the clean coasts out of a solar car's test logs, takes out the road's slope, pairs
opposite runs to cancel the wind, and estimates each body setup's rolling resistance (Crr) and drag
area (CdA). It gives a reason for every stretch that it doesn't use.

## Try it

    stet release -o out/coasts
    python3 example/make_log.py > out/day.csv
    out/coasts out/day.csv --road example/road.csv --setups example/setups.csv

The log is of a made-up day, on which Crr is really 0.0045, and CdA is 0.150 with open wheels and
0.110 with fairings. Here is some of the report:

    Stretches of out/day.csv
    from (s)   to (s)  verdict   detail
         0.1     20.1  rejected  motor power
        20.1     72.5  coast 1   open wheels, outbound on runway, 13.6-25.0 m/s; paired with coast 2
        72.5       74  rejected  not within one road section

    Pairs
    setup        log          coasts     section  shared speeds  wind (m/s)
    open wheels  out/day.csv  1 and 2    runway   18.6-25.0 m/s         2.2

    Estimates, with 95% margins
    setup        pairs  rolling (Crr)      air (CdA, m²)
    open wheels      4  0.00456 ± 0.00061  0.1485 ± 0.0098
    fairings         4  0.00437 ± 0.00051  0.1114 ± 0.0075
    long tail        1  -                  -                no estimate: it needs 3 pairs

Outbound is towards higher positions, and a positive wind blows against an outbound car. The exit
code is 0 for a report, even one with no estimate, 2 for a bad file or option, and 3 if the report
couldn't be written. A closed pipe, as with `| head`, ends it quietly with 141.

The same day can be logged by latitude and longitude, on a road that was surveyed that way:

    python3 example/make_log.py --fixes > out/gps.csv
    out/coasts out/gps.csv --road example/gps_road.csv --setups example/setups.csv

Among its stretches are these:

        20.1       72  coast 1   open wheels, outbound on runway, 13.6-25.0 m/s; paired with coast 2
          72       73  rejected  not within one road section
          73     73.8  rejected  too far from the road

## Your own files
All are CSV with a heading row. Give as many logs as you like, and a setup's pairs are pooled from
all of them. Coasts in different logs aren't paired, so if your logger starts a file for each run,
join the files first.

Two logs that hold the same run are refused. Logs don't name their runs, so copies are known only by
their readings. Very coarse separate logs can still be refused, and a copy that was rounded,
resampled or joined into the same log may go unnoticed, and count as more evidence.

**A log** has the columns `time` (seconds), `channel` and `value`. A row is one reading, so each
channel keeps its own rate. These channels are needed, and others are ignored:

| Channel | Value |
|-|-|
| `speed` | m/s |
| `position` | metres along the road, as in the road file. Or else `latitude` and `longitude` |
| `power` | the motor's, in W. Regenerating counts as power too |
| `brake` | 0 when released |
| `steering` | degrees from straight ahead |
| `setup` | the name of the setup from now on, or empty during a pit change |

**The road** has `section`, `position` and `elevation` (metres), with two or more rows for each
section that's fit for testing. Sections may touch, but not overlap. It may also have `latitude` and
`longitude`. Then `position` can be left out: the first row is at 0, and each later row adds its
distance from the row before, even across sections.

**The setups** have `setup` and `mass` (kg, with the driver). They may also have `rotating_mass`
(kg, the wheels' inertia over their radius squared; 0 by default) and `air_density` (kg/m³; 1.225).

**Coordinates** are in decimal degrees, north and east positive. A log's are used only if it has no
position readings, and then the road needs them too. Both kinds of log may be given together. A fix
is a latitude and a longitude at the same time, other than 0, 0. It takes the position of the
nearest point on the road, which runs straight between a section's rows, so survey a bend closely.
The time around a fix is rejected as:
- `too far from the road`, if it's over 15 m from that point. `--max-offset` sets the distance.
- `not within one road section`, if it's beyond its section's first or last row, or the next fix is
  on another section.
- `sudden jump in position`, if the next fix's position differs by more than the distance between
  them plus twice `--max-offset`. That happens where a road closes a lap or doubles back. Any leap
  of over 90 m is one too, as is said below.

Coordinates have two limits. **A lane within `--max-offset` passes for the road**, so lower it if
the pit lane is nearer than that. And a log and its hand-converted twin may not be known as copies,
so give only one of them.

`--help` lists the thresholds. Their defaults haven't been tried on a real car's logs:
- A coast lasts at least 10 s, at 3 m/s or more, with steering within 5° and no channel silent for
  over 1.5 s. Its power reads exactly 0, so **if your power sensor is noisy, set `--power-noise`**.
  A position that's only repeated counts as silent, so a coarse one may need a longer `--max-gap`.
- A speed that stays the same for over 5 s is rejected for all of that time. A shorter freeze
  passes, and can still bias an estimate. A coarse sensor may need a longer `--max-hold`.
- A pair's coasts share at least 1 m/s of speed range, and are at most 10 minutes apart. They also
  have to overlap on the road. So runs that are all cut near the middle may get no pairs, as their
  pieces of like speed are at opposite ends.
- An estimate needs 3 pairs whose speeds span 5 m/s, and margins within 50% of its figures.
- Its paired coasts also have to come from 3 runs each way. `--min-pairs` sets both numbers.

A twitch or a gap can cut one run into several coasts. So a coast belongs to the same run as the
coast before it in its log, paired or not, if both have the same setup and direction, and it begins
at most 30 s after that one ends. Runs in different logs are different. So a run that's broken for
over 30 s still counts as two.

## Bends, wind, taps and leaps
Four more rules keep bad evidence out of an estimate. None of them catches everything.

**`the road bends too much`.** On a bend, a steady wind doesn't cancel. Take the road's points at
the lowest and highest positions that either coast covers, and at the position halfway. The bend is
the change of direction from the line first-to-middle to the line middle-to-last. In a log of fixes,
two coasts aren't paired if it's over `--max-bend` degrees, which is 3 by default.
- *Its limit:* logs of positions aren't tested, and three points can miss an S-bend. A steady curve
  that turns by 6° passes, and with 3 m/s of wind across it, Crr is about 6% out and CdA 4%.

**`the wind is too strong for its speeds`.** A setup gets no estimate, and no winds, if any pair's
wind, either way, is over half of the highest shared speed among its pairs.
- *Its limit:* it goes by the fitted wind along the road, which may be less than the real one, and
  it can't see a crosswind or gusts. One fast pair raises the limit for all the slow ones.

**`speed changes too fast for a coast`.** A pedal can be tapped between two of its own readings. So
the time between two neighbouring brake readings is rejected if, of any two speeds that are read
strictly between them, the later is lower by more than `--speed-noise`, plus 0.5 m/s for each second
between those speeds. The same goes for a rise between two power readings.
- *Its limit:* a lighter tap stays in its coast. So may one that doesn't have two speeds around it
  between the pedal's readings, as when the speed is read no more often than the pedal.

**`sudden jump in position`.** In either kind of log, the time between two neighbouring positions is
rejected if they differ by more than 30 m, plus 40 m for each second of `--max-gap`. That's 90 m by
default. It catches a `position` that wraps at the end of a lap, and a fix that's far ahead.
- *Its limit:* a smaller leap stays in its coast, as does a position that drifts away. The longer
  `--max-gap` is, the greater the leap that passes.

## Dropping spikes
One wild reading, from a missed pulse or a bump, cuts a coast in two. `--drop-spikes` treats each
such reading as missing, as if you'd deleted its row. A line such as `Spikes dropped: 2` then comes
under each log's stretches, and counts all that were dropped, in a coast or not.

A spike is a reading whose two neighbours in its own channel are at most `--max-gap` apart, and:
- **Speed** jumps from each neighbour, while they're no jump from each other. A jump is a change of
  more than `--speed-noise`, plus 1.5 m/s for each second.
- **Steering, power or braking** is beyond what a coast allows, on either side of 0, while both
  neighbours are within that.

The reading just after a spike is never one, nor is a channel's first or last. Positions, fixes and
setups are left alone. A channel that's read only once a second has no spikes unless `--max-gap` is
at least 2.

**Power and braking are never dropped to make a coast.** One such reading may be a real tap of a
pedal. So it's kept, and not counted, if a coast would otherwise have any of the time between its
neighbours. If you know that it's false, delete its row.

## How it estimates
A pair's shared speeds are cut into bands about 2 m/s wide. In each, a coast's force is its inertia
times its slowing, less the slope's pull. The two directions are averaged, and their difference
gives the wind. A line through all the bands gives `force = Crr·m·g + ½·ρ·CdA·airspeed²`.

The margins come from refitting the line with each pair left out, and the winds kept. They show how
well the pairs agree, and can't show what all of them share, such as a wrong mass, a crosswind or a
dragging motor.

## What's proved, and what's tested
The proofs begin once the files and options have been read, and end where the findings are handed
over to be worded. They hold for any logs, road and thresholds, whenever the program gets that far.
With `--drop-spikes`, they're about the readings that are left, except where they say otherwise.

Proved:
- **Coasts.** In an accepted coast, no reading shows braking, or power or steering beyond its
  threshold. No channel has a gap longer than the limit, nor does the position stay the same for
  longer. The speed never stays the same for longer than `--max-hold`, and the log names one setup
  throughout. It lasts at least `--min-duration`. At each of its speed readings, the car is at
  `--min-speed` or more, and on the section that the coast names. No two sections have one name.
  It has none of the time that the rules above reject for a tap, or for a leap in position. Those
  two limits allow 1 nm/s and 1 µm for rounding.
- **A coast's details.** Its range of speeds is from its lowest reading to its highest. Its
  direction and the road that it covers come from the log's positions at its two ends.
- **Fixes.** A log of fixes gets one position from each fix, and no others. Every fix that a coast's
  positions come from is placed on its section, within `--max-offset` and not beyond its ends, and
  there's no `sudden jump in position` between them. That doesn't make the positions right: **a
  wild fix or `position` on the same section can stay in a coast if it leaps by 90 m or less**.
- **Spikes.** Nothing is dropped without `--drop-spikes`. With it, only spikes are dropped,
  including all of those in speed and steering, and no reading is added or changed. No accepted
  coast has braking, or power beyond its threshold, even among the readings that were dropped.
- **Stretches.** Every moment from a log's first sensor reading up to its last is in exactly one
  stretch, and no stretch goes beyond them. A rejected stretch's reason is true of at least some of
  it, unless the reason is that speed and position disagree, which is only tested.
- **Pairs.** Paired coasts have the same setup and section, and by the log's own positions they go
  opposite ways over some of the same road. They share at least `--min-overlap` of speed, and are at
  most `--max-wait` apart. In a log of fixes, the bend in their road is at most `--max-bend`,
  though measuring it is only tested. No two that could be a pair are left over.
- **Single use.** A log's coasts don't overlap in time, and none is in two pairs. Two logs are never
  pooled if they share a coast by the same clock. That means that a coast in each has the same speed
  and position at some moment, and the two agree on every speed and position that both read.
  Refusing any other kind of copy isn't proved, and one that gets through counts as more runs.
- **Estimates.** A setup's estimate is worked out from its own pairs alone, all of them, and each
  once. It has at least `--min-pairs` pairs and runs each way, and speeds that span `--min-span`.
  Its figures are positive, and its margins are within `--max-margin`. No pair's fitted wind is over
  half of the highest shared speed. When a setup has too few runs, the count that's given is right.
  It isn't proved that the truth is within the margins.

Only tested:
- Reading the files and options, handing each of them on, and wording the report.
- The geometry: distances, bends, and a fix's nearest point, its section and whether it's beyond an
  end. Placing and bends are compared with plain versions on generated roads.
- That coordinates are ignored where they aren't needed.
- That all the clean time goes into coasts, that an accepted coast has no jump in speed, and which
  reason is given when several apply. These are compared with a plain version on generated logs.
- That a spike in power or braking is dropped where no coast is at stake, which is compared with a
  plain version too, and the count of spikes.
- That speed and position agree about a coast's distance.
- Which partner is chosen, and the reason that's given for a coast that has none.
- That a copy is still refused if its ends were cut off, it lost some rows, its clock was restarted
  (even by a fraction of a microsecond), its speed froze, a tap or a leap cut it, or spikes were
  dropped, and that separate runs aren't refused. A copy **may not be noticed** if its values were
  rounded or resampled, or it lost many of its positions, or it has a new clock and shares under
  10 s of any coast. A copy within one log isn't noticed.
- That enough good evidence does get an estimate.
- All the physics and the margins, including the slope and the wind, against simulated cars on hilly
  roads and with noisy sensors. No real car's log has been tried.

Checked as it runs: indexes, overflow, and a few assumptions such as that a coast passes through
each of its speeds. If one failed, the program would stop with code 101 and no report.
