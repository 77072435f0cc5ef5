# Finding the Clean Coasts

A solar car team can measure its car's resistance by letting it roll and watching it slow. But the
logs of a test day mix those coasts with driving, braking, turns and pit changes.

`coasts` is a command that picks out the clean coasts, takes out the road's slope, and pairs
opposite runs to cancel the wind. It then estimates each body setup's rolling resistance (Crr) and
drag area (CdA), and gives a reason for every stretch that it doesn't use. It has been tried only on
simulated cars, so read [its limits](#limits) before you rely on a figure.

## Try it
Run these from the project's top folder. They need Stet and Python 3.

    stet release -o out/coasts
    python3 example/make_log.py > out/day.csv
    out/coasts out/day.csv --road example/road.csv --setups example/setups.csv

The log is of a made-up day, on which Crr is really 0.0045, and CdA is 0.150 with open wheels and
0.110 with fairings. The report has three tables, and the first two are cut short here:

    Stretches of out/day.csv
    from (s)   to (s)  verdict   detail
        0.02      0.1  rejected  gap in the speed readings
         0.1     20.1  rejected  motor power
        20.1     72.5  coast 1   open wheels, outbound on runway, 13.6-25.0 m/s; paired with coast 2
        72.5       74  rejected  not within one road section

    Pairs
    setup        log          coasts     section  shared speeds  wind (m/s)
    open wheels  out/day.csv  1 and 2    runway   18.6-25.0 m/s         2.2

    Estimates, with 95% margins
    setup        pairs  rolling (Crr)      air (CdA, m²)
    open wheels      4  0.00456 ± 0.00061  0.1485 ± 0.0098
    fairings         4  0.00437 ± 0.00051  0.1114 ± 0.0075
    long tail        1  -                  -                no estimate: it needs 3 pairs

Outbound is towards higher positions, and a positive wind blows against an outbound car. The same
day can be logged by latitude and longitude, on a road that was surveyed that way:

    python3 example/make_log.py --fixes > out/gps.csv
    out/coasts out/gps.csv --road example/gps_road.csv --setups example/setups.csv

`--help` lists the options. The exit code is 0 for a report, even one with no estimate, 2 for a bad
file or option, and 3 if the report couldn't be written. A closed pipe, as with `| head`, ends the
command quietly with 141.

## Your own files
All are CSV with a heading row. Give as many logs as you like, and a setup's pairs are pooled from
all of them. Coasts in different logs aren't paired, so if your logger starts a file for each run,
join the files first. Two logs that hold the same run are refused as copies.

**A log** has the columns `time` (seconds), `channel` and `value`. A row is one reading, so each
channel keeps its own rate. These channels are needed, and others are ignored:

| Channel | Value |
|-|-|
| `speed` | It's in m/s. |
| `position` | It's in metres along the road. A log may have `latitude` and `longitude` instead. |
| `power` | It's the motor's, in W. Regenerating counts as power too. |
| `brake` | It's 0 when the brake is released. |
| `steering` | It's in degrees from straight ahead. |
| `setup` | It names the setup from now on, or is empty during a pit change. |

**The road** has `section`, `position` and `elevation` (metres), with two or more rows for each
section that's fit for testing. Sections may touch, but not overlap. It may also have `latitude` and
`longitude`. Then `position` can be left out: the first row is at 0, and each later row adds its
distance from the row before, even across sections.

**The setups** have `setup` and `mass` (kg, with the driver). They may also have `rotating_mass`
(kg, the wheels' inertia over their radius squared; 0 by default) and `air_density` (kg/m³; 1.225).

**Coordinates** are in decimal degrees, north and east positive. A log's are used only if it has no
position readings, and then the road needs them too. Both kinds of log may be given together. A
*fix* is a latitude and a longitude at the same time, other than 0, 0. It takes the position of the
nearest point on the road, which runs straight between a section's rows, so survey a bend closely.

## Why a stretch is rejected
A rejected stretch gives the first of these reasons that applies. Each option has its default beside
it.

| Reason | What it means |
|-|-|
| `gap in the … readings` | A channel was silent for over `--max-gap` (1.5 s). |
| `pit change, or no setup named` | The log names no setup for this time, or the setup changed. |
| `motor power` | The power was further from 0 than `--power-noise` (0 W). |
| `braking` | The brake didn't read 0. |
| `turning` | The steering was further from straight than `--max-steering` (5°). |
| `too slow` | The speed was under `--min-speed` (3 m/s). |
| `too far from the road` | A fix was over `--max-offset` (15 m) from its nearest point on the road. |
| `not within one road section` | The car was off the sections, or passed from one to another. A fix is off its section if it's beyond the first or last row. |
| `sudden jump in position` | Two neighbouring positions differ by more than 30 m, plus 40 m for each second of `--max-gap` (90 m in all). That's a *leap*, as when a position wraps at the end of a lap. Two fixes also jump if their positions differ by more than the distance between them plus twice `--max-offset`, as where a road doubles back. |
| `sudden jump in speed` | Two neighbouring speeds differ by more than `--speed-noise` (0.5 m/s), plus 1.5 m/s for each second between them. |
| `position isn't changing` | The position stayed the same for over `--max-gap`. |
| `speed isn't changing` | The speed stayed the same for over `--max-hold` (5 s). All of that time is rejected. |
| `speed changes too fast for a coast` | The speed shows a *tap*, which is a pedal that was pressed between two of its own readings. Of two speeds that are read strictly between neighbouring brake readings, the later is lower by more than `--speed-noise`, plus 0.5 m/s for each second between those speeds. The same goes for a rise between two power readings. |
| `too short` | The car rolled freely, but for less than `--min-duration` (10 s). |
| `speed and position disagree about the distance` | The change in position is over 10% off the distance that the speeds give, as when one is in the wrong unit. |

### Dropping spikes
One wild reading, from a missed pulse or a bump, cuts a coast in two. `--drop-spikes` treats each
such reading as missing, as if you'd deleted its row. A line such as `Spikes dropped: 2` then comes
under each log's stretches, and counts all that were dropped, in a coast or not.

A *spike* is a reading whose two neighbours in its own channel are at most `--max-gap` apart. A
speed has to be a sudden jump from each neighbour, while they're no jump from each other. Steering,
power or braking has to be beyond what a coast allows, on either side of 0, while both neighbours
are within that. The reading just after a spike is never one, nor is a channel's first or last.
Positions, fixes and setups are left alone.

**Power and braking are never dropped to make a coast.** One such reading may be a real press of a
pedal. So it's kept, and not counted, if a coast would otherwise have any of the time between its
neighbours. If you know that it's false, delete its row.

## How coasts are paired
Two coasts can be a pair if they have the same setup, and go opposite ways over some of the same
road in one section. They have to share `--min-overlap` (1 m/s) of speed range, and be at most
`--max-wait` (600 s) apart. Each coast is used once, and one with no partner says why.

On a bend, a steady wind doesn't cancel. So in a log of fixes, a pair's road may bend by at most
`--max-bend` (3°). Take the road's points at the lowest and highest positions that either coast
covers, and at the position halfway. The bend is the change of direction from the line
first-to-middle to the line middle-to-last.

## How it estimates
A pair's shared speeds are cut into bands about 2 m/s wide. In each, a coast's force is its inertia
times its slowing, less the slope's pull. The two directions are averaged, and their difference
gives the wind. A line through all the bands gives `force = Crr·m·g + ½·ρ·CdA·airspeed²`. The
margins come from refitting the line with each pair left out, and the winds kept.

A setup gets an estimate only if all of these hold. Otherwise it gives the first that fails, and no
winds.
1. It has `--min-pairs` (3) pairs.
2. Their coasts come from as many runs each way. A twitch or a gap can cut one run into several
   coasts. So a coast belongs to the same run as the coast before it in its log, paired or not, if
   both have the same setup and direction, and it begins at most 30 s after that one ends. Runs in
   different logs are different.
3. The pairs' speeds span `--min-span` (5 m/s).
4. Positive resistances fit the pairs, with steady winds of up to 30 m/s.
5. The margins are within `--max-margin` (50%) of the figures.
6. No pair's wind, either way, is over half of the highest shared speed among the setup's pairs.

## Limits
The defaults haven't been tried on a real car's logs, and none of the rules catches everything.

**A figure can be wrong, with no warning.**
- The margins show how well the pairs agree. They can't show what all of them share, such as a wrong
  mass, a crosswind or a dragging motor.
- Speeds that read 8% high pass, and make CdA about 8% low. Coarse speeds and lagging positions can
  bias the figures too.
- A speed that freezes for `--max-hold` or less passes, and can still bias an estimate.
- A lighter tap than the rule's stays in its coast. So may one that doesn't have two speeds around
  it between the pedal's readings, as when the speed is read no more often than the pedal.
- A wild position or fix on the same section can stay in a coast if it leaps by 90 m or less, and so
  can a position that drifts away. The longer `--max-gap` is, the greater the leap that passes.
- A lane within `--max-offset` passes for the road, so lower it if the pit lane is nearer than that.
- Logs of positions aren't tested for bends, and three points can miss an S-bend. A steady curve
  that turns by 6° passes, and with 3 m/s of wind across it, Crr is about 6% out and CdA 4%.
- The rule on strong winds goes by the fitted wind along the road, which may be less than the real
  one. It can't see a crosswind or gusts, and one fast pair raises the limit for all the slow ones.
- A run that's broken for over 30 s counts as two.

**Good evidence can be lost.**
- Power has to read exactly 0 by default, so set `--power-noise` if your power sensor is noisy.
- A coarse position may need a longer `--max-gap`, and a coarse speed a longer `--max-hold`.
- Noisy speeds can pass for taps, above all if the pedals are read seldom. A higher `--speed-noise`
  helps.
- A change of speed of exactly the limit may count as a jump.
- A channel that's read only once a second has no spikes unless `--max-gap` is at least 2.
- Runs that are all cut near the middle may get no pairs, as their pieces of like speed are at
  opposite ends of the road.

**Copies are known only by their readings,** since logs don't name their runs.
- A copy that gets through counts as more evidence. It may not be noticed if its values were rounded
  or resampled, or it lost many of its positions, or it has a new clock and shares under 10 s of any
  coast. A copy that's joined into the same log isn't noticed.
- A log of fixes and its twin that was converted to positions by hand may not be known as copies, so
  give only one of them.
- Separate logs can be refused as copies if their sensors are very coarse.

**Some files are misread or refused.**
- An air density that's headed `rho` or `density` is ignored in silence.
- A road with only coordinates is refused for a column such as `surface composition`, which is taken
  for a misnamed `position`.
- Joined files need their columns in one order, or the later rows may be ignored in silence.
- A log whose last row lacks a cell is refused whole.

**`--drop-spikes` can take minutes** on twenty long logs at once.

## What's proved, and what's tested
`stet prove --thorough` checks the proofs, and `stet test --thorough --scripts` runs the tests.

The proofs begin once the files and options have been read, and end where the findings are handed
over to be worded. They hold for any logs, road and options, whenever the program gets that far.
With `--drop-spikes`, they're about the readings that are left, except where they say otherwise.

These things are proved:
- **Coasts.** In an accepted coast, no reading shows braking, or power or steering beyond its
  threshold. No channel has a gap longer than `--max-gap`, nor does the position stay the same for
  longer. The speed never stays the same for longer than `--max-hold`, and the log names one setup
  throughout. It lasts at least `--min-duration`. At each of its speed readings, the car is at
  `--min-speed` or more, and on the section that the coast names. No two sections have one name.
  It has none of the time that the rules above reject for a tap, or for a leap in position. Those
  two limits allow 1 nm/s and 1 µm for rounding.
- **A coast's details.** Its range of speeds is from its lowest reading to its highest. Its
  direction and the road that it covers come from the log's positions at its two ends.
- **Fixes.** A log of fixes gets one position from each fix, and no others. Every fix that a coast's
  positions come from is placed on its section, within `--max-offset` and not beyond its ends, and
  there's no `sudden jump in position` between them. That doesn't make the positions right.
- **Spikes.** Nothing is dropped without `--drop-spikes`. With it, only spikes are dropped,
  including all of those in speed and steering, and no reading is added or changed. No accepted
  coast has braking, or power beyond its threshold, even among the readings that were dropped.
- **Stretches.** Every moment from a log's first sensor reading up to its last is in exactly one
  stretch, and no stretch goes beyond them. A rejected stretch's reason is true of at least some of
  it, unless the reason is that speed and position disagree, which is only tested.
- **Pairs.** Paired coasts have the same setup and section, and by the log's own positions they go
  opposite ways over some of the same road. They share at least `--min-overlap` of speed, and are at
  most `--max-wait` apart. In a log of fixes, the bend in their road is at most `--max-bend`,
  though measuring it is only tested. No two that could be a pair are left over.
- **Single use.** A log's coasts don't overlap in time, and none is in two pairs. Two logs are never
  pooled if they share a coast by the same clock. That means that a coast in each has the same speed
  and position at some moment, and the two agree on every speed and position that both read.
  Refusing any other kind of copy is only tested.
- **Estimates.** A setup's estimate is worked out from its own pairs alone, all of them, and each
  once. It has at least `--min-pairs` pairs and runs each way, and speeds that span `--min-span`.
  Its figures are positive, and its margins are within `--max-margin`. No pair's fitted wind is over
  half of the highest shared speed. When a setup has too few runs, the count that's given is right.
  It isn't proved that the truth is within the margins.

These things are only tested:
- The files and options are read and handed on rightly, and the report is worded rightly.
  Coordinates are ignored where they aren't needed.
- The geometry is right: distances, bends, and a fix's nearest point, its section and whether it's
  beyond an end. Placing and bends are compared with plain versions on generated roads.
- All the clean time goes into coasts, an accepted coast has no jump in speed, and the first reason
  is given when several apply. These are compared with a plain version on generated logs.
- A spike in power or braking is dropped where no coast is at stake, which is compared with a plain
  version too. The count of spikes is right.
- Speed and position agree about a coast's distance.
- Each coast gets the right partner, or the right reason for having none.
- A copy is still refused if its ends were cut off, it lost some rows, its clock was restarted (even
  by a fraction of a microsecond), its speed froze, a tap or a leap cut it, or spikes were dropped.
  Separate runs aren't refused.
- Enough good evidence does get an estimate.
- The physics and the margins are right, including the slope and the wind. They're tried against
  simulated cars on hilly roads and with noisy sensors, and never against a real car's log.

Indexes, overflow and a few assumptions are checked as the program runs, such as that a coast passes
through each of its speeds. If one failed, the program would stop with code 101 and no report.
