# Reviews

## 2027-01-09, at 0a5a09b
I tried simulated cars on six roads in winds of up to 15 m/s, and `--drop-spikes` against deleting
the rows by hand on 24 spoiled days. I tried 400 trimmed copies with wild readings and pedal taps,
new clocks, 20 long logs at once, files that were cut short or oddly encoded, and extreme values
and options. Nothing panicked, and no coast had power or braking.

Below, day.csv is from `example/make_log.py`, with the example's road and setups.

### Bugs, worst first
**1. A strong steady wind passes for the car's drag, with narrow margins.** The road has the rows
`s,0,0` and `s,400,0`, and the one setup is `a,260`. This prints the log of a car with Crr 0.0045
and CdA 0.12, in a steady wind of 9 m/s along the road, with no noise:

    print("time,channel,value\n0,setup,a"); k = 0
    for v0 in (10, 10, 8, 8, 6, 6):
        for h in (1, -1):
            x, v = 200 - 199 * h, v0
            while 0 < x < 400 and v > 2:
                for c, y in dict(speed=v, position=x, power=0, brake=0, steering=0).items():
                    if k % 10 == 0: print(f"{k / 100},{c},{y:.4f}")
                air = v + h * 9
                v -= (0.0045 * 9.80665 + 1.225 / 2 * 0.12 * air * abs(air) / 260) / 100
                x += h * v / 100; k += 1
            k += 4000

- Right: the true figures or no estimate, by rule 7 of NOTES.md. Winds up to 30 m/s are allowed.
- Got: CdA `0.1737 ± 0.0151`, and winds of 6.2 to 7.1 m/s. A wind of 8 gives `0.1362 ± 0.0046`, and
  12 gives `0.2799 ± 0.0434`. Up to 7 it's right.
- It can err low too. With noise, runs from 14, 12, 10 and 8 m/s in a wind of 11 gave
  `0.0501 ± 0.0056`. Runs from 25, 21, 17 and 13 were right in winds of up to 13.

**2. A copy with a restarted clock counts as a new run, if its times are finer than 1 µs.** That's
so of a logger that writes nanoseconds, or Python's `time.time()`. Here a.csv has one pair:

    awk -F, -v OFS=, 'NR==1; NR>1 && $1<200 {$1=sprintf("%.9f",$1+NR*NR%997/1e9); print}' day.csv > a.csv
    awk -F, -v OFS=, 'NR>1 {$1=sprintf("%.9f",$1-5.0000003)} 1' a.csv > b.csv
    awk -F, -v OFS=, 'NR>1 {$1=sprintf("%.9f",$1-9.0000006)} 1' a.csv > c.csv

- Right: giving all three is refused, by rule 5. No value was rounded and no row was lost, so none
  of README.md's exceptions applies. A shift of exactly 5 s is refused.
- Got: exit code 0, 3 pairs, and Crr `0.00405 ± 0.00001`, from one run each way. It's really 0.0045.
- With Unix times, and a copy that subtracts the first row's time, 13 of 20 copies got through at 9
  decimals, 11 at 7, and none at 6. Logs of fixes did the same.

**3. `--drop-spikes` takes minutes on a season's logs.** Make 20 logs by `make_log.py 10`, with its
seed changed to each of 1 to 20. In each, set a random 1 in 100 speeds to 0, and 1 in 100 steering
angles to -12. Give them all at once, with the option.
- Right: seconds. They take 11 s with the wild rows deleted by hand, and 13 s in all with the option
  and one log at a time.
- Got: a report after 108 s, in a release too. Nine of the logs take 27 s.

**4. A speed that changes by exactly the limit may be a jump, and be dropped.** In a clean coast
that's read at 10 Hz, have the speeds 10.00, 10.65 and 10.00 in a row.
- Right: one coast, and nothing dropped. A jump is *more than* 0.5 + 1.5 × 0.1 = 0.65 m/s, and
  rule 11 drops only spikes.
- Got: `sudden jump in speed` cuts the coast, and the option gives `Spikes dropped: 1`. With 20.00,
  20.65 and 20.00 it's right.

### For the owner to decide
These follow README.md or NOTES.md, but could hurt a user.
- **Should a position that leaps along the road cut a coast?** It doesn't. One fix that's 200 m
  ahead stays in its coast, and so does a `position` that's 150 m out for 100 m. The slope then
  comes from the wrong place. On a rolling road, that in each run lost a good day its estimate, with
  `no positive resistances and steady winds fit its pairs`, and nothing pointed to the positions.
- **Should a setup's unknown columns get a warning?** An air density of 1.0 that's headed `density`
  or `rho` is ignored, so day.csv gives a CdA of 0.1406 ± 0.0088, and not 0.1722.
- **Is 10% too much for speed and position to disagree by?** Speeds that read 8% high, as from a
  wrong wheel size, move day.csv's CdA from 0.1485 to 0.1373 ± 0.0104, with no warning.
- **Should margins of 0 get a warning?** One pair, joined three times into one log, gives Crr
  `0.00405 ± 0.00000`, and README.md does tell users to join files. The other known gaps in finding
  copies also hold: one pair and two rounded copies give `0.00397 ± 0.00038`, and a log of fixes
  with its hand-converted twin has margins under a third as wide.
- **Should a lone reading of power be dropped from a coast?** That's the open question in NOTES.md.
  With 1 in 100 of day.csv's zero powers wild, both estimates survived, though one margin doubled.

The other named gaps gave no wrong figure in my tries: short freezes of the speed, a lane 10 m to
the side, a run that's broken for over 30 s, and separate coarse logs.

## 2027-01-09, second review, at be7ef15
The code is the same, so the four bugs above stand. I looked where that review didn't: bends, slow
channels, coarse, noisy and lagging sensors, how often the margins hold the truth, laps, odd columns
and rows, pipes, links, and large inputs. Nothing panicked. day.csv is as above, and gps.csv is from
`make_log.py --fixes`.

### Bugs, worst first
**5. On a gentle bend, a light steady wind passes for the car's resistance.** The one setup is
`a,260`. This writes bend.csv, a flat 1 km road that turns by 44°. It prints the log of a car with
Crr 0.0045 and CdA 0.12, with no noise, in a steady 3 m/s wind across the middle of the road:

    from math import *
    R, wind = 1300, 3
    def at(x):
        a = (x - 500) / R
        return degrees(R * sin(a) / 6371e3), 10 + degrees(R * (1 - cos(a)) / 6371e3)
    with open("bend.csv", "w") as f:
        print("section,elevation,latitude,longitude", file=f)
        for x in range(0, 1001, 10): print("s,0,%.7f,%.7f" % at(x), file=f)
    print("time,channel,value\n0,setup,a"); k = 0
    for v0 in (21, 21, 20, 20):
        for h in (1, -1):
            x, v = 500 - 499 * h, v0
            while 0 < x < 1000:
                (lat, lon), a = at(x), (x - 500) / R
                row = dict(speed=v, latitude=lat, longitude=lon, power=0, brake=0, steering=0)
                for c, y in row.items():
                    if k % 10 == 0: print(f"{k / 100},{c},{y:.7f}")
                air = v + h * wind * sin(a)
                drag = 1.225 / 2 * 0.12 * air * hypot(air, wind * cos(a))
                v -= (0.0045 * 9.80665 + drag / 260) / 100
                x += h * v / 100; k += 1
            k += 4000

- Right: the true figures or no estimate, by rule 7. README.md allows bends, and the road file shows
  this one. It does warn that the margins can't show a crosswind, but on a straight road (`R = 1e7`)
  the same wind gives Crr 0.00463 and CdA 0.1200. With the bend and no wind, both are exact.
- Got: Crr `0.00693 ± 0.00022`, CdA `0.0855 ± 0.0004`, and a wind of `0.0`. With `wind = -3` it's
  `0.00237 ± 0.00022` and `0.1549 ± 0.0005`. So one body's CdA differs by 81% between two days.
- A turn of 19° (`R = 3000`) gives CdA `0.1049 ± 0.0002`. With gusts and noisy sensors, five days
  on a 45° bend gave 0.079 to 0.089, and none had the truth within its margin. Runs that began at
  25, 21, 17 and 13 m/s erred less, and their margins did hold it.

**6. A coast contains braking, if the tap falls between two brake readings.** Read day.csv's brake
once a second, which the default `--max-gap` allows:

    awk -F, '$2 != "brake" || n++ % 10 == 0' day.csv > slow.csv

- Right: a cut at about 260 s, as day.csv gets, by SPEC.md and rule 1. The car brakes from 260.1 to
  260.5 s. No brake reading shows that now, but the speed does: it falls from 12.00 to 11.04 m/s in
  half a second, where coasting takes off about 0.1 m/s in a whole second.
- Got: `212.3  280.2  coast 3`, accepted and paired. The claim holds, as it's only about readings.
- That day's figures don't move, since the tap is below the pair's shared speeds. With the taps at
  400 m (in `make_log.py`, `400 < progress() < 405`), both setups lose their estimates to `the
  margin of error is over 50%`, and nothing points to the brake. At 10 Hz, both have one.

**7. A road is refused for a column named `surface composition`.** Minor. Give gps.csv this road:

    sed '1s/$/,surface composition/; 2,$s/$/,asphalt/' example/gps_road.csv > road.csv

- Right: the same report as without the column. NOTES.md ignores an unknown column, unless it
  resembles a missing one as `Position (m)` does. Headed `surface`, it's ignored.
- Got: exit code 2, and `the column "surface composition" has to be named position`.

### For the owner to decide
- **Should coarse speeds get a warning?** Read at 10 Hz, they make Crr too low, by more than its
  margin. Fifteen noise-free pairs on a 300 m road, rounded to 0.5 m/s, gave `0.00422 ± 0.00010` for
  a true 0.0045. Steps of 1 km/h cost 1 to 5%, and steps of 0.1 m/s nothing.
- **Should README.md say that positions mustn't lag?** A 1 Hz position that's repeated at 10 Hz is
  accepted, and is half a second late on average. In a valley 10 m deep and 1 km long, it gave Crr
  `0.00483 ± 0.00016`. A lag of 1 s gave `0.00511 ± 0.00027`, and CdA `0.1299 ± 0.0042` for 0.12.
- **Should a joined log with a second, different heading row be refused?** If the later file is
  `channel,time,value`, all of its rows are silently ignored. README.md tells users to join files.

### What held up
- In six kinds of gusty day, 150 of each, the 95% margins held the truth in 90 to 99% of estimates.
- Noise-free runs were right on slopes of up to 7% and on rolling roads. So were noisy fixes on a
  lap, a figure of eight, and across 0° and 180°.
- None of 140 pairs of separate logs with coarse sensors was refused as a copy.
- A 188 MB log at 100 Hz took 5 s and 1.1 GB, 300 short logs took 4 s, and a road of 300,000 rows 2 s.
