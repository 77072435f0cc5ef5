// These tests run the real main on a simulated machine.
import server/scenarios { CommandResult, run_command, write_file }
import ./channel { Seconds }
import ./fixtures { Draft, Row, Site, keep_times, straight }
import ./simulator { Car, Run, hill, there_and_back }
import ./strip { flat_strip, inbound, outbound }
import ./tracks { bend, kinks, lap }

fn with_site(site: Site, scene: fn()) {
  files = [("road.csv", site.road_text.bytes), ("setups.csv", site.setups_text.bytes)]
  scenarios.run(main, autostart: false, files: files, scene)
}

// Runs the command with the site's road and setups.
fn run_coasts(arguments: Str) -> CommandResult {
  run_command("{arguments} --road road.csv --setups setups.csv")
}

fn full_report(lines: Str) -> CommandResult { CommandResult { stdout: "{lines}\n" } }

// The whole report, for logs that have these stretches and no pairs.
fn report_without_pairs(stretches: Str) -> CommandResult {
  full_report("""
    {stretches}

    Pairs
    none

    Estimates, with 95% margins
    setup   pairs  rolling (Crr)  air (CdA, m²)
    plain       0  -              -              no estimate: it needs 3 pairs
    faired      0  -              -              no estimate: it needs 3 pairs
    """)
}

fn refusal(message: Str) -> CommandResult {
  CommandResult { exit_code: 2, stderr: "coasts: {message}\n" }
}

test "the report lists every stretch" with scenarios {
  var draft = Draft()
  draft.set("power", 5, "800")
  draft.set("brake", 30, "1")
  draft.erase("steering", 58, 60)
  with_site(straight, () => {
    write_file("day.csv", draft.text())
    expect run_coasts("day.csv") == report_without_pairs("""
      Stretches of day.csv
      from (s)  to (s)  verdict   detail
             0       4  rejected  too short
             4       6  rejected  motor power
             6    29.5  coast 1   plain, outbound on straight, 17.1-19.4 m/s; unpaired: no opposite coast has this setup
          29.5    30.5  rejected  braking
          30.5      57  coast 2   plain, outbound on straight, 14.3-16.9 m/s; unpaired: no opposite coast has this setup
            57      60  rejected  gap in the steering readings
      """)
  })
}

test "options change the criteria, and are checked" with scenarios {
  with_site(straight, () => {
    write_file("day.csv", Draft().text())
    expect run_coasts("day.csv --min-speed 25").stdout.contains("too slow")
    expect run_coasts("day.csv --max-gap 0.75").stdout.contains("gap in the position")

    refused = run_coasts("day.csv --max-gap 0")
    expect refused.exit_code == 2 and refused.stderr.contains("--max-gap: has to be above 0")
    expect run_coasts("").exit_code == 2
  })
}

test "a bad file is named, and nothing is reported" with scenarios {
  with_site(straight, () => {
    write_file("day.csv", Draft().text())
    write_file("bad.csv", "time,channel,value\n0,speed,fast\n")
    expect run_coasts("day.csv bad.csv")
      == refusal("bad.csv:2: the value should be a number, but is \"fast\"")
    expect run_coasts("lost.csv") == refusal("lost.csv: no such file or folder")
    expect run_coasts("road.csv") == refusal("road.csv: the first row has no column named time")
  })
}

fn summary_of(arguments: Str) -> Text {
  (_, some(summary)) =
    run_coasts(arguments).stdout.cut_text("Pairs\n") else panic("expected a report")
  summary
}

test "each setup is estimated from its own pairs, in all the logs" with scenarios {
  with_site(hill, () => {
    write_file("sat.csv", Car {}.log_text(there_and_back([25.0, 19.0], wind: 2.0)))
    write_file("sun.csv", Car {}.log_text(there_and_back([13.0], wind: -1.0)))
    faired = Car { crr: 0.006, cda: 0.05 }.log_text(there_and_back([25.0, 19.0, 13.0], wind: 3.0))
    write_file("mon.csv", faired.replace("plain", "faired"))
    expect summary_of("sat.csv sun.csv mon.csv") == """
      setup   log      coasts   section  shared speeds  wind (m/s)
      plain   sat.csv  1 and 2  hill     18.2-24.8 m/s         2.0
      plain   sat.csv  3 and 4  hill     13.4-18.9 m/s         2.0
      plain   sun.csv  1 and 2  hill      6.3-12.9 m/s        -1.0
      faired  mon.csv  1 and 2  hill     21.0-24.9 m/s         3.0
      faired  mon.csv  3 and 4  hill     15.2-18.9 m/s         3.0
      faired  mon.csv  5 and 6  hill      8.6-12.9 m/s         3.0

      Estimates, with 95% margins
      setup   pairs  rolling (Crr)      air (CdA, m²)
      plain       3  0.00500 ± 0.00001  0.1200 ± 0.0001
      faired      3  0.00600 ± 0.00001  0.1000 ± 0.0001

      """
  })
}

test "each coast names its partner, or says why it has none" with scenarios {
  with_site(hill, () => {
    write_file("day.csv", Car {}.log_text(there_and_back([20.0, 20.0])[..3]))
    lines = run_coasts("day.csv").stdout.lines().filter_map(line => line.cut_text("; ").1)
    expect lines == [
      "paired with coast 2",
      "paired with coast 1",
      "unpaired: every matching coast is in another pair",
    ]
  })
}

test "pairs are listed in order of their first coasts" with scenarios {
  (fast, slow) = (there_and_back([25.0]), there_and_back([13.0]))
  with_site(hill, () => {
    write_file("day.csv", Car {}.log_text([fast[0], slow[0], slow[1], fast[1]]))
    lines = summary_of("day.csv --max-wait 900").lines()
    expect lines[1].contains("1 and 4") and lines[2].contains("2 and 3")
  })
}

test "each option about coasts, pairs or estimates can withhold an estimate" with scenarios {
  (option, reason) = each(
    ("--min-duration 200", "rejected  too short"),
    ("--min-overlap 8", "unpaired: no opposite coast shares enough of its speeds"),
    ("--max-wait 100", "unpaired: no matching coast is near enough in time"),
    ("--min-pairs 4", "no estimate: it needs 4 pairs"),
    ("--min-span 30", "m/s, and it needs 30"),
    ("--max-margin 0.001", "no estimate: the margin of error is over 0.001%"),
  )
  with_site(hill, () => {
    write_file("day.csv", Car {}.log_text(there_and_back([25.0, 19.0, 13.0])))
    expect summary_of("day.csv").contains("±")
    output = run_coasts("day.csv {option}").stdout
    expect output.contains(reason) and not output.contains("±")
  })
}

test "coasts in different logs aren't paired" with scenarios {
  with_site(hill, () => {
    write_file("out.csv", Car {}.log_text([Run { direction: :outbound, speed: 20.0 }]))
    write_file("back.csv", Car {}.log_text([Run { direction: :inbound, speed: 20.0 }]))
    expect summary_of("out.csv back.csv").starts_with("none\n")
  })
}

test "a log can't be counted twice, even in part" with scenarios {
  with_site(hill, () => {
    write_file("day.csv", Car {}.log_text(there_and_back([25.0, 19.0])))
    write_file("noon.csv", Car {}.log_text(there_and_back([25.0])))
    expect run_coasts("day.csv day.csv") == refusal("day.csv: repeats a coast from day.csv")
    expect run_coasts("day.csv noon.csv") == refusal("noon.csv: repeats a coast from day.csv")
  })
}

test "one pair of runs can't count as three, by way of copies with their ends cut off"
    with scenarios {
  day = Car {}.log_text(there_and_back([25.0]))
  with_site(hill, () => {
    write_file("day.csv", day)
    write_file("a.csv", keep_times(day, time => 2.0 <= time <= 350.0))
    write_file("b.csv", keep_times(day, time => 4.0 <= time <= 347.0))
    expect run_coasts("day.csv a.csv b.csv") == refusal("a.csv: repeats a coast from day.csv")
    expect run_coasts("b.csv a.csv") == refusal("a.csv: repeats a coast from b.csv")
  })
}

// The log of a receiver that repeats its last fix while the car is between these two positions.
fn with_held_fix(text: Str, low: F64, high: F64) -> Text {
  var rows = List<Text>(), fix = ""
  for row in text.lines() {
    (time, some(position)) = row.cut_text(",position,") else {
      rows.push(row)
      continue
    }

    if not (position.to_float() is some(metres) and low < metres < high) { fix = position }
    rows.push("{time},position,{fix}")
  }

  rows.join("\n")
}

test "a position that sticks on a crest doesn't make the hill pass for resistance" with scenarios {
  // The inbound runs start slower, so that they still share speeds on the road beyond the crest.
  runs = [25.0, 22.0, 19.0, 16.0].flat_map(speed => {
    [Run { direction: :outbound, speed }, Run { direction: :inbound, speed: speed - 4.0 }]
  })

  with_site(hill, () => {
    write_file("day.csv", with_held_fix(Car {}.log_text(runs), 350.0, 450.0))
    output = run_coasts("day.csv").stdout
    expect output.contains("0.00500 ±") and output.contains("0.1200 ±")
    expect output.contains("rejected  position isn't changing")
  })
}

test "one pair of runs can't count as three, by way of copies with a new clock and a lost row"
    with scenarios {
  day = Car {}.log_text(there_and_back([25.0]))
  with_site(hill, () => {
    write_file("day.csv", day)
    for (name, delay, lost) in [("a.csv", 1000.0, 20.0), ("b.csv", 2000.0, 40.0)] {
      rows = keep_times(day, time => time != lost and time != lost + 300.0).lines().map(row => {
        (first, some(rest)) = row.cut(',') else panic("a row has three cells")
        if first.to_float() is some(time) { "{time + delay},{rest}" } else { "{row}" }
      })

      write_file(name, rows.join("\n"))
    }

    expect run_coasts("day.csv a.csv b.csv") == refusal("a.csv: repeats a coast from day.csv")
  })
}

test "a calm has no sign" with scenarios {
  runs = there_and_back([25.0, 19.0, 13.0], wind: each(-0.02, 0.02))
  with_site(hill, () => {
    write_file("day.csv", Car {}.log_text(runs))
    expect summary_of("day.csv").lines()[1..4].all(line => line.ends_with(" 0.0"))
  })
}

// The speed is held for 5 s, and later for 6 s.
fn frozen_run() -> Draft {
  var draft = strip.draft([outbound(0, 42, 22.0, 50.0)])
  draft.freeze("speed", 4, 9)
  draft.freeze("speed", 20, 26)
  draft
}

test "a speed that's frozen for over 5 s is cut out" with scenarios {
  with_site(flat_strip, () => {
    write_file("log.csv", frozen_run().text())
    expect run_coasts("log.csv") == report_without_pairs("""
      Stretches of log.csv
      from (s)  to (s)  verdict   detail
             0      20  coast 1   plain, outbound on strip, 18.7-22.0 m/s; unpaired: no opposite coast has this setup
            20      26  rejected  speed isn't changing
            26      42  coast 2   plain, outbound on strip, 15.8-17.9 m/s; unpaired: no opposite coast has this setup
      """)
  })
}

test "--max-hold sets the longest hold, and has to be above 0" with scenarios {
  with_site(flat_strip, () => {
    write_file("log.csv", frozen_run().text())
    expect run_coasts("log.csv --max-hold 6") == report_without_pairs("""
      Stretches of log.csv
      from (s)  to (s)  verdict  detail
             0      42  coast 1  plain, outbound on strip, 15.8-22.0 m/s; unpaired: no opposite coast has this setup
      """)

    refused = run_coasts("log.csv --max-hold 0")
    expect refused.exit_code == 2 and refused.stdout.is_empty()
    expect refused.stderr.contains("--max-hold: has to be above 0")
  })
}

test "a copy that begins within a freeze, by a new clock, is refused" with scenarios {
  // Only 4 s of the freeze are left, so the copy has a coast that mostly isn't one in the log.
  with_site(flat_strip, () => {
    write_file("log.csv", frozen_run().text())
    write_file("cut.csv", frozen_run().part(22, 33).delayed(-22).text())
    expect run_coasts("log.csv cut.csv") == refusal("cut.csv: repeats a coast from log.csv")
  })
}

test "two runs each way get no estimate, though a twitch cuts each in two" with scenarios {
  rolls = strip.four_runs()
  var draft = strip.draft(rolls)
  for roll in rolls { draft.set("steering", roll.start + 20, "8") }
  with_site(flat_strip, () => {
    write_file("log.csv", draft.text())
    expect run_coasts("log.csv") == full_report("""
      Stretches of log.csv
      from (s)  to (s)  verdict   detail
             0      19  coast 1   plain, outbound on strip, 18.9-22.0 m/s; paired with coast 3
            19      21  rejected  turning
            21      40  coast 2   plain, outbound on strip, 16.1-18.6 m/s; paired with coast 7
            40     100  rejected  gap in the speed readings
           100     119  coast 3   plain, inbound on strip, 18.9-22.0 m/s; paired with coast 1
           119     121  rejected  turning
           121     140  coast 4   plain, inbound on strip, 16.1-18.6 m/s; paired with coast 5
           140     200  rejected  gap in the speed readings
           200     219  coast 5   plain, outbound on strip, 16.0-18.5 m/s; paired with coast 4
           219     221  rejected  turning
           221     240  coast 6   plain, outbound on strip, 13.7-15.8 m/s; paired with coast 8
           240     300  rejected  gap in the speed readings
           300     319  coast 7   plain, inbound on strip, 16.0-18.5 m/s; paired with coast 2
           319     321  rejected  turning
           321     340  coast 8   plain, inbound on strip, 13.7-15.8 m/s; paired with coast 6

      Pairs
      setup  log      coasts   section  shared speeds  wind (m/s)
      plain  log.csv  1 and 3  strip    18.9-22.0 m/s
      plain  log.csv  2 and 7  strip    16.1-18.5 m/s
      plain  log.csv  4 and 5  strip    16.1-18.5 m/s
      plain  log.csv  6 and 8  strip    13.7-15.8 m/s

      Estimates, with 95% margins
      setup   pairs  rolling (Crr)  air (CdA, m²)
      plain       4  -              -              no estimate: it needs 3 runs each way, and has 2
      faired      0  -              -              no estimate: it needs 3 pairs
      """)
  })
}

// The first two inbound rolls are 31 s apart.
fn six_rolls(second_start: Seconds) -> Draft {
  strip.draft([
    outbound(0, 20, 24.0, 50.0),
    outbound(second_start, 20, 18.0, 500.0),
    inbound(120, 20, 24.0, 800.0),
    inbound(171, 20, 18.0, 700.0),
    outbound(240, 20, 13.0, 400.0),
    inbound(320, 20, 13.0, 650.0),
  ])
}

test "coasts that are 30 s apart are one run, and the direction with fewer runs decides"
    with scenarios {
  with_site(flat_strip, () => {
    write_file("log.csv", six_rolls(50).text())
    expect run_coasts("log.csv") == full_report("""
      Stretches of log.csv
      from (s)  to (s)  verdict   detail
             0      20  coast 1   plain, outbound on strip, 20.3-24.0 m/s; paired with coast 3
            20      50  rejected  gap in the speed readings
            50      70  coast 2   plain, outbound on strip, 15.5-18.0 m/s; paired with coast 4
            70     120  rejected  gap in the speed readings
           120     140  coast 3   plain, inbound on strip, 20.3-24.0 m/s; paired with coast 1
           140     171  rejected  gap in the speed readings
           171     191  coast 4   plain, inbound on strip, 15.5-18.0 m/s; paired with coast 2
           191     240  rejected  gap in the speed readings
           240     260  coast 5   plain, outbound on strip, 11.2-13.0 m/s; paired with coast 6
           260     320  rejected  gap in the speed readings
           320     340  coast 6   plain, inbound on strip, 11.2-13.0 m/s; paired with coast 5

      Pairs
      setup  log      coasts   section  shared speeds  wind (m/s)
      plain  log.csv  1 and 3  strip    20.3-24.0 m/s
      plain  log.csv  2 and 4  strip    15.5-18.0 m/s
      plain  log.csv  5 and 6  strip    11.2-13.0 m/s

      Estimates, with 95% margins
      setup   pairs  rolling (Crr)  air (CdA, m²)
      plain       3  -              -              no estimate: it needs 3 runs each way, and has 2
      faired      0  -              -              no estimate: it needs 3 pairs
      """)
  })
}

test "coasts that are 31 s apart are two runs" with scenarios {
  with_site(flat_strip, () => {
    write_file("log.csv", six_rolls(51).text())
    expect run_coasts("log.csv") == full_report("""
      Stretches of log.csv
      from (s)  to (s)  verdict   detail
             0      20  coast 1   plain, outbound on strip, 20.3-24.0 m/s; paired with coast 3
            20      51  rejected  gap in the speed readings
            51      71  coast 2   plain, outbound on strip, 15.5-18.0 m/s; paired with coast 4
            71     120  rejected  gap in the speed readings
           120     140  coast 3   plain, inbound on strip, 20.3-24.0 m/s; paired with coast 1
           140     171  rejected  gap in the speed readings
           171     191  coast 4   plain, inbound on strip, 15.5-18.0 m/s; paired with coast 2
           191     240  rejected  gap in the speed readings
           240     260  coast 5   plain, outbound on strip, 11.2-13.0 m/s; paired with coast 6
           260     320  rejected  gap in the speed readings
           320     340  coast 6   plain, inbound on strip, 11.2-13.0 m/s; paired with coast 5

      Pairs
      setup  log      coasts   section  shared speeds  wind (m/s)
      plain  log.csv  1 and 3  strip    20.3-24.0 m/s         0.0
      plain  log.csv  2 and 4  strip    15.5-18.0 m/s         0.0
      plain  log.csv  5 and 6  strip    11.2-13.0 m/s         0.0

      Estimates, with 95% margins
      setup   pairs  rolling (Crr)      air (CdA, m²)
      plain       3  0.00500 ± 0.00001  0.1200 ± 0.0002
      faired      0  -                  -                no estimate: it needs 3 pairs
      """)
  })
}

// The speed is read in steps of 0.25 m/s.
fn coarse_run(setup: Str, positions: [Int]) -> Draft {
  var rows: List<Row> = [Row { time: 0, channel: "setup", value: setup }]
  for second, position in positions {
    rows.append(strip.rows_at(Seconds(second), "{20.0 - F64(second / 3) / 4.0}", "{position}"))
  }

  Draft { rows }
}

const steady_positions = [50, 69, 88, 107, 126, 145, 164, 183, 202, 221, 240, 259, 278]

test "coarse logs with the same speeds aren't copies for sharing one position" with scenarios {
  others = [53, 71, 91, 108, 128, 146, 164, 182, 201, 219, 239, 256, 276]
  with_site(flat_strip, () => {
    write_file("one.csv", coarse_run("plain", steady_positions).text())
    write_file("two.csv", coarse_run("faired", others).text())
    expect run_coasts("one.csv two.csv") == report_without_pairs("""
      Stretches of one.csv
      from (s)  to (s)  verdict  detail
             0      12  coast 1  plain, outbound on strip, 19.0-20.0 m/s; unpaired: no opposite coast has this setup

      Stretches of two.csv
      from (s)  to (s)  verdict  detail
             0      12  coast 1  faired, outbound on strip, 19.0-20.0 m/s; unpaired: no opposite coast has this setup
      """)
  })
}

test "a coarse copy that lost every other position is refused" with scenarios {
  var thinned = coarse_run("faired", steady_positions)
  for second in 1..12 by 2 { thinned.erase("position", Seconds(second), Seconds(second)) }
  with_site(flat_strip, () => {
    write_file("one.csv", coarse_run("plain", steady_positions).text())
    write_file("two.csv", thinned.text())
    expect run_coasts("one.csv two.csv --max-gap 2")
      == refusal("two.csv: repeats a coast from one.csv")
  })
}

test "a road with positions has its coordinates checked only for a log of fixes" with scenarios {
  with_site(straight, () => {
    write_file("day.csv", Draft().text())
    write_file("gps.csv", Draft().with_fixes().text())
    before = run_coasts("day.csv")
    write_file(
      "road.csv",
      """
        section,position,elevation,latitude,longitude
        straight,0,0,0,30
        straight,2000,0,north,30
        """,
    )
    expect before.exit_code == 0 and run_coasts("day.csv") == before
    expect run_coasts("day.csv gps.csv")
      == refusal("road.csv:3: the latitude should be a number, but is \"north\"")
  })
}

test "--max-offset has to be above 0" with scenarios {
  with_site(straight, () => {
    refused = run_coasts("day.csv --max-offset {each("0", "-1")}")
    expect refused.exit_code == 2 and refused.stderr.contains("--max-offset: has to be above 0")
  })
}

test "fixes on a road with no positions give an estimate if its bend is allowed, despite a wind"
    with scenarios {
  with_site(bend.site(rise: 0.1), () => {
    write_file("log.csv", bend.follow(strip.six_run_day()).text())
    expect run_coasts("log.csv") == report_without_pairs("""
      Stretches of log.csv
      from (s)  to (s)  verdict   detail
             0      36  coast 1   plain, outbound on strip, 15.6-22.0 m/s; unpaired: the road bends too much
            36     100  rejected  gap in the speed readings
           100     136  coast 2   plain, inbound on strip, 17.5-22.0 m/s; unpaired: the road bends too much
           136     200  rejected  gap in the speed readings
           200     236  coast 3   plain, outbound on strip, 13.6-19.0 m/s; unpaired: the road bends too much
           236     300  rejected  gap in the speed readings
           300     336  coast 4   plain, inbound on strip, 15.3-19.0 m/s; unpaired: the road bends too much
           336     400  rejected  gap in the speed readings
           400     436  coast 5   plain, outbound on strip, 11.4-16.0 m/s; unpaired: the road bends too much
           436     500  rejected  gap in the speed readings
           500     536  coast 6   plain, inbound on strip, 13.0-16.0 m/s; unpaired: the road bends too much
      """)

    expect run_coasts("log.csv --max-bend 180") == full_report("""
      Stretches of log.csv
      from (s)  to (s)  verdict   detail
             0      36  coast 1   plain, outbound on strip, 15.6-22.0 m/s; paired with coast 2
            36     100  rejected  gap in the speed readings
           100     136  coast 2   plain, inbound on strip, 17.5-22.0 m/s; paired with coast 1
           136     200  rejected  gap in the speed readings
           200     236  coast 3   plain, outbound on strip, 13.6-19.0 m/s; paired with coast 4
           236     300  rejected  gap in the speed readings
           300     336  coast 4   plain, inbound on strip, 15.3-19.0 m/s; paired with coast 3
           336     400  rejected  gap in the speed readings
           400     436  coast 5   plain, outbound on strip, 11.4-16.0 m/s; paired with coast 6
           436     500  rejected  gap in the speed readings
           500     536  coast 6   plain, inbound on strip, 13.0-16.0 m/s; paired with coast 5

      Pairs
      setup  log      coasts   section  shared speeds  wind (m/s)
      plain  log.csv  1 and 2  strip    17.5-22.0 m/s         2.0
      plain  log.csv  3 and 4  strip    15.3-19.0 m/s         2.0
      plain  log.csv  5 and 6  strip    13.0-16.0 m/s         2.0

      Estimates, with 95% margins
      setup   pairs  rolling (Crr)      air (CdA, m²)
      plain       3  0.00500 ± 0.00001  0.1200 ± 0.0001
      faired      0  -                  -                no estimate: it needs 3 pairs
      """)
  })
}

// It begins before the road, has one fix that's 20 m to the side, and runs off the far end.
fn stray_run() -> Draft {
  var draft = bend.follow(strip.draft([outbound(0, 58, 22.0, -6.0)]))
  for row in bend.fix(20, 401.0, 20.0) { draft.set(row.channel, row.time, row.value) }
  draft
}

test "fixes that are too far from the road, or beyond its ends, are cut out" with scenarios {
  with_site(bend.site(), () => {
    write_file("log.csv", stray_run().text())
    expect run_coasts("log.csv") == report_without_pairs("""
      Stretches of log.csv
      from (s)  to (s)  verdict   detail
             0       1  rejected  not within one road section
             1      19  coast 1   plain, outbound on strip, 18.9-21.8 m/s; unpaired: no opposite coast has this setup
            19      21  rejected  too far from the road
            21      56  coast 2   plain, outbound on strip, 14.3-18.6 m/s; unpaired: no opposite coast has this setup
            56      57  rejected  not within one road section
            57      58  rejected  too far from the road
      """)
  })
}

test "--max-offset lets a fix be further from the road, but not beyond its ends" with scenarios {
  with_site(bend.site(), () => {
    write_file("log.csv", stray_run().text())
    expect run_coasts("log.csv --max-offset 25") == report_without_pairs("""
      Stretches of log.csv
      from (s)  to (s)  verdict   detail
             0       1  rejected  not within one road section
             1      56  coast 1   plain, outbound on strip, 14.3-21.8 m/s; unpaired: no opposite coast has this setup
            56      58  rejected  not within one road section
      """)
  })
}

test "half a fix or a fix of 0, 0 is a gap, and a repeated fix is stuck" with scenarios {
  var run = strip.draft([outbound(0, 56, 20.0, 50.0)])
  run.freeze("position", 42, 44)
  var draft = bend.follow(run)
  draft.erase("longitude", 14, 14)
  draft.set("latitude", 28, "0")
  draft.set("longitude", 28, "0")
  with_site(bend.site(), () => {
    write_file("log.csv", draft.text())
    expect run_coasts("log.csv") == report_without_pairs("""
      Stretches of log.csv
      from (s)  to (s)  verdict   detail
             0      13  coast 1   plain, outbound on strip, 18.1-20.0 m/s; unpaired: no opposite coast has this setup
            13      15  rejected  gap in the position readings
            15      27  coast 2   plain, outbound on strip, 16.2-17.8 m/s; unpaired: no opposite coast has this setup
            27      29  rejected  gap in the position readings
            29      42  coast 3   plain, outbound on strip, 14.5-16.0 m/s; unpaired: no opposite coast has this setup
            42      44  rejected  position isn't changing
            44      56  coast 4   plain, outbound on strip, 13.1-14.3 m/s; unpaired: no opposite coast has this setup
      """)
  })
}

test "a coast is cut where the road closes its lap" with scenarios {
  var draft = strip.draft([outbound(0, 42, 22.0, 400.0), outbound(100, 42, 22.0, 1200.0)])
  draft.convert("position", position => position.floor_mod(1600.0))
  with_site(lap.site("lap"), () => {
    write_file("log.csv", lap.follow(draft).text())
    expect run_coasts("log.csv") == report_without_pairs("""
      Stretches of log.csv
      from (s)  to (s)  verdict   detail
             0      42  coast 1   plain, outbound on lap, 15.8-22.0 m/s; unpaired: no opposite coast has this setup
            42     100  rejected  gap in the speed readings
           100     119  coast 2   plain, outbound on lap, 18.9-22.0 m/s; unpaired: no opposite coast has this setup
           119     120  rejected  sudden jump in position
           120     142  coast 3   plain, outbound on lap, 15.8-18.7 m/s; unpaired: no opposite coast has this setup
      """)
  })
}

test "a log of fixes and a log of positions share a road that has both" with scenarios {
  road = """
    section,latitude,longitude,elevation,position
    west,-34.900000,138.600000,20,5000
    west,-34.899398,138.600815,20,5100
    west,-34.898753,138.601578,20,5200
    west,-34.898068,138.602288,20,5300
    west,-34.897345,138.602941,20,5400
    west,-34.896589,138.603533,20,5500
    east,-34.896589,138.603533,20,5500
    east,-34.895801,138.604062,20,5600
    east,-34.894987,138.604527,20,5700
    east,-34.894149,138.604924,20,5800
    east,-34.893291,138.605252,20,5900
    east,-34.892417,138.605510,20,6000

    """
  gps = bend.follow(strip.draft([outbound(0, 40, 22.0, 50.0), inbound(100, 40, 19.5, 880.0)]))
  var older = strip.draft([
    outbound(0, 20, 18.0, 5050.0),
    inbound(100, 20, 18.0, 5880.0),
    inbound(200, 20, 18.0, 5450.0),
  ])
  older.set("latitude", 0, "3454.0")
  older.set("longitude", 0, "13836.0")
  with_site(Site { road_text: road }, () => {
    write_file("gps.csv", gps.text())
    write_file("old.csv", older.text())
    expect run_coasts("gps.csv old.csv") == full_report("""
      Stretches of gps.csv
      from (s)  to (s)  verdict   detail
             0      22  coast 1   plain, outbound on west, 18.4-22.0 m/s; unpaired: no opposite coast shares enough of its speeds
            22      23  rejected  not within one road section
            23      40  coast 2   plain, outbound on east, 16.1-18.3 m/s; unpaired: the road bends too much
            40     100  rejected  gap in the speed readings
           100     121  coast 3   plain, inbound on east, 16.6-19.5 m/s; unpaired: the road bends too much
           121     122  rejected  not within one road section
           122     140  coast 4   plain, inbound on west, 14.4-16.5 m/s; unpaired: no opposite coast shares enough of its speeds

      Stretches of old.csv
      from (s)  to (s)  verdict   detail
             0      20  coast 1   plain, outbound on west, 15.5-18.0 m/s; paired with coast 3
            20     100  rejected  gap in the speed readings
           100     120  coast 2   plain, inbound on east, 15.5-18.0 m/s; unpaired: no opposite coast covers this piece of road
           120     200  rejected  gap in the speed readings
           200     220  coast 3   plain, inbound on west, 15.5-18.0 m/s; paired with coast 1

      Pairs
      setup  log      coasts   section  shared speeds  wind (m/s)
      plain  old.csv  1 and 3  west     15.5-18.0 m/s

      Estimates, with 95% margins
      setup   pairs  rolling (Crr)  air (CdA, m²)
      plain       1  -              -              no estimate: it needs 3 pairs
      faired      0  -              -              no estimate: it needs 3 pairs
      """)

    expect run_coasts("gps.csv old.csv --max-bend 180") == full_report("""
      Stretches of gps.csv
      from (s)  to (s)  verdict   detail
             0      22  coast 1   plain, outbound on west, 18.4-22.0 m/s; unpaired: no opposite coast shares enough of its speeds
            22      23  rejected  not within one road section
            23      40  coast 2   plain, outbound on east, 16.1-18.3 m/s; paired with coast 3
            40     100  rejected  gap in the speed readings
           100     121  coast 3   plain, inbound on east, 16.6-19.5 m/s; paired with coast 2
           121     122  rejected  not within one road section
           122     140  coast 4   plain, inbound on west, 14.4-16.5 m/s; unpaired: no opposite coast shares enough of its speeds

      Stretches of old.csv
      from (s)  to (s)  verdict   detail
             0      20  coast 1   plain, outbound on west, 15.5-18.0 m/s; paired with coast 3
            20     100  rejected  gap in the speed readings
           100     120  coast 2   plain, inbound on east, 15.5-18.0 m/s; unpaired: no opposite coast covers this piece of road
           120     200  rejected  gap in the speed readings
           200     220  coast 3   plain, inbound on west, 15.5-18.0 m/s; paired with coast 1

      Pairs
      setup  log      coasts   section  shared speeds  wind (m/s)
      plain  gps.csv  2 and 3  east     16.6-18.3 m/s
      plain  old.csv  1 and 3  west     15.5-18.0 m/s

      Estimates, with 95% margins
      setup   pairs  rolling (Crr)  air (CdA, m²)
      plain       2  -              -              no estimate: it needs 3 pairs
      faired      0  -              -              no estimate: it needs 3 pairs
      """)
  })
}

test "a trimmed copy of a log of fixes is refused, though it has a new clock" with scenarios {
  draft = bend.follow(strip.draft([outbound(0, 40, 22.0, 50.0)]))
  with_site(bend.site(), () => {
    write_file("one.csv", draft.text())
    write_file("two.csv", draft.part(10, 40).delayed(-10).text())
    expect run_coasts("one.csv two.csv") == refusal("two.csv: repeats a coast from one.csv")
  })
}

test "a log of fixes is refused if the road has no coordinates" with scenarios {
  with_site(flat_strip, () => {
    write_file("log.csv", bend.follow(strip.draft([outbound(0, 40, 22.0, 50.0)])).text())
    expect run_coasts("log.csv")
      == refusal("log.csv: its fixes need rows with latitude and longitude in road.csv")
  })
}

test "--drop-spikes takes no value, is in the help, and counts even 0" with scenarios {
  with_site(straight, () => {
    write_file("day.csv", Draft().text())
    plain = run_coasts("day.csv").stdout
    expect run_coasts("--drop-spikes day.csv")
      == CommandResult { stdout: plain.replace("\n\nPairs", "\nSpikes dropped: 0\n\nPairs") }
    expect run_coasts("day.csv --drop-spikes=2").exit_code == 2
    expect run_command("--help").stdout.contains("--drop-spikes")
  })
}

test "a spike is dropped and counted, in a coast or not, as if by hand" with scenarios {
  var by_hand = Draft()
  for second in 0..10 { by_hand.set("power", Seconds(second), "800") }
  var draft = copy by_hand
  for (channel, time) in [("speed", Seconds(5)), ("speed", Seconds(30))] {
    draft.set(channel, time, "0")
    by_hand.erase(channel, time, time)
  }

  draft.set("steering", 40.5, "-9")
  with_site(straight, () => {
    write_file("day.csv", by_hand.text())
    expected = run_coasts("day.csv").stdout
    write_file("day.csv", draft.text())
    expect run_coasts("day.csv --drop-spikes")
      == CommandResult { stdout: expected.replace("\n\nPairs", "\nSpikes dropped: 3\n\nPairs") }
  })
}

test "a spike that's out of order still gets its log refused" with scenarios {
  with_site(straight, () => {
    write_file("day.csv", Draft().text().replace("\n0.500000,speed", "\n0,speed,0\n0.5,speed"))
    expect run_coasts("day.csv --drop-spikes")
      == refusal("day.csv:8: the time isn't after that of the last speed row")
  })
}

// Each change is a channel, a time and the value that it reads then.
fn changed(take draft: Draft, changes: [(Str, Seconds, Str)]) -> Draft {
  for (channel, time, value) in changes { draft.set(channel, time, value) }
  draft
}

fn brisk_run(duration: Int) -> Draft {
  strip.draft([outbound(0, duration, 22.0, 50.0)], has_halves: true)
}

fn bumpy_run() -> Draft {
  changed(brisk_run(26), [("speed", 8, "0"), ("steering", 17, "-9")])
}

test "two wild readings leave no coast, unless they're dropped" with scenarios {
  with_site(flat_strip, () => {
    write_file("log.csv", bumpy_run().text())
    expect run_coasts("log.csv") == report_without_pairs("""
      Stretches of log.csv
      from (s)  to (s)  verdict   detail
             0     7.5  rejected  too short
           7.5     8.5  rejected  too slow
           8.5    16.5  rejected  too short
          16.5    17.5  rejected  turning
          17.5      26  rejected  too short
      """)

    expect run_coasts("log.csv --drop-spikes") == report_without_pairs("""
      Stretches of log.csv
      from (s)  to (s)  verdict  detail
             0      26  coast 1  plain, outbound on strip, 17.9-22.0 m/s; unpaired: no opposite coast has this setup
      Spikes dropped: 2
      """)
  })
}

test "a good speed between two spikes stays, and a missing reading isn't a neighbour"
    with scenarios {
  draft = changed(brisk_run(20), [
    ("speed", 6, "30.940"),
    ("speed", 7, "30.771"),
    ("steering", 12, "5"),
    ("steering", 12.5, "5.1"),
    ("steering", 13, ""),
    ("steering", 13.5, "-5"),
  ])
  with_site(flat_strip, () => {
    write_file("log.csv", draft.text())
    expect run_coasts("log.csv --drop-spikes") == report_without_pairs("""
      Stretches of log.csv
      from (s)  to (s)  verdict  detail
             0      20  coast 1  plain, outbound on strip, 18.7-22.0 m/s; unpaired: no opposite coast has this setup
      Spikes dropped: 3
      """)
  })
}

test "wild readings stay if they're at an end, in twos, near a neighbour or in a gap"
    with scenarios {
  draft = changed(brisk_run(30), [
    ("steering", 0, "9"),
    ("steering", 4, "9"),
    ("steering", 4.5, "9"),
    ("speed", 8, "24.603"),
    ("speed", 8.5, "24.520"),
    ("speed", 14, "20.936"),
    ("steering", 19.5, ""),
    ("steering", 20, "9"),
    ("steering", 20.5, ""),
    ("speed", 30, "22.340"),
  ])
  with_site(flat_strip, () => {
    write_file("log.csv", draft.text())
    expect run_coasts("log.csv --drop-spikes") == report_without_pairs("""
      Stretches of log.csv
      from (s)  to (s)  verdict   detail
             0     0.5  rejected  turning
           0.5     3.5  rejected  too short
           3.5       5  rejected  turning
             5     7.5  rejected  too short
           7.5       8  rejected  sudden jump in speed
             8     8.5  rejected  too short
           8.5       9  rejected  sudden jump in speed
             9      14  rejected  too short
            14    14.5  rejected  sudden jump in speed
          14.5      19  rejected  too short
            19      21  rejected  turning
            21    29.5  rejected  too short
          29.5      30  rejected  sudden jump in speed
      Spikes dropped: 0
      """)
  })
}

test "a frozen speed is one hold once the spike within it is dropped" with scenarios {
  var draft = brisk_run(32)
  draft.freeze("speed", 12, 18.5)
  draft.set("speed", 15, "0")
  with_site(flat_strip, () => {
    write_file("log.csv", draft.text())
    expect run_coasts("log.csv --drop-spikes") == report_without_pairs("""
      Stretches of log.csv
      from (s)  to (s)  verdict   detail
             0      12  coast 1   plain, outbound on strip, 20.0-22.0 m/s; unpaired: no opposite coast has this setup
            12    18.5  rejected  speed isn't changing
          18.5      32  coast 2   plain, outbound on strip, 17.1-19.0 m/s; unpaired: no opposite coast has this setup
      Spikes dropped: 1
      """)
  })
}

test "a day with a spike in every run gets its estimate" with scenarios {
  draft = changed(strip.six_run_day(has_halves: true), [
    ("speed", 9, "0"),
    ("steering", 18, "12"),
    ("speed", 27, "31.984"),
    ("steering", 118, "-9"),
    ("speed", 218, "0"),
    ("steering", 318, "6"),
    ("speed", 409.5, "0"),
    ("steering", 427, "7"),
    ("speed", 518, "8.425"),
  ])
  with_site(Site { road_text: "section,position,elevation\nstrip,0,20\nstrip,1000,21\n" }, () => {
    write_file("log.csv", draft.text())
    expect run_coasts("log.csv --drop-spikes") == full_report("""
      Stretches of log.csv
      from (s)  to (s)  verdict   detail
             0      36  coast 1   plain, outbound on strip, 15.6-22.0 m/s; paired with coast 2
            36     100  rejected  gap in the speed readings
           100     136  coast 2   plain, inbound on strip, 17.5-22.0 m/s; paired with coast 1
           136     200  rejected  gap in the speed readings
           200     236  coast 3   plain, outbound on strip, 13.6-19.0 m/s; paired with coast 4
           236     300  rejected  gap in the speed readings
           300     336  coast 4   plain, inbound on strip, 15.3-19.0 m/s; paired with coast 3
           336     400  rejected  gap in the speed readings
           400     436  coast 5   plain, outbound on strip, 11.4-16.0 m/s; paired with coast 6
           436     500  rejected  gap in the speed readings
           500     536  coast 6   plain, inbound on strip, 13.0-16.0 m/s; paired with coast 5
      Spikes dropped: 9

      Pairs
      setup  log      coasts   section  shared speeds  wind (m/s)
      plain  log.csv  1 and 2  strip    17.5-22.0 m/s         2.0
      plain  log.csv  3 and 4  strip    15.3-19.0 m/s         2.0
      plain  log.csv  5 and 6  strip    13.0-16.0 m/s         2.0

      Estimates, with 95% margins
      setup   pairs  rolling (Crr)      air (CdA, m²)
      plain       3  0.00500 ± 0.00001  0.1200 ± 0.0001
      faired      0  -                  -                no estimate: it needs 3 pairs
      """)
  })
}

test "each log counts its own spikes, by the limits given, and a stray fix stays" with scenarios {
  gps = changed(bend.follow(brisk_run(30)), [
    ("speed", 6, "0"),
    ("latitude", 15, "-34.897502"),
    ("longitude", 15, "138.602469"),
  ])
  older = changed(strip.draft([inbound(0, 20, 18.0, 950.0)], has_halves: true), [
    ("steering", 5, "7"),
    ("steering", 15, "9"),
  ])
  with_site(bend.site(), () => {
    write_file("gps.csv", gps.text())
    write_file("old.csv", older.text())
    expect run_coasts("gps.csv old.csv --drop-spikes --max-steering 8") == report_without_pairs("""
      Stretches of gps.csv
      from (s)  to (s)  verdict   detail
             0      14  coast 1   plain, outbound on strip, 19.6-22.0 m/s; unpaired: no opposite coast has this setup
            14      16  rejected  too far from the road
            16      30  coast 2   plain, outbound on strip, 17.3-19.3 m/s; unpaired: no opposite coast has this setup
      Spikes dropped: 1

      Stretches of old.csv
      from (s)  to (s)  verdict  detail
             0      20  coast 1  plain, inbound on strip, 15.5-18.0 m/s; unpaired: no opposite coast has this setup
      Spikes dropped: 1
      """)
  })
}

test "a log is a copy of its twin whose spikes were deleted by hand" with scenarios {
  var edited = bumpy_run()
  edited.erase("speed", 8, 8)
  edited.erase("steering", 17, 17)
  with_site(flat_strip, () => {
    write_file("raw.csv", bumpy_run().text())
    write_file("edited.csv", edited.text())
    expect run_coasts("raw.csv edited.csv --drop-spikes")
      == refusal("edited.csv: repeats a coast from raw.csv")
  })
}

test "a tap of the brake still cuts a coast, and only one outside a coast is counted"
    with scenarios {
  var draft = changed(Draft(), [("brake", 5, "1"), ("speed", 20, "0"), ("brake", 30, "1")])
  for second in 0..10 { draft.set("power", Seconds(second), "800") }
  with_site(straight, () => {
    write_file("day.csv", draft.text())
    expect run_coasts("day.csv --drop-spikes") == report_without_pairs("""
      Stretches of day.csv
      from (s)  to (s)  verdict   detail
             0      10  rejected  motor power
            10    29.5  coast 1   plain, outbound on straight, 17.1-19.0 m/s; unpaired: no opposite coast has this setup
          29.5    30.5  rejected  braking
          30.5      60  coast 2   plain, outbound on straight, 14.0-16.9 m/s; unpaired: no opposite coast has this setup
      Spikes dropped: 2
      """)
  })
}

test "a light wind on a gentle bend doesn't pass for the car's resistance" with scenarios {
  with_site(tracks.arc(44.0).site(), () => {
    write_file("log.csv", tracks.windy_day(44.0, 90.0).text())
    expect run_coasts("log.csv") == report_without_pairs("""
      Stretches of log.csv
      from (s)  to (s)  verdict   detail
             0      52  coast 1   plain, outbound on strip, 14.1-21.0 m/s; unpaired: the road bends too much
            52     100  rejected  gap in the speed readings
           100     152  coast 2   plain, inbound on strip, 14.1-21.0 m/s; unpaired: the road bends too much
           152     200  rejected  gap in the speed readings
           200     252  coast 3   plain, outbound on strip, 14.1-21.0 m/s; unpaired: the road bends too much
           252     300  rejected  gap in the speed readings
           300     352  coast 4   plain, inbound on strip, 14.1-21.0 m/s; unpaired: the road bends too much
           352     400  rejected  gap in the speed readings
           400     452  coast 5   plain, outbound on strip, 13.5-20.0 m/s; unpaired: the road bends too much
           452     500  rejected  gap in the speed readings
           500     552  coast 6   plain, inbound on strip, 13.5-20.0 m/s; unpaired: the road bends too much
           552     600  rejected  gap in the speed readings
           600     652  coast 7   plain, outbound on strip, 13.5-20.0 m/s; unpaired: the road bends too much
           652     700  rejected  gap in the speed readings
           700     752  coast 8   plain, inbound on strip, 13.5-20.0 m/s; unpaired: the road bends too much
      """)
  })
}

test "--max-bend sets the greatest bend in a pair, and can't be below 0" with scenarios {
  draft = strip.draft(
    [
      outbound(0, 16, 20.0, 150.0),
      inbound(100, 16, 20.0, 450.0),
      outbound(200, 20, 16.0, 550.0),
      inbound(300, 20, 16.0, 850.0),
    ],
    has_halves: true,
  )
  with_site(kinks.site(), () => {
    write_file("log.csv", kinks.follow(draft).text())
    expect run_coasts("log.csv") == full_report("""
      Stretches of log.csv
      from (s)  to (s)  verdict   detail
             0      16  coast 1   plain, outbound on strip, 17.6-20.0 m/s; paired with coast 2
            16     100  rejected  gap in the speed readings
           100     116  coast 2   plain, inbound on strip, 17.6-20.0 m/s; paired with coast 1
           116     200  rejected  gap in the speed readings
           200     220  coast 3   plain, outbound on strip, 13.8-16.0 m/s; unpaired: the road bends too much
           220     300  rejected  gap in the speed readings
           300     320  coast 4   plain, inbound on strip, 13.8-16.0 m/s; unpaired: the road bends too much

      Pairs
      setup  log      coasts   section  shared speeds  wind (m/s)
      plain  log.csv  1 and 2  strip    17.6-20.0 m/s

      Estimates, with 95% margins
      setup   pairs  rolling (Crr)  air (CdA, m²)
      plain       1  -              -              no estimate: it needs 3 pairs
      faired      0  -              -              no estimate: it needs 3 pairs
      """)

    expect run_coasts("log.csv --max-bend 4") == full_report("""
      Stretches of log.csv
      from (s)  to (s)  verdict   detail
             0      16  coast 1   plain, outbound on strip, 17.6-20.0 m/s; paired with coast 2
            16     100  rejected  gap in the speed readings
           100     116  coast 2   plain, inbound on strip, 17.6-20.0 m/s; paired with coast 1
           116     200  rejected  gap in the speed readings
           200     220  coast 3   plain, outbound on strip, 13.8-16.0 m/s; paired with coast 4
           220     300  rejected  gap in the speed readings
           300     320  coast 4   plain, inbound on strip, 13.8-16.0 m/s; paired with coast 3

      Pairs
      setup  log      coasts   section  shared speeds  wind (m/s)
      plain  log.csv  1 and 2  strip    17.6-20.0 m/s
      plain  log.csv  3 and 4  strip    13.8-16.0 m/s

      Estimates, with 95% margins
      setup   pairs  rolling (Crr)  air (CdA, m²)
      plain       2  -              -              no estimate: it needs 3 pairs
      faired      0  -              -              no estimate: it needs 3 pairs
      """)

    expect run_coasts("log.csv --max-bend 0").stdout.contains("Pairs\nnone")
    refused = run_coasts("log.csv --max-bend -0.1")
    expect refused.exit_code == 2 and refused.stderr.contains("--max-bend: can't be below 0")
  })
}

test "a strong steady wind doesn't pass for drag" with scenarios {
  var rolls = List<strip.Roll>()
  for i, speed in [10, 10, 8, 8, 6, 6] {
    (out, back) = if speed == 6 { (26, 46) } else { (44, 64) }
    (start, reach) = (Seconds(400 * i), 15.0 * F64(speed))
    rolls.push(outbound(start, out, F64(speed), 500.0 - reach))
    rolls.push(inbound(start + 100, back, F64(speed), 500.0 + reach))
  }

  with_site(flat_strip, () => {
    write_file("log.csv", strip.draft(rolls, wind: 9.0).text())
    expect run_coasts("log.csv") == full_report("""
      Stretches of log.csv
      from (s)  to (s)  verdict   detail
             0      44  coast 1   plain, outbound on strip, 4.6-10.0 m/s; paired with coast 2
            44     100  rejected  gap in the speed readings
           100     164  coast 2   plain, inbound on strip, 6.9-10.0 m/s; paired with coast 1
           164     400  rejected  gap in the speed readings
           400     444  coast 3   plain, outbound on strip, 4.6-10.0 m/s; paired with coast 4
           444     500  rejected  gap in the speed readings
           500     564  coast 4   plain, inbound on strip, 6.9-10.0 m/s; paired with coast 3
           564     800  rejected  gap in the speed readings
           800     844  coast 5   plain, outbound on strip, 3.3-8.0 m/s; paired with coast 6
           844     900  rejected  gap in the speed readings
           900     964  coast 6   plain, inbound on strip, 5.0-8.0 m/s; paired with coast 5
           964    1200  rejected  gap in the speed readings
          1200    1244  coast 7   plain, outbound on strip, 3.3-8.0 m/s; paired with coast 8
          1244    1300  rejected  gap in the speed readings
          1300    1364  coast 8   plain, inbound on strip, 5.0-8.0 m/s; paired with coast 7
          1364    1600  rejected  gap in the speed readings
          1600    1626  coast 9   plain, outbound on strip, 3.4-6.0 m/s; paired with coast 10
          1626    1700  rejected  gap in the speed readings
          1700    1746  coast 10  plain, inbound on strip, 4.0-6.0 m/s; paired with coast 9
          1746    2000  rejected  gap in the speed readings
          2000    2026  coast 11  plain, outbound on strip, 3.4-6.0 m/s; paired with coast 12
          2026    2100  rejected  gap in the speed readings
          2100    2146  coast 12  plain, inbound on strip, 4.0-6.0 m/s; paired with coast 11

      Pairs
      setup  log      coasts     section  shared speeds  wind (m/s)
      plain  log.csv  1 and 2    strip     6.9-10.0 m/s
      plain  log.csv  3 and 4    strip     6.9-10.0 m/s
      plain  log.csv  5 and 6    strip      5.0-8.0 m/s
      plain  log.csv  7 and 8    strip      5.0-8.0 m/s
      plain  log.csv  9 and 10   strip      4.0-6.0 m/s
      plain  log.csv  11 and 12  strip      4.0-6.0 m/s

      Estimates, with 95% margins
      setup   pairs  rolling (Crr)  air (CdA, m²)
      plain       6  -              -              no estimate: the wind is too strong for its speeds
      faired      0  -              -              no estimate: it needs 3 pairs
      """)
  })
}

// The brake is tapped at 12.2 s, and the motor at 25.2 s. No reading of either shows it. A lighter
// tap of the brake at 32.2 s can't be told from noise.
fn tapped_run() -> Draft {
  var draft = strip.draft_by([outbound(0, 40, 22.0, 50.0)], 20, car => car.slowing())
  for edit row in draft.rows {
    if row.channel != "speed" { continue }
    change = [(12.2, -0.8), (25.2, 0.9), (32.2, -0.5)].sum(((start, whole)) => {
      whole * ((F64(row.time) - start) / 0.4).clamp(0.0, 1.0)
    })

    row.value = (row.number() + change).to_fixed(3)
  }

  draft
}

test "braking or power that falls between its own readings is cut out" with scenarios {
  with_site(flat_strip, () => {
    write_file("log.csv", tapped_run().text())
    expect run_coasts("log.csv") == report_without_pairs("""
      Stretches of log.csv
      from (s)  to (s)  verdict   detail
             0      12  coast 1   plain, outbound on strip, 20.0-22.0 m/s; unpaired: no opposite coast has this setup
            12      13  rejected  speed changes too fast for a coast
            13      25  coast 2   plain, outbound on strip, 17.2-19.0 m/s; unpaired: no opposite coast has this setup
            25      26  rejected  speed changes too fast for a coast
            26      40  coast 3   plain, outbound on strip, 15.7-18.0 m/s; unpaired: no opposite coast has this setup
      """)
  })
}

test "a position that wraps at the end of a lap doesn't turn its coast round" with scenarios {
  rolls = [outbound(0, 42, 22.0, 1200.0), outbound(100, 42, 22.0, 400.0)]
  var draft = strip.draft(rolls, has_halves: true)
  draft.convert("position", position => position.floor_mod(1600.0))
  with_site(Site { road_text: "section,position,elevation\nlap,0,20\nlap,1600,20\n" }, () => {
    write_file("log.csv", draft.text())
    expect run_coasts("log.csv") == report_without_pairs("""
      Stretches of log.csv
      from (s)  to (s)  verdict   detail
             0      19  coast 1   plain, outbound on lap, 18.9-22.0 m/s; unpaired: no opposite coast has this setup
            19      20  rejected  sudden jump in position
            20      42  coast 2   plain, outbound on lap, 15.8-18.7 m/s; unpaired: no opposite coast has this setup
            42     100  rejected  gap in the speed readings
           100     142  coast 3   plain, outbound on lap, 15.8-22.0 m/s; unpaired: no opposite coast has this setup
      """)
  })
}

test "a position or a fix that leaps along the road is cut out" with scenarios {
  // The position at 18 s is 91 m on from the one before, and only 53 m from the one after.
  var log = changed(brisk_run(32), [("position", 18, "490")])
  log.convert("position", position => position.round())
  gps = changed(strip.draft([inbound(0, 28, 18.0, 950.0)], has_halves: true), [
    ("position", 14, "511"),
  ])
  runway = tracks.arc(0.0)
  with_site(runway.site(), () => {
    write_file("log.csv", log.text())
    write_file("gps.csv", runway.follow(gps).text())
    expect run_coasts("log.csv gps.csv") == report_without_pairs("""
      Stretches of log.csv
      from (s)  to (s)  verdict   detail
             0      17  coast 1   plain, outbound on strip, 19.2-22.0 m/s; unpaired: no opposite coast has this setup
            17      18  rejected  sudden jump in position
            18      32  rejected  speed and position disagree about the distance

      Stretches of gps.csv
      from (s)  to (s)  verdict   detail
             0      13  coast 1   plain, inbound on strip, 16.3-18.0 m/s; unpaired: no opposite coast has this setup
            13      15  rejected  sudden jump in position
            15      28  coast 2   plain, inbound on strip, 14.6-16.1 m/s; unpaired: no opposite coast has this setup
      """)
  })
}

test "a copy with a restarted clock is refused, though its times have nine decimals"
    with scenarios {
  var draft = strip.draft_by([outbound(0, 30, 22.0, 50.0)], 20, car => car.slowing())
  for edit row in draft.rows {
    if row.channel == "position" { row.time += 0.03 }
  }

  with_site(flat_strip, () => {
    write_file("one.csv", draft.fine_text())
    write_file("two.csv", draft.fine_text(each<fixtures.FineSeconds>(-5, -5.0000005)))
    expect run_coasts("one.csv two.csv") == refusal("two.csv: repeats a coast from one.csv")
  })
}
