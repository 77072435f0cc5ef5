// When the command gives an estimate, and that the figures are the car's own.
import server/scenarios { write_file }
import ../channel { Seconds }
import ../fixtures { Draft, Site }
import ../main { full_report, run_coasts, summary_of, with_site }
import ../simulator { Car, Run, hill, there_and_back }
import ../strip { flat_strip, inbound, outbound }

test "each setup is estimated from its own pairs, in all the logs" with scenarios {
  with_site(hill, () => {
    write_file("sat.csv", Car {}.log_text(there_and_back([25.0, 19.0], wind: 2.0)))
    write_file("sun.csv", Car {}.log_text(there_and_back([13.0], wind: -1.0)))
    faired = Car { crr: 0.006, cda: 0.05 }.log_text(there_and_back([25.0, 19.0, 13.0], wind: 3.0))
    write_file("mon.csv", faired.replace("plain", "faired"))
    expect summary_of("sat.csv sun.csv mon.csv") == """
      setup   log      coasts   section  shared speeds  wind (m/s)
      plain   sat.csv  1 and 2  hill     18.2-24.8 m/s         2.0
      plain   sat.csv  3 and 4  hill     13.4-18.9 m/s         2.0
      plain   sun.csv  1 and 2  hill      6.3-12.9 m/s        -1.0
      faired  mon.csv  1 and 2  hill     21.0-24.9 m/s         3.0
      faired  mon.csv  3 and 4  hill     15.2-18.9 m/s         3.0
      faired  mon.csv  5 and 6  hill      8.6-12.9 m/s         3.0

      Estimates, with 95% margins
      setup   pairs  rolling (Crr)      air (CdA, m²)
      plain       3  0.00500 ± 0.00001  0.1200 ± 0.0001
      faired      3  0.00600 ± 0.00001  0.1000 ± 0.0001

      """
  })
}

test "two days with different winds make one estimate, on a road that climbs" with scenarios {
  sat = strip.draft(strip.out_and_back([23.0, 19.0], 30, 200.0, 800.0), wind: 2.0, grade: 0.002)
  sun = strip.draft(strip.out_and_back([15.0], 30, 200.0, 800.0), wind: -1.0, grade: 0.002)
  with_site(Site { road_text: "section,position,elevation\nstrip,0,20\nstrip,1000,22\n" }, () => {
    write_file("sat.csv", sat.text())
    write_file("sun.csv", sun.text())
    expect run_coasts("sat.csv sun.csv") == full_report("""
      Stretches of sat.csv
      from (s)  to (s)  verdict   detail
             0      30  coast 1   plain, outbound on strip, 17.0-23.0 m/s; paired with coast 2
            30     100  rejected  gap in the speed readings
           100     130  coast 2   plain, inbound on strip, 19.1-23.0 m/s; paired with coast 1
           130     200  rejected  gap in the speed readings
           200     230  coast 3   plain, outbound on strip, 14.1-19.0 m/s; paired with coast 4
           230     300  rejected  gap in the speed readings
           300     330  coast 4   plain, inbound on strip, 16.1-19.0 m/s; paired with coast 3

      Stretches of sun.csv
      from (s)  to (s)  verdict   detail
             0      30  coast 1   plain, outbound on strip, 11.7-15.0 m/s; paired with coast 2
            30     100  rejected  gap in the speed readings
           100     130  coast 2   plain, inbound on strip, 12.3-15.0 m/s; paired with coast 1

      Pairs
      setup  log      coasts   section  shared speeds  wind (m/s)
      plain  sat.csv  1 and 2  strip    19.1-23.0 m/s         2.0
      plain  sat.csv  3 and 4  strip    16.1-19.0 m/s         2.0
      plain  sun.csv  1 and 2  strip    12.3-15.0 m/s        -1.0

      Estimates, with 95% margins
      setup   pairs  rolling (Crr)      air (CdA, m²)
      plain       3  0.00500 ± 0.00001  0.1200 ± 0.0001
      faired      0  -                  -                no estimate: it needs 3 pairs
      """)
  })
}

test "a calm has no sign" with scenarios {
  runs = there_and_back([25.0, 19.0, 13.0], wind: each(-0.02, 0.02))
  with_site(hill, () => {
    write_file("day.csv", Car {}.log_text(runs))
    expect summary_of("day.csv").lines()[1..4].all(line => line.ends_with(" 0.0"))
  })
}

test "each option about coasts, pairs or estimates can withhold an estimate" with scenarios {
  (option, reason) = each(
    ("--min-duration 200", "rejected  too short"),
    ("--min-overlap 8", "unpaired: no opposite coast shares enough of its speeds"),
    ("--max-wait 100", "unpaired: no matching coast is near enough in time"),
    ("--min-pairs 4", "no estimate: it needs 4 pairs"),
    ("--min-span 30", "m/s, and it needs 30"),
    ("--max-margin 0.001", "no estimate: the margin of error is over 0.001%"),
  )
  with_site(hill, () => {
    write_file("day.csv", Car {}.log_text(there_and_back([25.0, 19.0, 13.0])))
    expect summary_of("day.csv").contains("±")
    output = run_coasts("day.csv {option}").stdout
    expect output.contains(reason) and not output.contains("±")
  })
}

test "three pairs of like speeds get no estimate, and a late coast gets no partner" with scenarios {
  rolls = strip.out_and_back([20.0, 19.5, 18.8], 14, 370.0, 630.0)
    + [outbound(600, 14, 19.0, 370.0), inbound(1215, 14, 19.0, 630.0)]
  with_site(flat_strip, () => {
    write_file("log.csv", strip.draft(rolls).text())
    expect run_coasts("log.csv") == full_report("""
      Stretches of log.csv
      from (s)  to (s)  verdict   detail
             0      14  coast 1   plain, outbound on strip, 17.9-20.0 m/s; paired with coast 2
            14     100  rejected  gap in the speed readings
           100     114  coast 2   plain, inbound on strip, 17.9-20.0 m/s; paired with coast 1
           114     200  rejected  gap in the speed readings
           200     214  coast 3   plain, outbound on strip, 17.5-19.5 m/s; paired with coast 4
           214     300  rejected  gap in the speed readings
           300     314  coast 4   plain, inbound on strip, 17.5-19.5 m/s; paired with coast 3
           314     400  rejected  gap in the speed readings
           400     414  coast 5   plain, outbound on strip, 16.9-18.8 m/s; paired with coast 6
           414     500  rejected  gap in the speed readings
           500     514  coast 6   plain, inbound on strip, 16.9-18.8 m/s; paired with coast 5
           514     600  rejected  gap in the speed readings
           600     614  coast 7   plain, outbound on strip, 17.1-19.0 m/s; unpaired: every matching coast is in another pair
           614    1215  rejected  gap in the speed readings
          1215    1229  coast 8   plain, inbound on strip, 17.1-19.0 m/s; unpaired: no matching coast is near enough in time

      Pairs
      setup  log      coasts   section  shared speeds  wind (m/s)
      plain  log.csv  1 and 2  strip    17.9-20.0 m/s
      plain  log.csv  3 and 4  strip    17.5-19.5 m/s
      plain  log.csv  5 and 6  strip    16.9-18.8 m/s

      Estimates, with 95% margins
      setup   pairs  rolling (Crr)  air (CdA, m²)
      plain       3  -              -              no estimate: its speeds span 3.12 m/s, and it needs 5
      faired      0  -              -              no estimate: it needs 3 pairs
      """)
  })
}

test "two runs each way get no estimate, though a twitch cuts each in two" with scenarios {
  rolls = strip.four_runs()
  var draft = strip.draft(rolls)
  for roll in rolls { draft.set("steering", roll.start + 20, "8") }
  with_site(flat_strip, () => {
    write_file("log.csv", draft.text())
    expect run_coasts("log.csv") == full_report("""
      Stretches of log.csv
      from (s)  to (s)  verdict   detail
             0      19  coast 1   plain, outbound on strip, 18.9-22.0 m/s; paired with coast 3
            19      21  rejected  turning
            21      40  coast 2   plain, outbound on strip, 16.1-18.6 m/s; paired with coast 7
            40     100  rejected  gap in the speed readings
           100     119  coast 3   plain, inbound on strip, 18.9-22.0 m/s; paired with coast 1
           119     121  rejected  turning
           121     140  coast 4   plain, inbound on strip, 16.1-18.6 m/s; paired with coast 5
           140     200  rejected  gap in the speed readings
           200     219  coast 5   plain, outbound on strip, 16.0-18.5 m/s; paired with coast 4
           219     221  rejected  turning
           221     240  coast 6   plain, outbound on strip, 13.7-15.8 m/s; paired with coast 8
           240     300  rejected  gap in the speed readings
           300     319  coast 7   plain, inbound on strip, 16.0-18.5 m/s; paired with coast 2
           319     321  rejected  turning
           321     340  coast 8   plain, inbound on strip, 13.7-15.8 m/s; paired with coast 6

      Pairs
      setup  log      coasts   section  shared speeds  wind (m/s)
      plain  log.csv  1 and 3  strip    18.9-22.0 m/s
      plain  log.csv  2 and 7  strip    16.1-18.5 m/s
      plain  log.csv  4 and 5  strip    16.1-18.5 m/s
      plain  log.csv  6 and 8  strip    13.7-15.8 m/s

      Estimates, with 95% margins
      setup   pairs  rolling (Crr)  air (CdA, m²)
      plain       4  -              -              no estimate: it needs 3 runs each way, and has 2
      faired      0  -              -              no estimate: it needs 3 pairs
      """)
  })
}

// The first two inbound rolls are 31 s apart.
fn six_rolls(second_start: Seconds) -> Draft {
  strip.draft([
    outbound(0, 20, 24.0, 50.0),
    outbound(second_start, 20, 18.0, 500.0),
    inbound(120, 20, 24.0, 800.0),
    inbound(171, 20, 18.0, 700.0),
    outbound(240, 20, 13.0, 400.0),
    inbound(320, 20, 13.0, 650.0),
  ])
}

test "coasts that are 30 s apart are one run, and the direction with fewer runs decides"
    with scenarios {
  with_site(flat_strip, () => {
    write_file("log.csv", six_rolls(50).text())
    expect run_coasts("log.csv") == full_report("""
      Stretches of log.csv
      from (s)  to (s)  verdict   detail
             0      20  coast 1   plain, outbound on strip, 20.3-24.0 m/s; paired with coast 3
            20      50  rejected  gap in the speed readings
            50      70  coast 2   plain, outbound on strip, 15.5-18.0 m/s; paired with coast 4
            70     120  rejected  gap in the speed readings
           120     140  coast 3   plain, inbound on strip, 20.3-24.0 m/s; paired with coast 1
           140     171  rejected  gap in the speed readings
           171     191  coast 4   plain, inbound on strip, 15.5-18.0 m/s; paired with coast 2
           191     240  rejected  gap in the speed readings
           240     260  coast 5   plain, outbound on strip, 11.2-13.0 m/s; paired with coast 6
           260     320  rejected  gap in the speed readings
           320     340  coast 6   plain, inbound on strip, 11.2-13.0 m/s; paired with coast 5

      Pairs
      setup  log      coasts   section  shared speeds  wind (m/s)
      plain  log.csv  1 and 3  strip    20.3-24.0 m/s
      plain  log.csv  2 and 4  strip    15.5-18.0 m/s
      plain  log.csv  5 and 6  strip    11.2-13.0 m/s

      Estimates, with 95% margins
      setup   pairs  rolling (Crr)  air (CdA, m²)
      plain       3  -              -              no estimate: it needs 3 runs each way, and has 2
      faired      0  -              -              no estimate: it needs 3 pairs
      """)
  })
}

test "coasts that are 31 s apart are two runs" with scenarios {
  with_site(flat_strip, () => {
    write_file("log.csv", six_rolls(51).text())
    expect run_coasts("log.csv") == full_report("""
      Stretches of log.csv
      from (s)  to (s)  verdict   detail
             0      20  coast 1   plain, outbound on strip, 20.3-24.0 m/s; paired with coast 3
            20      51  rejected  gap in the speed readings
            51      71  coast 2   plain, outbound on strip, 15.5-18.0 m/s; paired with coast 4
            71     120  rejected  gap in the speed readings
           120     140  coast 3   plain, inbound on strip, 20.3-24.0 m/s; paired with coast 1
           140     171  rejected  gap in the speed readings
           171     191  coast 4   plain, inbound on strip, 15.5-18.0 m/s; paired with coast 2
           191     240  rejected  gap in the speed readings
           240     260  coast 5   plain, outbound on strip, 11.2-13.0 m/s; paired with coast 6
           260     320  rejected  gap in the speed readings
           320     340  coast 6   plain, inbound on strip, 11.2-13.0 m/s; paired with coast 5

      Pairs
      setup  log      coasts   section  shared speeds  wind (m/s)
      plain  log.csv  1 and 3  strip    20.3-24.0 m/s         0.0
      plain  log.csv  2 and 4  strip    15.5-18.0 m/s         0.0
      plain  log.csv  5 and 6  strip    11.2-13.0 m/s         0.0

      Estimates, with 95% margins
      setup   pairs  rolling (Crr)      air (CdA, m²)
      plain       3  0.00500 ± 0.00001  0.1200 ± 0.0002
      faired      0  -                  -                no estimate: it needs 3 pairs
      """)
  })
}

// The log of a sensor that repeats its last position while the car is between these two positions.
fn with_held_position(text: Str, low: F64, high: F64) -> Text {
  var rows = List<Text>(), held = ""
  for row in text.lines() {
    (time, some(position)) = row.cut_text(",position,") else {
      rows.push(row)
      continue
    }

    if not (position.to_float() is some(metres) and low < metres < high) { held = position }
    rows.push("{time},position,{held}")
  }

  rows.join("\n")
}

test "a position that sticks on a crest doesn't make the hill pass for resistance" with scenarios {
  // The inbound runs start slower, so that they still share speeds on the road beyond the crest.
  runs = [25.0, 22.0, 19.0, 16.0].flat_map(speed => {
    [Run { direction: :outbound, speed }, Run { direction: :inbound, speed: speed - 4.0 }]
  })

  with_site(hill, () => {
    write_file("day.csv", with_held_position(Car {}.log_text(runs), 350.0, 450.0))
    output = run_coasts("day.csv").stdout
    expect output.contains("0.00500 ±") and output.contains("0.1200 ±")
    expect output.contains("rejected  position isn't changing")
  })
}

test "a strong steady wind doesn't pass for drag" with scenarios {
  var rolls = List<strip.Roll>()
  for i, speed in [10, 10, 8, 8, 6, 6] {
    (out, back) = if speed == 6 { (26, 46) } else { (44, 64) }
    (start, reach) = (Seconds(400 * i), 15.0 * F64(speed))
    rolls.push(outbound(start, out, F64(speed), 500.0 - reach))
    rolls.push(inbound(start + 100, back, F64(speed), 500.0 + reach))
  }

  with_site(flat_strip, () => {
    write_file("log.csv", strip.draft(rolls, wind: 9.0).text())
    expect run_coasts("log.csv") == full_report("""
      Stretches of log.csv
      from (s)  to (s)  verdict   detail
             0      44  coast 1   plain, outbound on strip, 4.6-10.0 m/s; paired with coast 2
            44     100  rejected  gap in the speed readings
           100     164  coast 2   plain, inbound on strip, 6.9-10.0 m/s; paired with coast 1
           164     400  rejected  gap in the speed readings
           400     444  coast 3   plain, outbound on strip, 4.6-10.0 m/s; paired with coast 4
           444     500  rejected  gap in the speed readings
           500     564  coast 4   plain, inbound on strip, 6.9-10.0 m/s; paired with coast 3
           564     800  rejected  gap in the speed readings
           800     844  coast 5   plain, outbound on strip, 3.3-8.0 m/s; paired with coast 6
           844     900  rejected  gap in the speed readings
           900     964  coast 6   plain, inbound on strip, 5.0-8.0 m/s; paired with coast 5
           964    1200  rejected  gap in the speed readings
          1200    1244  coast 7   plain, outbound on strip, 3.3-8.0 m/s; paired with coast 8
          1244    1300  rejected  gap in the speed readings
          1300    1364  coast 8   plain, inbound on strip, 5.0-8.0 m/s; paired with coast 7
          1364    1600  rejected  gap in the speed readings
          1600    1626  coast 9   plain, outbound on strip, 3.4-6.0 m/s; paired with coast 10
          1626    1700  rejected  gap in the speed readings
          1700    1746  coast 10  plain, inbound on strip, 4.0-6.0 m/s; paired with coast 9
          1746    2000  rejected  gap in the speed readings
          2000    2026  coast 11  plain, outbound on strip, 3.4-6.0 m/s; paired with coast 12
          2026    2100  rejected  gap in the speed readings
          2100    2146  coast 12  plain, inbound on strip, 4.0-6.0 m/s; paired with coast 11

      Pairs
      setup  log      coasts     section  shared speeds  wind (m/s)
      plain  log.csv  1 and 2    strip     6.9-10.0 m/s
      plain  log.csv  3 and 4    strip     6.9-10.0 m/s
      plain  log.csv  5 and 6    strip      5.0-8.0 m/s
      plain  log.csv  7 and 8    strip      5.0-8.0 m/s
      plain  log.csv  9 and 10   strip      4.0-6.0 m/s
      plain  log.csv  11 and 12  strip      4.0-6.0 m/s

      Estimates, with 95% margins
      setup   pairs  rolling (Crr)  air (CdA, m²)
      plain       6  -              -              no estimate: the wind is too strong for its speeds
      faired      0  -              -              no estimate: it needs 3 pairs
      """)
  })
}
