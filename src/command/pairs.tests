// Which coasts the command pairs, and what it says of those that it doesn't.
import server/scenarios { write_file }
import ../main { full_report, report_without_pairs, run_coasts, summary_of, with_site }
import ../simulator { Car, Run, hill, there_and_back }
import ../strip { inbound, outbound }
import ../tracks { bend, kinks }

test "each coast names its partner, or says why it has none" with scenarios {
  with_site(hill, () => {
    write_file("day.csv", Car {}.log_text(there_and_back([20.0, 20.0])[..3]))
    lines = run_coasts("day.csv").stdout.lines().filter_map(line => line.cut_text("; ").1)
    expect lines == [
      "paired with coast 2",
      "paired with coast 1",
      "unpaired: every matching coast is in another pair",
    ]
  })
}

test "pairs are listed in order of their first coasts" with scenarios {
  (fast, slow) = (there_and_back([25.0]), there_and_back([13.0]))
  with_site(hill, () => {
    write_file("day.csv", Car {}.log_text([fast[0], slow[0], slow[1], fast[1]]))
    lines = summary_of("day.csv --max-wait 900").lines()
    expect lines[1].contains("1 and 4") and lines[2].contains("2 and 3")
  })
}

test "coasts in different logs aren't paired" with scenarios {
  with_site(hill, () => {
    write_file("out.csv", Car {}.log_text([Run { direction: :outbound, speed: 20.0 }]))
    write_file("back.csv", Car {}.log_text([Run { direction: :inbound, speed: 20.0 }]))
    expect summary_of("out.csv back.csv").starts_with("none\n")
  })
}

test "--max-bend sets the greatest bend in a pair, and can't be below 0" with scenarios {
  draft = strip.draft(
    [
      outbound(0, 16, 20.0, 150.0),
      inbound(100, 16, 20.0, 450.0),
      outbound(200, 20, 16.0, 550.0),
      inbound(300, 20, 16.0, 850.0),
    ],
    has_halves: true,
  )
  with_site(kinks.site(), () => {
    write_file("log.csv", kinks.follow(draft).text())
    expect run_coasts("log.csv") == full_report("""
      Stretches of log.csv
      from (s)  to (s)  verdict   detail
             0      16  coast 1   plain, outbound on strip, 17.6-20.0 m/s; paired with coast 2
            16     100  rejected  gap in the speed readings
           100     116  coast 2   plain, inbound on strip, 17.6-20.0 m/s; paired with coast 1
           116     200  rejected  gap in the speed readings
           200     220  coast 3   plain, outbound on strip, 13.8-16.0 m/s; unpaired: the road bends too much
           220     300  rejected  gap in the speed readings
           300     320  coast 4   plain, inbound on strip, 13.8-16.0 m/s; unpaired: the road bends too much

      Pairs
      setup  log      coasts   section  shared speeds  wind (m/s)
      plain  log.csv  1 and 2  strip    17.6-20.0 m/s

      Estimates, with 95% margins
      setup   pairs  rolling (Crr)  air (CdA, m²)
      plain       1  -              -              no estimate: it needs 3 pairs
      faired      0  -              -              no estimate: it needs 3 pairs
      """)

    expect run_coasts("log.csv --max-bend 4") == full_report("""
      Stretches of log.csv
      from (s)  to (s)  verdict   detail
             0      16  coast 1   plain, outbound on strip, 17.6-20.0 m/s; paired with coast 2
            16     100  rejected  gap in the speed readings
           100     116  coast 2   plain, inbound on strip, 17.6-20.0 m/s; paired with coast 1
           116     200  rejected  gap in the speed readings
           200     220  coast 3   plain, outbound on strip, 13.8-16.0 m/s; paired with coast 4
           220     300  rejected  gap in the speed readings
           300     320  coast 4   plain, inbound on strip, 13.8-16.0 m/s; paired with coast 3

      Pairs
      setup  log      coasts   section  shared speeds  wind (m/s)
      plain  log.csv  1 and 2  strip    17.6-20.0 m/s
      plain  log.csv  3 and 4  strip    13.8-16.0 m/s

      Estimates, with 95% margins
      setup   pairs  rolling (Crr)  air (CdA, m²)
      plain       2  -              -              no estimate: it needs 3 pairs
      faired      0  -              -              no estimate: it needs 3 pairs
      """)

    expect run_coasts("log.csv --max-bend 0").stdout.contains("Pairs\nnone")
    refused = run_coasts("log.csv --max-bend -0.1")
    expect refused.exit_code == 2 and refused.stderr.contains("--max-bend: can't be below 0")
  })
}

test "fixes on a road with no positions give an estimate if its bend is allowed, despite a wind"
    with scenarios {
  with_site(bend.site(rise: 0.1), () => {
    write_file("log.csv", bend.follow(strip.six_run_day()).text())
    expect run_coasts("log.csv") == report_without_pairs("""
      Stretches of log.csv
      from (s)  to (s)  verdict   detail
             0      36  coast 1   plain, outbound on strip, 15.6-22.0 m/s; unpaired: the road bends too much
            36     100  rejected  gap in the speed readings
           100     136  coast 2   plain, inbound on strip, 17.5-22.0 m/s; unpaired: the road bends too much
           136     200  rejected  gap in the speed readings
           200     236  coast 3   plain, outbound on strip, 13.6-19.0 m/s; unpaired: the road bends too much
           236     300  rejected  gap in the speed readings
           300     336  coast 4   plain, inbound on strip, 15.3-19.0 m/s; unpaired: the road bends too much
           336     400  rejected  gap in the speed readings
           400     436  coast 5   plain, outbound on strip, 11.4-16.0 m/s; unpaired: the road bends too much
           436     500  rejected  gap in the speed readings
           500     536  coast 6   plain, inbound on strip, 13.0-16.0 m/s; unpaired: the road bends too much
      """)

    expect run_coasts("log.csv --max-bend 180") == full_report("""
      Stretches of log.csv
      from (s)  to (s)  verdict   detail
             0      36  coast 1   plain, outbound on strip, 15.6-22.0 m/s; paired with coast 2
            36     100  rejected  gap in the speed readings
           100     136  coast 2   plain, inbound on strip, 17.5-22.0 m/s; paired with coast 1
           136     200  rejected  gap in the speed readings
           200     236  coast 3   plain, outbound on strip, 13.6-19.0 m/s; paired with coast 4
           236     300  rejected  gap in the speed readings
           300     336  coast 4   plain, inbound on strip, 15.3-19.0 m/s; paired with coast 3
           336     400  rejected  gap in the speed readings
           400     436  coast 5   plain, outbound on strip, 11.4-16.0 m/s; paired with coast 6
           436     500  rejected  gap in the speed readings
           500     536  coast 6   plain, inbound on strip, 13.0-16.0 m/s; paired with coast 5

      Pairs
      setup  log      coasts   section  shared speeds  wind (m/s)
      plain  log.csv  1 and 2  strip    17.5-22.0 m/s         2.0
      plain  log.csv  3 and 4  strip    15.3-19.0 m/s         2.0
      plain  log.csv  5 and 6  strip    13.0-16.0 m/s         2.0

      Estimates, with 95% margins
      setup   pairs  rolling (Crr)      air (CdA, m²)
      plain       3  0.00500 ± 0.00001  0.1200 ± 0.0001
      faired      0  -                  -                no estimate: it needs 3 pairs
      """)
  })
}

test "a light wind on a gentle bend doesn't pass for the car's resistance" with scenarios {
  with_site(tracks.arc(44.0).site(), () => {
    write_file("log.csv", tracks.windy_day(44.0, 90.0).text())
    expect run_coasts("log.csv") == report_without_pairs("""
      Stretches of log.csv
      from (s)  to (s)  verdict   detail
             0      52  coast 1   plain, outbound on strip, 14.1-21.0 m/s; unpaired: the road bends too much
            52     100  rejected  gap in the speed readings
           100     152  coast 2   plain, inbound on strip, 14.1-21.0 m/s; unpaired: the road bends too much
           152     200  rejected  gap in the speed readings
           200     252  coast 3   plain, outbound on strip, 14.1-21.0 m/s; unpaired: the road bends too much
           252     300  rejected  gap in the speed readings
           300     352  coast 4   plain, inbound on strip, 14.1-21.0 m/s; unpaired: the road bends too much
           352     400  rejected  gap in the speed readings
           400     452  coast 5   plain, outbound on strip, 13.5-20.0 m/s; unpaired: the road bends too much
           452     500  rejected  gap in the speed readings
           500     552  coast 6   plain, inbound on strip, 13.5-20.0 m/s; unpaired: the road bends too much
           552     600  rejected  gap in the speed readings
           600     652  coast 7   plain, outbound on strip, 13.5-20.0 m/s; unpaired: the road bends too much
           652     700  rejected  gap in the speed readings
           700     752  coast 8   plain, inbound on strip, 13.5-20.0 m/s; unpaired: the road bends too much
      """)
  })
}
