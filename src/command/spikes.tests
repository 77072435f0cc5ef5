// What --drop-spikes drops, and what it keeps.
import server/scenarios { CommandResult, write_file }
import ../channel { Seconds }
import ../fixtures { Draft, Site, changed, straight }
import ../main { full_report, report_without_pairs, run_coasts, with_site }
import ../strip { brisk_run, bumpy_run, flat_strip, inbound, outbound }
import ../tracks { bend }

test "a spike is dropped and counted, in a coast or not, as if by hand" with scenarios {
  var by_hand = Draft()
  for second in 0..10 { by_hand.set("power", Seconds(second), "800") }
  var draft = copy by_hand
  for (channel, time) in [("speed", Seconds(5)), ("speed", Seconds(30))] {
    draft.set(channel, time, "0")
    by_hand.erase(channel, time, time)
  }

  draft.set("steering", 40.5, "-9")
  with_site(straight, () => {
    write_file("day.csv", by_hand.text())
    expected = run_coasts("day.csv").stdout
    write_file("day.csv", draft.text())
    expect run_coasts("day.csv --drop-spikes")
      == CommandResult { stdout: expected.replace("\n\nPairs", "\nSpikes dropped: 3\n\nPairs") }
  })
}

test "two wild readings leave no coast, unless they're dropped" with scenarios {
  with_site(flat_strip, () => {
    write_file("log.csv", bumpy_run().text())
    expect run_coasts("log.csv") == report_without_pairs("""
      Stretches of log.csv
      from (s)  to (s)  verdict   detail
             0     7.5  rejected  too short
           7.5     8.5  rejected  too slow
           8.5    16.5  rejected  too short
          16.5    17.5  rejected  turning
          17.5      26  rejected  too short
      """)

    expect run_coasts("log.csv --drop-spikes") == report_without_pairs("""
      Stretches of log.csv
      from (s)  to (s)  verdict  detail
             0      26  coast 1  plain, outbound on strip, 17.9-22.0 m/s; unpaired: no opposite coast has this setup
      Spikes dropped: 2
      """)
  })
}

test "a good speed between two spikes stays, and a missing reading isn't a neighbour"
    with scenarios {
  draft = changed(brisk_run(20), [
    ("speed", 6, "30.940"),
    ("speed", 7, "30.771"),
    ("steering", 12, "5"),
    ("steering", 12.5, "5.1"),
    ("steering", 13, ""),
    ("steering", 13.5, "-5"),
  ])
  with_site(flat_strip, () => {
    write_file("log.csv", draft.text())
    expect run_coasts("log.csv --drop-spikes") == report_without_pairs("""
      Stretches of log.csv
      from (s)  to (s)  verdict  detail
             0      20  coast 1  plain, outbound on strip, 18.7-22.0 m/s; unpaired: no opposite coast has this setup
      Spikes dropped: 3
      """)
  })
}

test "wild readings stay if they're at an end, in twos, near a neighbour or in a gap"
    with scenarios {
  draft = changed(brisk_run(30), [
    ("steering", 0, "9"),
    ("steering", 4, "9"),
    ("steering", 4.5, "9"),
    ("speed", 8, "24.603"),
    ("speed", 8.5, "24.520"),
    ("speed", 14, "20.936"),
    ("steering", 19.5, ""),
    ("steering", 20, "9"),
    ("steering", 20.5, ""),
    ("speed", 30, "22.340"),
  ])
  with_site(flat_strip, () => {
    write_file("log.csv", draft.text())
    expect run_coasts("log.csv --drop-spikes") == report_without_pairs("""
      Stretches of log.csv
      from (s)  to (s)  verdict   detail
             0     0.5  rejected  turning
           0.5     3.5  rejected  too short
           3.5       5  rejected  turning
             5     7.5  rejected  too short
           7.5       8  rejected  sudden jump in speed
             8     8.5  rejected  too short
           8.5       9  rejected  sudden jump in speed
             9      14  rejected  too short
            14    14.5  rejected  sudden jump in speed
          14.5      19  rejected  too short
            19      21  rejected  turning
            21    29.5  rejected  too short
          29.5      30  rejected  sudden jump in speed
      Spikes dropped: 0
      """)
  })
}

test "a frozen speed is one hold once the spike within it is dropped" with scenarios {
  var draft = brisk_run(32)
  draft.freeze("speed", 12, 18.5)
  draft.set("speed", 15, "0")
  with_site(flat_strip, () => {
    write_file("log.csv", draft.text())
    expect run_coasts("log.csv --drop-spikes") == report_without_pairs("""
      Stretches of log.csv
      from (s)  to (s)  verdict   detail
             0      12  coast 1   plain, outbound on strip, 20.0-22.0 m/s; unpaired: no opposite coast has this setup
            12    18.5  rejected  speed isn't changing
          18.5      32  coast 2   plain, outbound on strip, 17.1-19.0 m/s; unpaired: no opposite coast has this setup
      Spikes dropped: 1
      """)
  })
}

test "a lone reading of the brake still cuts a coast, and only one outside a coast is counted"
    with scenarios {
  var draft = changed(Draft(), [("brake", 5, "1"), ("speed", 20, "0"), ("brake", 30, "1")])
  for second in 0..10 { draft.set("power", Seconds(second), "800") }
  with_site(straight, () => {
    write_file("day.csv", draft.text())
    expect run_coasts("day.csv --drop-spikes") == report_without_pairs("""
      Stretches of day.csv
      from (s)  to (s)  verdict   detail
             0      10  rejected  motor power
            10    29.5  coast 1   plain, outbound on straight, 17.1-19.0 m/s; unpaired: no opposite coast has this setup
          29.5    30.5  rejected  braking
          30.5      60  coast 2   plain, outbound on straight, 14.0-16.9 m/s; unpaired: no opposite coast has this setup
      Spikes dropped: 2
      """)
  })
}

test "each log counts its own spikes, by the limits given, and a stray fix stays" with scenarios {
  gps = changed(bend.follow(brisk_run(30)), [
    ("speed", 6, "0"),
    ("latitude", 15, "-34.897502"),
    ("longitude", 15, "138.602469"),
  ])
  older = changed(strip.draft([inbound(0, 20, 18.0, 950.0)], has_halves: true), [
    ("steering", 5, "7"),
    ("steering", 15, "9"),
  ])
  with_site(bend.site(), () => {
    write_file("gps.csv", gps.text())
    write_file("old.csv", older.text())
    expect run_coasts("gps.csv old.csv --drop-spikes --max-steering 8") == report_without_pairs("""
      Stretches of gps.csv
      from (s)  to (s)  verdict   detail
             0      14  coast 1   plain, outbound on strip, 19.6-22.0 m/s; unpaired: no opposite coast has this setup
            14      16  rejected  too far from the road
            16      30  coast 2   plain, outbound on strip, 17.3-19.3 m/s; unpaired: no opposite coast has this setup
      Spikes dropped: 1

      Stretches of old.csv
      from (s)  to (s)  verdict  detail
             0      20  coast 1  plain, inbound on strip, 15.5-18.0 m/s; unpaired: no opposite coast has this setup
      Spikes dropped: 1
      """)
  })
}

test "a lone reading of power is dropped in a turn, but neither pedal's is in a coast"
    with scenarios {
  var draft = strip.draft([outbound(0, 48, 20.0, 50.0)], has_halves: true)
  for half in 0..=96 {
    time = Seconds.units(half * 500_000)
    for pedal in ["power", "brake"] { draft.set(pedal, time, "0") }
    if time <= 7 { draft.set("steering", time, "9") }
  }

  draft = changed(draft, [
    ("power", 4, "700"),
    ("speed", 15, "0"),
    ("brake", 22, "1"),
    ("power", 35, "700"),
  ])
  with_site(flat_strip, () => {
    write_file("log.csv", draft.text())
    expect run_coasts("log.csv --drop-spikes") == report_without_pairs("""
      Stretches of log.csv
      from (s)  to (s)  verdict   detail
             0     7.5  rejected  turning
           7.5    21.5  coast 1   plain, outbound on strip, 16.9-18.8 m/s; unpaired: no opposite coast has this setup
          21.5    22.5  rejected  braking
          22.5    34.5  coast 2   plain, outbound on strip, 15.3-16.8 m/s; unpaired: no opposite coast has this setup
          34.5    35.5  rejected  motor power
          35.5      48  coast 3   plain, outbound on strip, 13.9-15.2 m/s; unpaired: no opposite coast has this setup
      Spikes dropped: 2
      """)
  })
}

test "a day with a spike in every run gets its estimate" with scenarios {
  draft = changed(strip.six_run_day(has_halves: true), [
    ("speed", 9, "0"),
    ("steering", 18, "12"),
    ("speed", 27, "31.984"),
    ("steering", 118, "-9"),
    ("speed", 218, "0"),
    ("steering", 318, "6"),
    ("speed", 409.5, "0"),
    ("steering", 427, "7"),
    ("speed", 518, "8.425"),
  ])
  with_site(Site { road_text: "section,position,elevation\nstrip,0,20\nstrip,1000,21\n" }, () => {
    write_file("log.csv", draft.text())
    expect run_coasts("log.csv --drop-spikes") == full_report("""
      Stretches of log.csv
      from (s)  to (s)  verdict   detail
             0      36  coast 1   plain, outbound on strip, 15.6-22.0 m/s; paired with coast 2
            36     100  rejected  gap in the speed readings
           100     136  coast 2   plain, inbound on strip, 17.5-22.0 m/s; paired with coast 1
           136     200  rejected  gap in the speed readings
           200     236  coast 3   plain, outbound on strip, 13.6-19.0 m/s; paired with coast 4
           236     300  rejected  gap in the speed readings
           300     336  coast 4   plain, inbound on strip, 15.3-19.0 m/s; paired with coast 3
           336     400  rejected  gap in the speed readings
           400     436  coast 5   plain, outbound on strip, 11.4-16.0 m/s; paired with coast 6
           436     500  rejected  gap in the speed readings
           500     536  coast 6   plain, inbound on strip, 13.0-16.0 m/s; paired with coast 5
      Spikes dropped: 9

      Pairs
      setup  log      coasts   section  shared speeds  wind (m/s)
      plain  log.csv  1 and 2  strip    17.5-22.0 m/s         2.0
      plain  log.csv  3 and 4  strip    15.3-19.0 m/s         2.0
      plain  log.csv  5 and 6  strip    13.0-16.0 m/s         2.0

      Estimates, with 95% margins
      setup   pairs  rolling (Crr)      air (CdA, m²)
      plain       3  0.00500 ± 0.00001  0.1200 ± 0.0001
      faired      0  -                  -                no estimate: it needs 3 pairs
      """)
  })
}
