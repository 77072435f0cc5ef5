// What the command makes of logs that have latitude and longitude in place of position.
import server/scenarios { write_file }
import ../fixtures { Draft, Site }
import ../main { full_report, report_without_pairs, run_coasts, with_site }
import ../strip { inbound, outbound }
import ../tracks { bend, lap }

// It begins before the road, has one fix that's 20 m to the side, and runs off the far end.
fn stray_run() -> Draft {
  var draft = bend.follow(strip.draft([outbound(0, 58, 22.0, -6.0)]))
  for row in bend.fix(20, 401.0, 20.0) { draft.set(row.channel, row.time, row.value) }
  draft
}

test "fixes that are too far from the road, or beyond its ends, are cut out" with scenarios {
  with_site(bend.site(), () => {
    write_file("log.csv", stray_run().text())
    expect run_coasts("log.csv") == report_without_pairs("""
      Stretches of log.csv
      from (s)  to (s)  verdict   detail
             0       1  rejected  not within one road section
             1      19  coast 1   plain, outbound on strip, 18.9-21.8 m/s; unpaired: no opposite coast has this setup
            19      21  rejected  too far from the road
            21      56  coast 2   plain, outbound on strip, 14.3-18.6 m/s; unpaired: no opposite coast has this setup
            56      57  rejected  not within one road section
            57      58  rejected  too far from the road
      """)
  })
}

test "--max-offset lets a fix be further from the road, but not beyond its ends" with scenarios {
  with_site(bend.site(), () => {
    write_file("log.csv", stray_run().text())
    expect run_coasts("log.csv --max-offset 25") == report_without_pairs("""
      Stretches of log.csv
      from (s)  to (s)  verdict   detail
             0       1  rejected  not within one road section
             1      56  coast 1   plain, outbound on strip, 14.3-21.8 m/s; unpaired: no opposite coast has this setup
            56      58  rejected  not within one road section
      """)
  })
}

test "half a fix or a fix of 0, 0 is a gap, and a repeated fix is stuck" with scenarios {
  var run = strip.draft([outbound(0, 56, 20.0, 50.0)])
  run.freeze("position", 42, 44)
  var draft = bend.follow(run)
  draft.erase("longitude", 14, 14)
  draft.set("latitude", 28, "0")
  draft.set("longitude", 28, "0")
  with_site(bend.site(), () => {
    write_file("log.csv", draft.text())
    expect run_coasts("log.csv") == report_without_pairs("""
      Stretches of log.csv
      from (s)  to (s)  verdict   detail
             0      13  coast 1   plain, outbound on strip, 18.1-20.0 m/s; unpaired: no opposite coast has this setup
            13      15  rejected  gap in the position readings
            15      27  coast 2   plain, outbound on strip, 16.2-17.8 m/s; unpaired: no opposite coast has this setup
            27      29  rejected  gap in the position readings
            29      42  coast 3   plain, outbound on strip, 14.5-16.0 m/s; unpaired: no opposite coast has this setup
            42      44  rejected  position isn't changing
            44      56  coast 4   plain, outbound on strip, 13.1-14.3 m/s; unpaired: no opposite coast has this setup
      """)
  })
}

test "a coast is cut where the road closes its lap" with scenarios {
  var draft = strip.draft([outbound(0, 42, 22.0, 400.0), outbound(100, 42, 22.0, 1200.0)])
  draft.convert("position", position => position.floor_mod(1600.0))
  with_site(lap.site("lap"), () => {
    write_file("log.csv", lap.follow(draft).text())
    expect run_coasts("log.csv") == report_without_pairs("""
      Stretches of log.csv
      from (s)  to (s)  verdict   detail
             0      42  coast 1   plain, outbound on lap, 15.8-22.0 m/s; unpaired: no opposite coast has this setup
            42     100  rejected  gap in the speed readings
           100     119  coast 2   plain, outbound on lap, 18.9-22.0 m/s; unpaired: no opposite coast has this setup
           119     120  rejected  sudden jump in position
           120     142  coast 3   plain, outbound on lap, 15.8-18.7 m/s; unpaired: no opposite coast has this setup
      """)
  })
}

test "a log of fixes and a log of positions share a road that has both" with scenarios {
  road = """
    section,latitude,longitude,elevation,position
    west,-34.900000,138.600000,20,5000
    west,-34.899398,138.600815,20,5100
    west,-34.898753,138.601578,20,5200
    west,-34.898068,138.602288,20,5300
    west,-34.897345,138.602941,20,5400
    west,-34.896589,138.603533,20,5500
    east,-34.896589,138.603533,20,5500
    east,-34.895801,138.604062,20,5600
    east,-34.894987,138.604527,20,5700
    east,-34.894149,138.604924,20,5800
    east,-34.893291,138.605252,20,5900
    east,-34.892417,138.605510,20,6000

    """
  gps = bend.follow(strip.draft([outbound(0, 40, 22.0, 50.0), inbound(100, 40, 19.5, 880.0)]))
  var older = strip.draft([
    outbound(0, 20, 18.0, 5050.0),
    inbound(100, 20, 18.0, 5880.0),
    inbound(200, 20, 18.0, 5450.0),
  ])
  older.set("latitude", 0, "3454.0")
  older.set("longitude", 0, "13836.0")
  with_site(Site { road_text: road }, () => {
    write_file("gps.csv", gps.text())
    write_file("old.csv", older.text())
    expect run_coasts("gps.csv old.csv") == full_report("""
      Stretches of gps.csv
      from (s)  to (s)  verdict   detail
             0      22  coast 1   plain, outbound on west, 18.4-22.0 m/s; unpaired: no opposite coast shares enough of its speeds
            22      23  rejected  not within one road section
            23      40  coast 2   plain, outbound on east, 16.1-18.3 m/s; unpaired: the road bends too much
            40     100  rejected  gap in the speed readings
           100     121  coast 3   plain, inbound on east, 16.6-19.5 m/s; unpaired: the road bends too much
           121     122  rejected  not within one road section
           122     140  coast 4   plain, inbound on west, 14.4-16.5 m/s; unpaired: no opposite coast shares enough of its speeds

      Stretches of old.csv
      from (s)  to (s)  verdict   detail
             0      20  coast 1   plain, outbound on west, 15.5-18.0 m/s; paired with coast 3
            20     100  rejected  gap in the speed readings
           100     120  coast 2   plain, inbound on east, 15.5-18.0 m/s; unpaired: no opposite coast covers this piece of road
           120     200  rejected  gap in the speed readings
           200     220  coast 3   plain, inbound on west, 15.5-18.0 m/s; paired with coast 1

      Pairs
      setup  log      coasts   section  shared speeds  wind (m/s)
      plain  old.csv  1 and 3  west     15.5-18.0 m/s

      Estimates, with 95% margins
      setup   pairs  rolling (Crr)  air (CdA, m²)
      plain       1  -              -              no estimate: it needs 3 pairs
      faired      0  -              -              no estimate: it needs 3 pairs
      """)

    expect run_coasts("gps.csv old.csv --max-bend 180") == full_report("""
      Stretches of gps.csv
      from (s)  to (s)  verdict   detail
             0      22  coast 1   plain, outbound on west, 18.4-22.0 m/s; unpaired: no opposite coast shares enough of its speeds
            22      23  rejected  not within one road section
            23      40  coast 2   plain, outbound on east, 16.1-18.3 m/s; paired with coast 3
            40     100  rejected  gap in the speed readings
           100     121  coast 3   plain, inbound on east, 16.6-19.5 m/s; paired with coast 2
           121     122  rejected  not within one road section
           122     140  coast 4   plain, inbound on west, 14.4-16.5 m/s; unpaired: no opposite coast shares enough of its speeds

      Stretches of old.csv
      from (s)  to (s)  verdict   detail
             0      20  coast 1   plain, outbound on west, 15.5-18.0 m/s; paired with coast 3
            20     100  rejected  gap in the speed readings
           100     120  coast 2   plain, inbound on east, 15.5-18.0 m/s; unpaired: no opposite coast covers this piece of road
           120     200  rejected  gap in the speed readings
           200     220  coast 3   plain, inbound on west, 15.5-18.0 m/s; paired with coast 1

      Pairs
      setup  log      coasts   section  shared speeds  wind (m/s)
      plain  gps.csv  2 and 3  east     16.6-18.3 m/s
      plain  old.csv  1 and 3  west     15.5-18.0 m/s

      Estimates, with 95% margins
      setup   pairs  rolling (Crr)  air (CdA, m²)
      plain       2  -              -              no estimate: it needs 3 pairs
      faired      0  -              -              no estimate: it needs 3 pairs
      """)
  })
}
