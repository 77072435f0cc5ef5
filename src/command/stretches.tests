// Where the command cuts a log, and the reasons that it gives.
import server/scenarios { write_file }
import ../fixtures { Draft, Site, changed, straight }
import ../main { report_without_pairs, run_coasts, with_site }
import ../strip { brisk_run, flat_strip, frozen_run, inbound, outbound }
import ../tracks

test "the report lists every stretch" with scenarios {
  var draft = Draft()
  draft.set("power", 5, "800")
  draft.set("brake", 30, "1")
  draft.erase("steering", 58, 60)
  with_site(straight, () => {
    write_file("day.csv", draft.text())
    expect run_coasts("day.csv") == report_without_pairs("""
      Stretches of day.csv
      from (s)  to (s)  verdict   detail
             0       4  rejected  too short
             4       6  rejected  motor power
             6    29.5  coast 1   plain, outbound on straight, 17.1-19.4 m/s; unpaired: no opposite coast has this setup
          29.5    30.5  rejected  braking
          30.5      57  coast 2   plain, outbound on straight, 14.3-16.9 m/s; unpaired: no opposite coast has this setup
            57      60  rejected  gap in the steering readings
      """)
  })
}

test "power beyond its noise, braking, a pit change and missing readings each cut a coast"
    with scenarios {
  draft = changed(strip.draft([outbound(0, 60, 19.0, 50.0)], has_halves: true), [
    ("power", 5, "4"),
    ("power", 13, "-4.1"),
    ("brake", 27, "1"),
    ("setup", 40, ""),
    ("setup", 42, "plain"),
    ("brake", 44, ""),
    ("steering", 50, ""),
    ("steering", 50.5, ""),
    ("steering", 51, ""),
    ("power", 56, "NaN"),
  ])
  with_site(flat_strip, () => {
    write_file("log.csv", draft.text())
    expect run_coasts("log.csv --power-noise 4") == report_without_pairs("""
      Stretches of log.csv
      from (s)  to (s)  verdict   detail
             0      12  coast 1   plain, outbound on strip, 17.3-19.0 m/s; unpaired: no opposite coast has this setup
            12      14  rejected  motor power
            14      26  coast 2   plain, outbound on strip, 15.6-17.1 m/s; unpaired: no opposite coast has this setup
            26      28  rejected  braking
            28      40  coast 3   plain, outbound on strip, 14.0-15.4 m/s; unpaired: no opposite coast has this setup
            40      42  rejected  pit change, or no setup named
            42      43  rejected  too short
            43      45  rejected  gap in the brake readings
            45    49.5  rejected  too short
          49.5    51.5  rejected  gap in the steering readings
          51.5      55  rejected  too short
            55      57  rejected  gap in the power readings
            57      60  rejected  too short
      """)
  })
}

test "a speed that's frozen for over 5 s is cut out" with scenarios {
  with_site(flat_strip, () => {
    write_file("log.csv", frozen_run().text())
    expect run_coasts("log.csv") == report_without_pairs("""
      Stretches of log.csv
      from (s)  to (s)  verdict   detail
             0      20  coast 1   plain, outbound on strip, 18.7-22.0 m/s; unpaired: no opposite coast has this setup
            20      26  rejected  speed isn't changing
            26      42  coast 2   plain, outbound on strip, 15.8-17.9 m/s; unpaired: no opposite coast has this setup
      """)
  })
}

test "--max-hold sets the longest hold, and has to be above 0" with scenarios {
  with_site(flat_strip, () => {
    write_file("log.csv", frozen_run().text())
    expect run_coasts("log.csv --max-hold 6") == report_without_pairs("""
      Stretches of log.csv
      from (s)  to (s)  verdict  detail
             0      42  coast 1  plain, outbound on strip, 15.8-22.0 m/s; unpaired: no opposite coast has this setup
      """)

    refused = run_coasts("log.csv --max-hold 0")
    expect refused.exit_code == 2 and refused.stdout.is_empty()
    expect refused.stderr.contains("--max-hold: has to be above 0")
  })
}

// The brake is tapped at 12.2 s, and the motor at 25.2 s. No reading of either shows it. A lighter
// tap of the brake at 32.2 s can't be told from noise.
fn tapped_run() -> Draft {
  var draft = strip.draft_by([outbound(0, 40, 22.0, 50.0)], 20, car => car.slowing())
  for edit row in draft.rows {
    if row.channel != "speed" { continue }
    change = [(12.2, -0.8), (25.2, 0.9), (32.2, -0.5)].sum(((start, whole)) => {
      whole * ((F64(row.time) - start) / 0.4).clamp(0.0, 1.0)
    })

    row.value = (row.number() + change).to_fixed(3)
  }

  draft
}

test "braking or power that falls between its own readings is cut out" with scenarios {
  with_site(flat_strip, () => {
    write_file("log.csv", tapped_run().text())
    expect run_coasts("log.csv") == report_without_pairs("""
      Stretches of log.csv
      from (s)  to (s)  verdict   detail
             0      12  coast 1   plain, outbound on strip, 20.0-22.0 m/s; unpaired: no opposite coast has this setup
            12      13  rejected  speed changes too fast for a coast
            13      25  coast 2   plain, outbound on strip, 17.2-19.0 m/s; unpaired: no opposite coast has this setup
            25      26  rejected  speed changes too fast for a coast
            26      40  coast 3   plain, outbound on strip, 15.7-18.0 m/s; unpaired: no opposite coast has this setup
      """)
  })
}

test "a position that wraps at the end of a lap doesn't turn its coast round" with scenarios {
  rolls = [outbound(0, 42, 22.0, 1200.0), outbound(100, 42, 22.0, 400.0)]
  var draft = strip.draft(rolls, has_halves: true)
  draft.convert("position", position => position.floor_mod(1600.0))
  with_site(Site { road_text: "section,position,elevation\nlap,0,20\nlap,1600,20\n" }, () => {
    write_file("log.csv", draft.text())
    expect run_coasts("log.csv") == report_without_pairs("""
      Stretches of log.csv
      from (s)  to (s)  verdict   detail
             0      19  coast 1   plain, outbound on lap, 18.9-22.0 m/s; unpaired: no opposite coast has this setup
            19      20  rejected  sudden jump in position
            20      42  coast 2   plain, outbound on lap, 15.8-18.7 m/s; unpaired: no opposite coast has this setup
            42     100  rejected  gap in the speed readings
           100     142  coast 3   plain, outbound on lap, 15.8-22.0 m/s; unpaired: no opposite coast has this setup
      """)
  })
}

test "a position or a fix that leaps along the road is cut out" with scenarios {
  // The position at 18 s is 91 m on from the one before, and only 53 m from the one after.
  var log = changed(brisk_run(32), [("position", 18, "490")])
  log.convert("position", position => position.round())
  gps = changed(strip.draft([inbound(0, 28, 18.0, 950.0)], has_halves: true), [
    ("position", 14, "511"),
  ])
  runway = tracks.arc(0.0)
  with_site(runway.site(), () => {
    write_file("log.csv", log.text())
    write_file("gps.csv", runway.follow(gps).text())
    expect run_coasts("log.csv gps.csv") == report_without_pairs("""
      Stretches of log.csv
      from (s)  to (s)  verdict   detail
             0      17  coast 1   plain, outbound on strip, 19.2-22.0 m/s; unpaired: no opposite coast has this setup
            17      18  rejected  sudden jump in position
            18      32  rejected  speed and position disagree about the distance

      Stretches of gps.csv
      from (s)  to (s)  verdict   detail
             0      13  coast 1   plain, inbound on strip, 16.3-18.0 m/s; unpaired: no opposite coast has this setup
            13      15  rejected  sudden jump in position
            15      28  coast 2   plain, inbound on strip, 14.6-16.1 m/s; unpaired: no opposite coast has this setup
      """)
  })
}
