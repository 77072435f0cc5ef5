// Which logs the command refuses as copies.
import server/scenarios { write_file }
import ../channel { Seconds }
import ../fixtures { Draft, Row, changed, keep_times }
import ../main { refusal, report_without_pairs, run_coasts, with_site }
import ../simulator { Car, hill, there_and_back }
import ../strip { brisk_run, bumpy_run, flat_strip, frozen_run, outbound }
import ../tracks { bend }

test "a log can't be counted twice, even in part" with scenarios {
  with_site(hill, () => {
    write_file("day.csv", Car {}.log_text(there_and_back([25.0, 19.0])))
    write_file("noon.csv", Car {}.log_text(there_and_back([25.0])))
    expect run_coasts("day.csv day.csv") == refusal("day.csv: repeats a coast from day.csv")
    expect run_coasts("day.csv noon.csv") == refusal("noon.csv: repeats a coast from day.csv")
  })
}

test "one pair of runs can't count as three, by way of copies with their ends cut off"
    with scenarios {
  day = Car {}.log_text(there_and_back([25.0]))
  with_site(hill, () => {
    write_file("day.csv", day)
    write_file("a.csv", keep_times(day, time => 2.0 <= time <= 350.0))
    write_file("b.csv", keep_times(day, time => 4.0 <= time <= 347.0))
    expect run_coasts("day.csv a.csv b.csv") == refusal("a.csv: repeats a coast from day.csv")
    expect run_coasts("b.csv a.csv") == refusal("a.csv: repeats a coast from b.csv")
  })
}

test "one pair of runs can't count as three, by way of copies with a new clock and a lost row"
    with scenarios {
  day = Car {}.log_text(there_and_back([25.0]))
  with_site(hill, () => {
    write_file("day.csv", day)
    for (name, delay, lost) in [("a.csv", 1000.0, 20.0), ("b.csv", 2000.0, 40.0)] {
      rows = keep_times(day, time => time != lost and time != lost + 300.0).lines().map(row => {
        (first, some(rest)) = row.cut(',') else panic("a row has three cells")
        if first.to_float() is some(time) { "{time + delay},{rest}" } else { "{row}" }
      })

      write_file(name, rows.join("\n"))
    }

    expect run_coasts("day.csv a.csv b.csv") == refusal("a.csv: repeats a coast from day.csv")
  })
}

test "a copy with a restarted clock is refused, though its times have nine decimals"
    with scenarios {
  var draft = strip.draft_by([outbound(0, 30, 22.0, 50.0)], 20, car => car.slowing())
  for edit row in draft.rows {
    if row.channel == "position" { row.time += 0.03 }
  }

  with_site(flat_strip, () => {
    write_file("one.csv", draft.fine_text())
    write_file("two.csv", draft.fine_text(each<fixtures.FineSeconds>(-5, -5.0000005)))
    expect run_coasts("one.csv two.csv") == refusal("two.csv: repeats a coast from one.csv")
  })
}

test "a trimmed copy of a log of fixes is refused, though it has a new clock" with scenarios {
  draft = bend.follow(strip.draft([outbound(0, 40, 22.0, 50.0)]))
  with_site(bend.site(), () => {
    write_file("one.csv", draft.text())
    write_file("two.csv", draft.part(10, 40).delayed(-10).text())
    expect run_coasts("one.csv two.csv") == refusal("two.csv: repeats a coast from one.csv")
  })
}

test "a copy that begins within a freeze, by a new clock, is refused" with scenarios {
  // Only 4 s of the freeze are left, so the copy has a coast that mostly isn't one in the log.
  with_site(flat_strip, () => {
    write_file("log.csv", frozen_run().text())
    write_file("cut.csv", frozen_run().part(22, 33).delayed(-22).text())
    expect run_coasts("log.csv cut.csv") == refusal("cut.csv: repeats a coast from log.csv")
  })
}

test "a copy with a new clock is refused, though two leaps leave its original no coast"
    with scenarios {
  original = changed(brisk_run(24), [("position", 8, "420.3"), ("position", 16, "580")])
  with_site(flat_strip, () => {
    write_file("one.csv", original.text())
    write_file("two.csv", brisk_run(24).delayed(1000).text())
    expect run_coasts("one.csv two.csv") == refusal("two.csv: repeats a coast from one.csv")
  })
}

test "a copy is refused, though dropping a spike leaves its original no coast" with scenarios {
  // After the spike, the positions run too fast for the speeds.
  var original = strip.draft([outbound(0, 36, 20.0, 50.0)], has_halves: true)
  original.set("speed", 15, "0")
  original.convert("position", position => position + max(position - 333.0, 0.0) / 2.0)
  with_site(flat_strip, () => {
    write_file("one.csv", original.text())
    write_file("two.csv", original.part(0, 14).text())
    expect run_coasts("one.csv two.csv --drop-spikes")
      == refusal("two.csv: repeats a coast from one.csv")
  })
}

test "a log is a copy of its twin whose spikes were deleted by hand" with scenarios {
  var edited = bumpy_run()
  edited.erase("speed", 8, 8)
  edited.erase("steering", 17, 17)
  with_site(flat_strip, () => {
    write_file("raw.csv", bumpy_run().text())
    write_file("edited.csv", edited.text())
    expect run_coasts("raw.csv edited.csv --drop-spikes")
      == refusal("edited.csv: repeats a coast from raw.csv")
  })
}

// The speed is read in steps of 0.25 m/s.
fn coarse_run(setup: Str, positions: [Int]) -> Draft {
  var rows: List<Row> = [Row { time: 0, channel: "setup", value: setup }]
  for second, position in positions {
    rows.append(strip.rows_at(Seconds(second), "{20.0 - F64(second / 3) / 4.0}", "{position}"))
  }

  Draft { rows }
}

const steady_positions = [50, 69, 88, 107, 126, 145, 164, 183, 202, 221, 240, 259, 278]

test "coarse logs with the same speeds aren't copies for sharing one position" with scenarios {
  others = [53, 71, 91, 108, 128, 146, 164, 182, 201, 219, 239, 256, 276]
  with_site(flat_strip, () => {
    write_file("one.csv", coarse_run("plain", steady_positions).text())
    write_file("two.csv", coarse_run("faired", others).text())
    expect run_coasts("one.csv two.csv") == report_without_pairs("""
      Stretches of one.csv
      from (s)  to (s)  verdict  detail
             0      12  coast 1  plain, outbound on strip, 19.0-20.0 m/s; unpaired: no opposite coast has this setup

      Stretches of two.csv
      from (s)  to (s)  verdict  detail
             0      12  coast 1  faired, outbound on strip, 19.0-20.0 m/s; unpaired: no opposite coast has this setup
      """)
  })
}

test "a coarse copy that lost every other position is refused" with scenarios {
  var thinned = coarse_run("faired", steady_positions)
  for second in 1..12 by 2 { thinned.erase("position", Seconds(second), Seconds(second)) }
  with_site(flat_strip, () => {
    write_file("one.csv", coarse_run("plain", steady_positions).text())
    write_file("two.csv", thinned.text())
    expect run_coasts("one.csv two.csv --max-gap 2")
      == refusal("two.csv: repeats a coast from one.csv")
  })
}
