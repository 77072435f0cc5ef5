// These tests run the real main on a simulated machine. Those about its options and files are here,
// and the rest are in command/, by subject.
import server/scenarios { CommandResult, run_command, write_file }
import ./fixtures { Draft, Site, straight }
import ./strip { brisk_run, flat_strip, inbound, outbound }
import ./tracks { bend, kinks }

pub fn with_site(site: Site, scene: fn()) {
  files = [("road.csv", site.road_text.bytes), ("setups.csv", site.setups_text.bytes)]
  scenarios.run(main, autostart: false, files: files, scene)
}

// Runs the command with the site's road and setups.
pub fn run_coasts(arguments: Str) -> CommandResult {
  run_command("{arguments} --road road.csv --setups setups.csv")
}

pub fn full_report(lines: Str) -> CommandResult { CommandResult { stdout: "{lines}\n" } }

// The whole report, for logs that have these stretches and no pairs.
pub fn report_without_pairs(stretches: Str) -> CommandResult {
  full_report("""
    {stretches}

    Pairs
    none

    Estimates, with 95% margins
    setup   pairs  rolling (Crr)  air (CdA, m²)
    plain       0  -              -              no estimate: it needs 3 pairs
    faired      0  -              -              no estimate: it needs 3 pairs
    """)
}

pub fn summary_of(arguments: Str) -> Text {
  (_, some(summary)) =
    run_coasts(arguments).stdout.cut_text("Pairs\n") else panic("expected a report")
  summary
}

pub fn refusal(message: Str) -> CommandResult {
  CommandResult { exit_code: 2, stderr: "coasts: {message}\n" }
}

test "options change the criteria, and are checked" with scenarios {
  with_site(straight, () => {
    write_file("day.csv", Draft().text())
    expect run_coasts("day.csv --min-speed 25").stdout.contains("too slow")
    expect run_coasts("day.csv --max-gap 0.75").stdout.contains("gap in the position")

    refused = run_coasts("day.csv --max-gap 0")
    expect refused.exit_code == 2 and refused.stderr.contains("--max-gap: has to be above 0")
    expect run_coasts("").exit_code == 2

    for fixed in ["--top-speed", "--max-drift"] {
      expect run_coasts("day.csv {fixed} 1").stderr.contains("unknown option {fixed}")
    }
  })
}

test "--max-offset has to be above 0" with scenarios {
  with_site(straight, () => {
    refused = run_coasts("day.csv --max-offset {each("0", "-1")}")
    expect refused.exit_code == 2 and refused.stderr.contains("--max-offset: has to be above 0")
  })
}

test "--drop-spikes takes no value, is in the help, and counts even 0" with scenarios {
  with_site(straight, () => {
    write_file("day.csv", Draft().text())
    plain = run_coasts("day.csv").stdout
    expect run_coasts("--drop-spikes day.csv")
      == CommandResult { stdout: plain.replace("\n\nPairs", "\nSpikes dropped: 0\n\nPairs") }
    expect run_coasts("day.csv --drop-spikes=2").exit_code == 2
    expect run_command("--help").stdout.contains("--drop-spikes")
  })
}

test "a bad file is named, and nothing is reported" with scenarios {
  with_site(straight, () => {
    write_file("day.csv", Draft().text())
    write_file("bad.csv", "time,channel,value\n0,speed,fast\n")
    expect run_coasts("day.csv bad.csv")
      == refusal("bad.csv:2: the value should be a number, but is \"fast\"")
    expect run_coasts("lost.csv") == refusal("lost.csv: no such file or folder")
    expect run_coasts("road.csv") == refusal("road.csv: the first row has no column named time")
  })
}

test "a spike that's out of order still gets its log refused" with scenarios {
  with_site(straight, () => {
    write_file("day.csv", Draft().text().replace("\n0.500000,speed", "\n0,speed,0\n0.5,speed"))
    expect run_coasts("day.csv --drop-spikes")
      == refusal("day.csv:8: the time isn't after that of the last speed row")
  })
}

test "a road with positions has its coordinates checked only for a log of fixes" with scenarios {
  with_site(straight, () => {
    write_file("day.csv", Draft().text())
    write_file("gps.csv", Draft().with_fixes().text())
    before = run_coasts("day.csv")
    write_file(
      "road.csv",
      """
        section,position,elevation,latitude,longitude
        straight,0,0,0,30
        straight,2000,0,north,30
        """,
    )
    expect before.exit_code == 0 and run_coasts("day.csv") == before
    expect run_coasts("day.csv gps.csv")
      == refusal("road.csv:3: the latitude should be a number, but is \"north\"")
  })
}

test "a road's bad coordinates are reported in the turn of the first log of fixes" with scenarios {
  road_text = """
    section,position,elevation,latitude,longitude
    strip,0,20,-34.9,138.6
    strip,1000,20,south,138.61
    """
  gps = kinks.follow(strip.draft([inbound(0, 12, 18.0, 950.0)], has_halves: true))
  bad_road = refusal("road.csv:3: the latitude should be a number, but is \"south\"")
  with_site(Site { road_text }, () => {
    write_file("log.csv", brisk_run(24).text())
    write_file("gps.csv", gps.text())
    expect run_coasts("log.csv gps.csv") == bad_road
    expect run_coasts("gps.csv lost.csv") == bad_road
    expect run_coasts("lost.csv gps.csv") == refusal("lost.csv: no such file or folder")
    expect run_coasts("log.csv log.csv gps.csv") == refusal("log.csv: repeats a coast from log.csv")

    write_file("setups.csv", "setup\n")
    expect run_coasts("gps.csv") == refusal("setups.csv: the first row has no column named mass")
  })
}

test "a log of fixes is refused if the road has no coordinates" with scenarios {
  with_site(flat_strip, () => {
    write_file("log.csv", bend.follow(strip.draft([outbound(0, 40, 22.0, 50.0)])).text())
    expect run_coasts("log.csv")
      == refusal("log.csv: its fixes need rows with latitude and longitude in road.csv")
  })
}
