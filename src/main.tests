// These tests run the real main on a simulated machine.
import server/scenarios { CommandResult, run_command, write_file }
import ./fixtures { Draft, road_text, setups_text }

const inputs = "--road road.csv --setups setups.csv"

fn with_tool(scene: fn()) {
  files = [("road.csv", road_text), ("setups.csv", setups_text)]
  scenarios.run(main, autostart: false, files: files.map(x => (x.0, x.1.bytes)), scene)
}

fn refusal(message: Str) -> CommandResult {
  CommandResult { exit_code: 2, stderr: "coasts: {message}\n" }
}

test "the report lists every stretch" with scenarios {
  var draft = Draft()
  draft.set("power", 5, "800")
  draft.set("brake", 30, "1")
  draft.erase("steering", 58, 60)
  with_tool(() => {
    write_file("day.csv", draft.text())
    expect run_command("day.csv {inputs}") == CommandResult {
      stdout: """
        Stretches of day.csv
        from (s)  to (s)  verdict   detail
               0       4  rejected  too short
               4       6  rejected  motor power
               6    29.5  coast 1   bare, outbound on straight, 17.1-19.4 m/s
            29.5    30.5  rejected  braking
            30.5      57  coast 2   bare, outbound on straight, 14.3-16.9 m/s
              57      60  rejected  gap in the steering readings

        """,
    }
  })
}

test "options change the criteria, and are checked" with scenarios {
  with_tool(() => {
    write_file("day.csv", Draft().text())
    expect run_command("day.csv {inputs} --min-speed 25").stdout.contains("too slow")
    expect run_command("day.csv {inputs} --max-gap 0.75").stdout.contains("gap in the position")

    refused = run_command("day.csv {inputs} --max-gap 0")
    expect refused.exit_code == 2 and refused.stderr.contains("--max-gap: has to be above 0")
    expect run_command(inputs).exit_code == 2
  })
}

test "a bad file is named, and nothing is reported" with scenarios {
  with_tool(() => {
    write_file("day.csv", Draft().text())
    write_file("bad.csv", "time,channel,value\n0,speed,fast\n")
    expect run_command("day.csv bad.csv {inputs}")
      == refusal("bad.csv:2: the value should be a number, but is \"fast\"")
    expect run_command("lost.csv {inputs}") == refusal("lost.csv: no such file or folder")
    expect run_command("road.csv {inputs}")
      == refusal("road.csv: the first row has no column named time")
  })
}
