// Words the results for a terminal.
import printf
import unicode
import ./channel { Seconds }
import ./coasts { Coast, Range, Reason }
import ./criteria { Criteria }
import ./estimates { Figure, Shortfall }
import ./findings { Finding }
import ./logbook { Logbook }
import ./pairs { Miss }
import ./sessions { Session }

// Times are given exactly, so that they can be looked up in the log.
fn seconds_text(seconds: Seconds) -> Text { seconds.text().without_trailing_zeros() }

fn speeds_text(speeds: Range) -> Text { "{speeds.low.to_fixed(1)}-{speeds.high.to_fixed(1)} m/s" }

fn reason_text(reason: Reason) -> Text {
  match reason {
    :blocked(:gap(sensor)) => "gap in the {sensor.name} readings"
    :blocked(:pit_change) => "pit change, or no setup named"
    :blocked(:motor_power) => "motor power"
    :blocked(:braking) => "braking"
    :blocked(:turning) => "turning"
    :blocked(:too_slow) => "too slow"
    :blocked(:off_road) => "too far from the road"
    :blocked(:off_section) => "not within one road section"
    :blocked(:position_jump) => "sudden jump in position"
    :blocked(:speed_jump) => "sudden jump in speed"
    :blocked(:stuck_position) => "position isn't changing"
    :blocked(:stuck_speed) => "speed isn't changing"
    :blocked(:unread_tap) => "speed changes too fast for a coast"
    :too_short => "too short"
    :distance_mismatch => "speed and position disagree about the distance"
  }
}

fn coast_text(coast: Coast) -> Text {
  "{coast.setup}, {coast.direction.name} on {coast.section}, {speeds_text(coast.speeds)}"
}

fn miss_text(miss: Miss) -> Str {
  match miss {
    :no_opposite => "no opposite coast has this setup"
    :other_road => "no opposite coast covers this piece of road"
    :other_speeds => "no opposite coast shares enough of its speeds"
    :too_long_apart => "no matching coast is near enough in time"
    :bend => "the road bends too much"
    :partners_taken => "every matching coast is in another pair"
  }
}

fn pairing_text(session: Session, coast: Size) -> Text {
  pair = session.pairs.first_where(pair => pair.has(coast))
    else return "unpaired: {miss_text(session.misses[coast])}"
  partner = if pair.first == coast { pair.second } else { pair.first }
  "paired with coast {partner + 1}"
}

fn stretches_table(session: Session) -> Text {
  var rows: List<List<Text>> = [["from (s)", "to (s)", "verdict", "detail"]], coast_count = 0
  for stretch in session.stretches {
    span = stretch.span()
    times: List<Text> = [seconds_text(span.from), seconds_text(span.to)]
    match stretch {
      :accepted(coast) => {
        detail = "{coast_text(coast)}; {pairing_text(session, coast_count)}"
        coast_count += 1
        rows.push(times + ["coast {coast_count}", detail])
      }
      :rejected(_, reason) => rows.push(times + ["rejected", reason_text(reason)])
    }
  }

  unicode.format_table(rows, [:right, :right])
}

// Rounding first keeps a calm from reading as -0.0.
fn wind_text(wind: F64) -> Text { wind.round_to(1).to_fixed(1) }

fn pairs_table(sessions: [Session], findings: [Finding]) -> Text {
  var rows: List<List<Text>> = [
    ["setup", "log", "coasts", "section", "shared speeds", "wind (m/s)"],
  ]
  for finding in findings {
    for i, item in finding.evidence {
      rows.push([
        finding.setup,
        sessions[item.session].name,
        "{item.pair.first + 1} and {item.pair.second + 1}",
        item.section,
        speeds_text(item.measurement.speeds),
        if finding.outcome is :estimated(estimate) { wind_text(estimate.winds[i]) } else { "" },
      ])
    }
  }

  if rows.size == 1 { return "none\n" }
  unicode.format_table(rows, [:left, :left, :left, :left, :right, :right])
}

// The margin is rounded up, so that it never reads as smaller than it is.
fn figure_text(figure: Figure, places: Int) -> Text {
  scale = 10.0.powi(places)
  "{figure.value.to_fixed(places)} ± {((figure.margin * scale).ceil() / scale).to_fixed(places)}"
}

fn shortfall_text(shortfall: Shortfall, criteria: Criteria) -> Text {
  match shortfall {
    :too_few_pairs => "it needs {criteria.min_pairs} pairs"
    :too_few_runs(runs) => "it needs {criteria.min_pairs} runs each way, and has {runs}"
    :narrow_speeds(span) => {
      // It mustn't be rounded up to the limit that it missed.
      nearest = span.round_to(2)
      shown = if nearest < criteria.min_span { nearest } else { nearest - 0.01 }
      "its speeds span {shown.to_fixed(2)} m/s, and it needs {criteria.min_span}"
    }
    :implausible => "no positive resistances and steady winds fit its pairs"
    :too_uncertain => "the margin of error is over {criteria.max_margin}%"
    :strong_wind => "the wind is too strong for its speeds"
  }
}

fn estimates_table(findings: [Finding], criteria: Criteria) -> Text {
  var rows: List<List<Text>> = [["setup", "pairs", "rolling (Crr)", "air (CdA, m²)"]]
  for finding in findings {
    cells: List<Text> = match finding.outcome {
      :estimated(estimate) => [figure_text(estimate.crr, 5), figure_text(estimate.cda, 4)]
      :withheld(shortfall) => ["-", "-", "no estimate: {shortfall_text(shortfall, criteria)}"]
    }

    rows.push([finding.setup, "{finding.evidence.size}"] + cells)
  }

  unicode.format_table(rows, [:left, :right])
}

// The estimates come last, where they're still on the screen after a long list of stretches.
pub fn render(logbook: Logbook, findings: [Finding], criteria: Criteria) -> Text {
  // Whatever main does, no estimate is reported unless it has enough pairs and runs of its own.
  proved require every finding in findings {
    finding.has_own_pairs(logbook.sessions)
      and if finding.outcome is :estimated(_) { finding.has_enough(logbook.sessions, criteria) }
  }

  proved require findings.all_distinct(finding => finding.setup)

  sessions = logbook.sessions
  var parts = sessions.map(session => {
    name = printf.replace_control_chars(session.name)
    dropped = if session.spikes_dropped is some(count) { "Spikes dropped: {count}\n" } else { "" }
    "Stretches of {name}\n{stretches_table(session)}{dropped}"
  })

  parts.push("Pairs\n{pairs_table(sessions, findings)}")
  parts.push("Estimates, with 95% margins\n{estimates_table(findings, criteria)}")
  parts.join("\n")
}
