// Words the results for a terminal.
import printf
import unicode
import ./analysis { Session }
import ./channel { Seconds }
import ./coasts { Coast, Range, Reason }

// Times are given exactly, so that they can be looked up in the log.
fn seconds_text(seconds: Seconds) -> Text { seconds.text().without_trailing_zeros() }

fn speeds_text(speeds: Range) -> Text { "{speeds.low.to_fixed(1)}-{speeds.high.to_fixed(1)} m/s" }

fn reason_text(reason: Reason) -> Text {
  match reason {
    :blocked(:gap(sensor)) => "gap in the {sensor.name} readings"
    :blocked(:pit_change) => "pit change, or no setup named"
    :blocked(:motor_power) => "motor power"
    :blocked(:braking) => "braking"
    :blocked(:turning) => "turning"
    :blocked(:too_slow) => "too slow"
    :blocked(:off_section) => "not within one road section"
    :blocked(:speed_jump) => "sudden jump in speed"
    :too_short => "too short"
    :distance_mismatch => "speed and position disagree about the distance"
  }
}

fn coast_text(coast: Coast) -> Text {
  "{coast.setup}, {coast.direction.name} on {coast.section}, {speeds_text(coast.speeds)}"
}

fn stretches_table(session: Session) -> Text {
  var rows: List<List<Text>> = [["from (s)", "to (s)", "verdict", "detail"]], coast_count = 0
  for stretch in session.stretches {
    span = stretch.span()
    times: List<Text> = [seconds_text(span.from), seconds_text(span.to)]
    match stretch {
      :accepted(coast) => {
        coast_count += 1
        rows.push(times + ["coast {coast_count}", coast_text(coast)])
      }
      :rejected(_, reason) => rows.push(times + ["rejected", reason_text(reason)])
    }
  }

  unicode.format_table(rows, [:right, :right])
}

pub fn render(sessions: [Session]) -> Text {
  var parts = List<Text>()
  for session in sessions {
    name = printf.replace_control_chars(session.name)
    parts.push("Stretches of {name}\n{stretches_table(session)}")
  }

  parts.join("\n")
}
