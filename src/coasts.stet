// Decides which parts of a log are coasts that can be measured, and says why the rest aren't.
import ./channel { Span, Time }
import ./criteria { Criteria }
import ./logs { TestLog }
import ./road { Section }
import ./segments { Obstacle, Segment, is_clean }

// How far the change in position may differ from the distance that the speeds add up to, as a
// share of that distance. It catches a speed that's logged in km/h, or a position that has frozen.
const max_distance_error = 0.1

pub data Range { low: F64, high: F64 }

pub fn Range.width(self) -> F64 { @high - @low }

// The result's width is negative if the ranges are apart.
pub fn Range.overlap(self, other: Range) -> Range {
  Range { low: max(@low, other.low), high: min(@high, other.high) }
}

pub fn Range.hull(self, other: Range) -> Range {
  Range { low: min(@low, other.low), high: max(@high, other.high) }
}

// Outbound is towards higher positions.
pub type Direction = outbound | inbound

pub data Point {
  time: Time,     // of the speed reading
  elapsed: F64,   // s since the coast began
  speed: F64,     // m/s
  position: F64,  // metres along the road
  climb: F64,     // metres gained for each metre rolled since the point before
}

pub data Coast {
  span: Span,
  setup: Text,
  section: Text,
  direction: Direction,
  speeds: Range,
  positions: Range,
  points: List<Point>,
}

pub type Reason = blocked(Obstacle) | too_short | distance_mismatch
pub type Stretch = accepted(Coast) | rejected(Span, Reason)

pub fn Stretch.span(self) -> Span {
  match self {
    :accepted(coast) => coast.span
    :rejected(span, _) => span
  }
}

fn distance_rolled(points: [Point]) -> F64 {
  var distance = 0.0
  for i in 1..points.size {
    (before, after) = (points[i - 1], points[i])
    distance += (before.speed + after.speed) / 2.0 * (after.elapsed - before.elapsed)
  }

  distance
}

// The span has to be that of a rolling segment, which begins and ends on a speed reading.
fn trace_coast(log: TestLog, span: Span, setup: Str, section: Section) -> Coast {
  claim result.span == span and result.setup == setup and result.section == section.name

  readings = log.speed.around(span)
  positions = readings.map(reading => {
    log.position.value_at(reading.time) else panic("a rolling car has a position")
  })

  (start, end) = (positions[0], positions[positions.size - 1])
  (direction, sign) = if start < end {
    (Direction.outbound, 1.0)
  } else {
    (Direction.inbound, -1.0)
  }

  var points = List<Point>(), speeds = Range { low: readings[0].value, high: readings[0].value }
  for i, reading in readings {
    (time, speed, position) = (reading.time, reading.value, positions[i])
    climb = sign * section.grade_between(positions[max(i - 1, 0)], position)
    points.push(Point { time, elapsed: F64(time - span.from), speed, position, climb })
    speeds = speeds.hull(Range { low: speed, high: speed })
  }

  Coast {
    span,
    setup,
    section: section.name,
    direction,
    speeds,
    positions: Range { low: min(start, end), high: max(start, end) },
    points,
  }
}

fn review(log: TestLog, segment: Segment, sections: [Section], criteria: Criteria) -> Stretch {
  claim result.span() == segment.span
  claim if result is :accepted(coast) {
    segment.state is :rolling(setup, _) and coast.setup == setup
  }

  span = segment.span
  match segment.state {
    :blocked(obstacle) => :rejected(span, :blocked(obstacle))
    :rolling(..) if span.duration() < criteria.min_duration => :rejected(span, :too_short)
    :rolling(setup, section) => {
      coast = trace_coast(log, span, setup, sections[section])
      rolled = distance_rolled(coast.points)
      is_consistent = (coast.positions.width() - rolled).abs() <= max_distance_error * rolled
      if is_consistent { :accepted(coast) } else { :rejected(span, :distance_mismatch) }
    }
  }
}

// Returns the whole log as stretches, in order of time.
pub fn find(log: TestLog, sections: [Section], criteria: Criteria) -> List<Stretch> {
  claim every stretch in result {
    if stretch is :accepted(coast) { is_clean(log, coast.span, coast.setup, criteria) }
  }

  // The harm, said without `is_clean`: no reading taken during a coast shows power or braking.
  claim every stretch in result {
    if stretch is :accepted(Coast { span, .. }) {
      (every power in log.power.readings {
        if span.from <= power.time <= span.to { power.value.abs() <= criteria.power_noise }
      })
        and (every brake in log.brake.readings {
          if span.from <= brake.time <= span.to { brake.value == 0.0 }
        })
    }
  }

  claim every i in 1..result.size { result[i - 1].span().to == result[i].span().from }

  segments.split(log, sections, criteria).map(segment => review(log, segment, sections, criteria))
}
