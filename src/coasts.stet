// Decides which parts of a log are coasts that can be measured, and says why the rest aren't.
import ./channel { Reading, Span, Time }
import ./criteria { Criteria }
import ./logs { TestLog }
import ./road { Section }
import ./segments {
  Obstacle, Segment, has_fixes_on, is_clean, is_fast_enough, is_sound, is_steady, shows, stays_on,
}

// How far the change in position may differ from the distance that the speeds add up to, as a
// share of that distance. It catches a speed that's logged in km/h, or a position in feet.
const max_distance_error = 0.1

pub data Range { low: F64, high: F64 }

pub fn Range.width(self) -> F64 { @high - @low }

// The result's width is negative if the ranges are apart.
pub fn Range.overlap(self, other: Range) -> Range {
  Range { low: max(@low, other.low), high: min(@high, other.high) }
}

pub fn Range.hull(self, other: Range) -> Range {
  Range { low: min(@low, other.low), high: max(@high, other.high) }
}

// Outbound is towards higher positions.
pub type Direction = outbound | inbound

pub data Point {
  time: Time,     // of the speed reading
  elapsed: F64,   // s since the coast began
  speed: F64,     // m/s
  position: F64,  // metres along the road
  climb: F64,     // metres gained for each metre rolled since the point before
}

pub data Coast {
  span: Span,
  setup: Text,
  section: Text,
  direction: Direction,
  speeds: Range,
  positions: Range,
  points: List<Point>,
  position_readings: List<Reading>,  // those taken during the span. A point's is interpolated.
}

pub type Reason = blocked(Obstacle) | too_short | distance_mismatch
pub type Stretch = accepted(Coast) | rejected(Span, Reason)

pub fn Stretch.span(self) -> Span {
  match self {
    :accepted(coast) => coast.span
    :rejected(span, _) => span
  }
}

pub fn Stretch.coast(self) -> Coast? {
  if self is :accepted(coast) { coast } else { none }
}

// The points rise in time, from the start of the coast to its end, as do the position readings.
pub spec fn Coast.is_in_order(self) -> Bool {
  @points.size >= 2
    and @points[0].time == @span.from
    and @points[@points.size - 1].time == @span.to
    and (every j in 0..@points.size {
      every i in 0..j { @points[i].time < @points[j].time }
    })
    and every j in 0..@position_readings.size {
      every i in 0..j { @position_readings[i].time < @position_readings[j].time }
    }
}

// The points are the log's speed readings during the coast, each with the position at its time.
spec fn Coast.has_points_of(self, log: TestLog) -> Bool {
  (every point in @points {
    (any reading in log.speed.readings {
      reading.time == point.time and reading.value == point.speed
    })
      and log.position.value_at(point.time) is some(position)
      and identical(position, point.position)
  })
    and every reading in log.speed.readings {
      if @span.from <= reading.time <= @span.to {
        any point in @points { point.time == reading.time }
      }
    }
}

// The position readings are the log's during the coast, all of them and no others.
spec fn Coast.has_position_readings_of(self, log: TestLog) -> Bool {
  (every own in @position_readings {
    @span.from <= own.time <= @span.to and log.position.readings.has(own)
  })
    and every reading in log.position.readings {
      if @span.from <= reading.time <= @span.to { @position_readings.has(reading) }
    }
}

// The range is from the lowest speed that was read during the span to the highest.
pub spec fn has_speeds(log: TestLog, span: Span, speeds: Range) -> Bool {
  readings = log.speed.readings
  (every reading in readings {
    if span.from <= reading.time <= span.to { speeds.low <= reading.value <= speeds.high }
  })
    and (any slow in readings {
      span.from <= slow.time <= span.to and slow.value == speeds.low
    })
    and (any fast in readings {
      span.from <= fast.time <= span.to and fast.value == speeds.high
    })
}

// By the log's positions, the car went from one end of the range to the other, in this direction.
pub spec fn travels(log: TestLog, span: Span, direction: Direction, positions: Range) -> Bool {
  log.position.value_at(span.from) is some(start)
    and log.position.value_at(span.to) is some(end)
    and match direction {
      :outbound => start < end and positions.low == start and positions.high == end
      :inbound => end <= start and positions.low == end and positions.high == start
    }
}

// The coast meets the criteria, and all that pairing goes by is true of the log and the road.
pub spec fn Coast.is_true_to(self, log: TestLog, sections: [Section], criteria: Criteria) -> Bool {
  is_clean(log, @span, @setup, criteria)
    and is_fast_enough(log, @span, criteria)
    and @span.from + criteria.min_duration <= @span.to
    and (any index, section in sections {
      section.name == @section and stays_on(log, @span, section) and has_fixes_on(log, @span, index)
    })
    and has_speeds(log, @span, @speeds)
    and travels(log, @span, @direction, @positions)
    and @has_points_of(log)
    and @has_position_readings_of(log)
    and @is_in_order()
}

// The reason is true of the span. A mismatch in the distance is only tested.
pub spec fn Reason.is_true_of(
  self,
  span: Span,
  log: TestLog,
  sections: [Section],
  criteria: Criteria,
) -> Bool {
  match self {
    :blocked(obstacle) => shows(log, span, obstacle, sections, criteria)
    :too_short => span.to < span.from + criteria.min_duration
    :distance_mismatch => true
  }
}

// The harm, said of the fixes that were taken during a coast: none is away from the section that
// the coast names, or beyond its ends, or a jump from the one before.
pub proof fn keeps_to_its_section(
  coast: Coast,
  log: TestLog,
  sections: [Section],
  criteria: Criteria,
) {
  require coast.is_true_to(log, sections, criteria)
  claim every i, placed in log.placements {
    time = log.position.readings[i].time
    if coast.span.from <= time <= coast.span.to {
      sections.get(placed.section)?.name == coast.section
        and placed.offset <= criteria.max_offset
        and not placed.is_beyond
        and (time == coast.span.from
          or (i > 0 and is_steady(log.placements[i - 1], placed, criteria)))
    }
  }
}

fn distance_rolled(points: [Point]) -> F64 {
  var distance = 0.0
  for i in 1..points.size {
    (before, after) = (points[i - 1], points[i])
    distance += (before.speed + after.speed) / 2.0 * (after.elapsed - before.elapsed)
  }

  distance
}

fn trace_coast(log: TestLog, span: Span, setup: Str, section: Section) -> Coast {
  proved require log.speed.reads_at(span.from), log.speed.reads_at(span.to)
  proved require every time in [span.from, span.to] {
    log.position.value_at(time) is some(position) and not position.is_nan()
  }

  claim result.span == span and result.setup == setup and result.section == section.name
  claim result.is_in_order() and result.has_points_of(log) and result.has_position_readings_of(log)
  claim has_speeds(log, span, result.speeds)
  claim travels(log, span, result.direction, result.positions)

  readings = log.speed.around(span)
  prove every reading in readings { span.from <= reading.time <= span.to }
  prove readings.size >= 2
    and readings[0].time == span.from
    and readings[readings.size - 1].time == span.to
  positions = readings.map(reading => {
    log.position.value_at(reading.time) else panic("a rolling car has a position")
  })

  (start, end) = (positions[0], positions[positions.size - 1])
  (direction, sign) = if start < end {
    (Direction.outbound, 1.0)
  } else {
    (Direction.inbound, -1.0)
  }

  var points = List<Point>(), speeds = Range { low: readings[0].value, high: readings[0].value }
  points.reserve(readings.size)
  for i, reading in readings {
    invariant points.size == i
    invariant every k in 0..i {
      points[k].time == readings[k].time
        and identical(points[k].speed, readings[k].value)
        and identical(points[k].position, positions[k])
    }

    invariant every k in 0..i { speeds.low <= readings[k].value <= speeds.high }
    invariant any slow in readings { slow.value == speeds.low }
    invariant any fast in readings { fast.value == speeds.high }

    (time, speed, position) = (reading.time, reading.value, positions[i])
    climb = sign * section.grade_between(positions[max(i - 1, 0)], position)
    points.push(Point { time, elapsed: F64(time - span.from), speed, position, climb })
    speeds = speeds.hull(Range { low: speed, high: speed })
  }

  Coast {
    span,
    setup,
    section: section.name,
    direction,
    speeds,
    positions: Range { low: min(start, end), high: max(start, end) },
    points,
    position_readings: log.position.during(span),
  }
}

// The log has a speed and a position for each end of the coast.
pub spec fn Coast.has_ends_in(self, log: TestLog) -> Bool {
  every time in [@span.from, @span.to] {
    log.speed.reads_at(time)
      and log.position.value_at(time) is some(position)
      and not position.is_nan()
  }
}

// Returns the coast with all of this log's speed readings, including any that were dropped from it.
pub fn Coast.as_read(self, log: TestLog, sections: [Section]) -> Coast {
  proved require @has_ends_in(log)
  claim result.is_in_order()

  section = sections.first_where(section => section.name == @section)
    else panic("a coast is on one of the sections")
  trace_coast(log, @span, @setup, section)
}

fn review(log: TestLog, segment: Segment, sections: [Section], criteria: Criteria) -> Stretch {
  proved require is_sound(log, segment, sections, criteria)
  claim result.span() == segment.span
  claim if result is :accepted(_) { segment.state is :rolling(..) }
  claim if result is :accepted(coast) { coast.is_true_to(log, sections, criteria) }
  claim if result is :rejected(span, reason) { reason.is_true_of(span, log, sections, criteria) }

  span = segment.span
  match segment.state {
    :blocked(obstacle) => :rejected(span, :blocked(obstacle))
    :rolling(..) if span.duration() < criteria.min_duration => :rejected(span, :too_short)
    :rolling(setup, section) => {
      coast = trace_coast(log, span, setup, sections[section])
      rolled = distance_rolled(coast.points)
      is_consistent = (coast.positions.width() / rolled - 1.0).abs() <= max_distance_error
      if is_consistent { :accepted(coast) } else { :rejected(span, :distance_mismatch) }
    }
  }
}

// Stretches that meet end to end leave out no moment between the first's start and the last's end.
proof fn none_left_out(stretches: [Stretch], moment: Time) {
  require every i in 1..stretches.size { stretches[i - 1].span().to == stretches[i].span().from }
  claim if stretches.size > 0
      and stretches[0].span().from <= moment < stretches[stretches.size - 1].span().to {
    any stretch in stretches { stretch.span().has(moment) }
  }

  if stretches.size > 1 { none_left_out(stretches[..stretches.size - 1], moment) }
}

// Returns the whole log as stretches, in order of time.
pub fn find(log: TestLog, sections: [Section], criteria: Criteria) -> List<Stretch> {
  claim every stretch in result {
    if stretch is :accepted(coast) { coast.is_true_to(log, sections, criteria) }
  }

  claim every stretch in result {
    if stretch is :rejected(span, reason) { reason.is_true_of(span, log, sections, criteria) }
  }

  // The harm, said without `is_clean`: no reading taken during a coast shows power or braking.
  claim every stretch in result {
    if stretch is :accepted(Coast { span, .. }) {
      (every power in log.power.readings {
        if span.from <= power.time <= span.to { power.value.abs() <= criteria.power_noise }
      })
        and (every brake in log.brake.readings {
          if span.from <= brake.time <= span.to { brake.value == 0.0 }
        })
    }
  }

  claim every i in 1..result.size { result[i - 1].span().to == result[i].span().from }

  // Each moment from the log's first reading up to its last is in a stretch, and in only one.
  claim every span: Span {
    if log.reads_at(span.from) and log.reads_at(span.to) {
      every moment: Time {
        if span.has(moment) {
          any stretch in result { stretch.span().has(moment) }
        }
      }
    }
  }

  claim every j in 0..result.size {
    every i in 0..j { result[i].span().to <= result[j].span().from }
  }

  // No stretch goes beyond the log.
  claim every stretch in result {
    log.reads_at(stretch.span().from) and log.reads_at(stretch.span().to)
  }

  stretches =
    segments.split(log, sections, criteria).map(segment => review(log, segment, sections, criteria))
  prove every moment: Time {
    if stretches.size > 0
        and stretches[0].span().from <= moment < stretches[stretches.size - 1].span().to {
      any stretch in stretches { stretch.span().has(moment) }
    }
  } by {
    // By induction, since each stretch begins where the one before ends.
    none_left_out(stretches, moment)
  }

  stretches
}

pub fn accepted(stretches: [Stretch]) -> List<Coast> {
  proved require every j in 0..stretches.size {
    every i in 0..j { stretches[i].span().to <= stretches[j].span().from }
  }

  claim identical(result, stretches.filter_map(stretch => stretch.coast()))
  claim every j in 0..result.size {
    every i in 0..j { result[i].span.to <= result[j].span.from }
  }

  stretches.filter_map(stretch => stretch.coast())
}
