// Cuts a log into segments in which the car rolls freely, and segments in which it doesn't.
//
// Each step from one speed reading to the next is judged alone, and like neighbours are joined.
import ./channel { Reading, Span, Time, is_around, is_fresh, is_quiet, is_unbroken }
import ./criteria { Criteria }
import ./logs { Sensor, TestLog, has_setup }
import ./road { Section }
import ./route { Placement }
import ./taps { Taps, hides_no_tap }

// m/s². Drag and a steep hill together stay under this, so anything more is a glitch or a knock.
const max_coasting_acceleration = 1.5

// No position is out by more than this many metres.
const position_error = 30.0

// m. Rounding mustn't take a change in position that's just at the limit over it.
const tie_margin = 1e-6

// If several of these apply to a step, the first is given.
pub type Obstacle =
  | gap(Sensor)
  | pit_change
  | motor_power
  | braking
  | turning
  | too_slow
  | off_road
  | off_section
  | position_jump
  | speed_jump
  | stuck_position
  | stuck_speed
  | unread_tap

pub type State = rolling(setup: Text, section: Size) | blocked(Obstacle)
pub data Segment { span: Span, state: State }

// The readings have none of the faults that cut a coast, though a jump in speed is left to the
// tests. `is_sound` adds that the car is fast enough, and on one section.
pub spec fn is_clean(log: TestLog, span: Span, setup: Str, criteria: Criteria) -> Bool {
  is_quiet(log.power.readings, span, criteria.power_noise)
    and is_quiet(log.brake.readings, span, 0.0)
    and is_quiet(log.steering.readings, span, criteria.max_steering)
    and is_unbroken(log.speed.readings, span, criteria.max_gap)
    and is_unbroken(log.position.readings, span, criteria.max_gap)
    and is_unbroken(log.power.readings, span, criteria.max_gap)
    and is_unbroken(log.brake.readings, span, criteria.max_gap)
    and is_unbroken(log.steering.readings, span, criteria.max_gap)
    and is_fresh(log.position.readings, span, criteria.max_gap)
    and is_fresh(log.speed.readings, span, criteria.max_hold)
    and has_setup(log.fittings, span, setup)
    and is_near_road(log, span, criteria)
    and has_steady_fixes(log, span, criteria)
    and has_no_leap(log, span, criteria)
    and hides_no_tap(log, span, criteria)
}

// No fix around the span is further than the limit from its nearest point on the road.
pub spec fn is_near_road(log: TestLog, span: Span, criteria: Criteria) -> Bool {
  every i, placement in log.placements {
    if is_around(log.position.readings, i, span) { placement.offset <= criteria.max_offset }
  }
}

// Every fix around the span is nearest to this section, and isn't beyond its ends.
pub spec fn has_fixes_on(log: TestLog, span: Span, section: Int) -> Bool {
  every i, placement in log.placements {
    if is_around(log.position.readings, i, span) {
      placement.section == section and not placement.is_beyond
    }
  }
}

// The position changes by no more than the distance between the fixes and twice the greatest
// offset.
pub spec fn is_steady(before: Placement, after: Placement, criteria: Criteria) -> Bool {
  opaque
  (after.position - before.position).abs()
    <= before.fix.distance_to(after.fix) + 2.0 * criteria.max_offset
}

// That's so of each two neighbouring fixes that have any of the span between them.
pub spec fn has_steady_fixes(log: TestLog, span: Span, criteria: Criteria) -> Bool {
  readings = log.position.readings
  every i in 1..log.placements.size {
    if readings[i - 1].time < span.to and span.from < readings[i].time {
      is_steady(log.placements[i - 1], log.placements[i], criteria)
    }
  }
}

// No two neighbouring positions that have any of the span between them differ by more than 30 m,
// plus what the top speed covers in the longest gap. The 1e-6 allows for rounding.
spec fn has_no_leap(log: TestLog, span: Span, criteria: Criteria) -> Bool {
  readings = log.position.readings
  every i in 1..readings.size {
    if readings[i - 1].time < span.to and span.from < readings[i].time {
      (readings[i].value - readings[i - 1].value).abs()
        <= 30.0 + criteria.top_speed * F64(criteria.max_gap) + 1e-6
    }
  }
}

pub spec fn is_fast_enough(log: TestLog, span: Span, criteria: Criteria) -> Bool {
  every reading in log.speed.readings {
    if span.from <= reading.time <= span.to { reading.value >= criteria.min_speed }
  }
}

// The car was on this section of the road at each speed reading in the span.
pub spec fn stays_on(log: TestLog, span: Span, section: Section) -> Bool {
  every reading in log.speed.readings {
    if span.from <= reading.time <= span.to {
      log.position.value_at(reading.time) is some(position) and section.spans(position)
    }
  }
}

// The log shows the obstacle at some time in the span.
pub spec fn shows(
  log: TestLog,
  span: Span,
  obstacle: Obstacle,
  sections: [Section],
  criteria: Criteria,
) -> Bool {
  speeds = log.speed.readings
  match obstacle {
    :gap(sensor) => not is_unbroken(log.channel(sensor).readings, span, criteria.max_gap)
    :pit_change => every setup: Text { not has_setup(log.fittings, span, setup) }
    :motor_power => not is_quiet(log.power.readings, span, criteria.power_noise)
    :braking => not is_quiet(log.brake.readings, span, 0.0)
    :turning => not is_quiet(log.steering.readings, span, criteria.max_steering)
    :too_slow => not is_fast_enough(log, span, criteria)
    :off_road => not is_near_road(log, span, criteria)
    :off_section => every index, section in sections {
      not (stays_on(log, span, section) and has_fixes_on(log, span, index))
    }
    :position_jump =>
      not (has_steady_fixes(log, span, criteria) and has_no_leap(log, span, criteria))
    :speed_jump => any after in speeds {
      any before in speeds {
        span.from <= before.time < after.time <= span.to
          and (after.value - before.value).abs()
            > criteria.speed_noise + max_coasting_acceleration * F64(after.time - before.time)
      }
    }
    :stuck_position => not is_fresh(log.position.readings, span, criteria.max_gap)
    :stuck_speed => not is_fresh(speeds, span, criteria.max_hold)
    :unread_tap => not hides_no_tap(log, span, criteria)
  }
}

// The segment is all that its state says.
pub spec fn is_sound(
  log: TestLog,
  segment: Segment,
  sections: [Section],
  criteria: Criteria,
) -> Bool {
  span = segment.span
  match segment.state {
    :blocked(obstacle) => shows(log, span, obstacle, sections, criteria)
    :rolling(setup, section) => is_clean(log, span, setup, criteria)
      and is_fast_enough(log, span, criteria)
      and section < sections.size
      and stays_on(log, span, sections[section])
      and has_fixes_on(log, span, section)
      and log.speed.reads_at(span.from)
      and log.speed.reads_at(span.to)
  }
}

fn section_during(log: TestLog, step: Span, sections: [Section]) -> Size? {
  claim if result is none and log.speed.reads_at(step.from) and log.speed.reads_at(step.to) {
    every index, section in sections {
      not (stays_on(log, step, section) and has_fixes_on(log, step, index))
    }
  }

  from = try log.position.value_at(step.from)
  to = try log.position.value_at(step.to)
  for index, section in sections {
    if section.contains(from) and section.contains(to) and are_fixes_on(log, step, index) {
      return index
    }
  }

  none
}

fn are_fixes_on(log: TestLog, step: Span, section: Size) -> Bool {
  claim result == has_fixes_on(log, step, section)

  log.placements_around(step).all(placed => placed.section == section and not placed.is_beyond)
}

fn is_off_road(log: TestLog, step: Span, criteria: Criteria) -> Bool {
  claim result == not is_near_road(log, step, criteria)

  not log.placements_around(step).all(placed => placed.offset <= criteria.max_offset)
}

// One kind of jump in position. Where a road closes a lap or doubles back, a fix's nearest point
// can move much further along it than the fix does over the ground.
fn outruns_its_fixes(log: TestLog, step: Span, criteria: Criteria) -> Bool {
  claim result == not has_steady_fixes(log, step, criteria)

  if log.placements.is_empty() { return false }
  (start, end) = log.position.bounds(step)
  for i in start + 1..end {
    (before, after) = (log.placements[i - 1], log.placements[i])
    limit = before.fix.distance_to(after.fix) + 2.0 * criteria.max_offset
    if not ((after.position - before.position).abs() <= limit) { return true }
  }

  false
}

// The other kind, called a leap, needs no fixes. A position may wrap at the end of a lap, or be
// wild and yet on the road.
fn outruns_any_car(log: TestLog, step: Span, criteria: Criteria) -> Bool {
  claim result == not has_no_leap(log, step, criteria)

  limit = position_error + criteria.top_speed * F64(criteria.max_gap) + tie_margin
  readings = log.position.readings
  (start, end) = log.position.bounds(step)
  any i in start + 1..end {
    not ((readings[i].value - readings[i - 1].value).abs() <= limit)
  }
}

fn is_too_slow(speeds: [Reading], criteria: Criteria) -> Bool {
  speeds.any(reading => reading.value < criteria.min_speed)
}

pub fn is_speed_jump(before: Reading, after: Reading, criteria: Criteria) -> Bool {
  elapsed = F64(after.time - before.time)
  (after.value - before.value).abs() > criteria.speed_noise + max_coasting_acceleration * elapsed
}

fn has_speed_jump(speeds: [Reading], criteria: Criteria) -> Bool {
  for i in 1..speeds.size {
    if is_speed_jump(speeds[i - 1], speeds[i], criteria) { return true }
  }

  false
}

fn judge(log: TestLog, taps: Taps, step: Span, sections: [Section], criteria: Criteria) -> State {
  proved require log.is_step(step.from, step.to), taps.are_of(log, criteria)
  claim is_sound(log, Segment { span: step, state: result }, sections, criteria)

  if Sensor.all.first_where(sensor => not log.channel(sensor).covers(step, criteria.max_gap))
      is some(silent) {
    return :blocked(:gap(silent))
  }

  setup = log.setup_during(step) else return :blocked(:pit_change)
  if not log.power.stays_within(step, criteria.power_noise) { return :blocked(:motor_power) }
  if not log.brake.stays_within(step, 0.0) { return :blocked(:braking) }
  if not log.steering.stays_within(step, criteria.max_steering) { return :blocked(:turning) }
  speeds = log.speed.around(step)
  if is_too_slow(speeds, criteria) { return :blocked(:too_slow) }
  if is_off_road(log, step, criteria) { return :blocked(:off_road) }
  section = section_during(log, step, sections) else return :blocked(:off_section)
  if outruns_its_fixes(log, step, criteria) { return :blocked(:position_jump) }
  if outruns_any_car(log, step, criteria) { return :blocked(:position_jump) }
  if has_speed_jump(speeds, criteria) { return :blocked(:speed_jump) }
  if not log.position.keeps_changing(step, criteria.max_gap) { return :blocked(:stuck_position) }
  if not log.speed.keeps_changing(step, criteria.max_hold) { return :blocked(:stuck_speed) }
  if taps.spoil(log, step) { return :blocked(:unread_tap) }
  :rolling(setup, section)
}

// A segment is still sound when it's extended by a step in the same state.
proof fn join_sound(
  log: TestLog,
  last: Segment,
  step: Span,
  sections: [Section],
  criteria: Criteria,
) {
  require last.span.to == step.from
  require is_sound(log, last, sections, criteria)
  require is_sound(log, Segment { span: step, state: last.state }, sections, criteria)
  claim is_sound(
    log,
    Segment { span: Span { from: last.span.from, to: step.to }, state: last.state },
    sections,
    criteria,
  )
}

// Returns the whole log as segments, in order of time.
pub fn split(log: TestLog, sections: [Section], criteria: Criteria) -> List<Segment> {
  claim every segment in result { is_sound(log, segment, sections, criteria) }
  claim every i in 1..result.size { result[i - 1].span.to == result[i].span.from }
  claim every segment in result {
    log.reads_at(segment.span.from) and log.reads_at(segment.span.to)
  }

  claim every span: Span {
    if log.reads_at(span.from) and log.reads_at(span.to) {
      result.size > 0
        and result[0].span.from <= span.from
        and span.to <= result[result.size - 1].span.to
    }
  }

  (ticks, taps) = (log.ticks(), Taps(log, criteria))
  var segments = List<Segment>()
  for i in 1..ticks.size {
    invariant if segments.last() is some(last) { last.span.to == ticks[i - 1] }
    invariant if i > 1 { segments.size > 0 and segments[0].span.from == ticks[0] }

    var span = Span { from: ticks[i - 1], to: ticks[i] }
    state = judge(log, taps, span, sections, criteria)
    if segments.last() is some(last) and last.state == state {
      proof join_sound(log, last, span, sections, criteria)
      span = Span { from: last.span.from, to: span.to }
      _ = segments.pop()
    }

    segments.push(Segment { span, state })
  }

  segments
}
