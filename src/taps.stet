// A tap is a pedal that's pressed and let go between two of its own readings, so that only the
// speed shows it.
import ./channel { Channel, Reading, Span, Time }
import ./criteria { Criteria }
import ./logs { TestLog }

// m/s. Rounding mustn't take a change that's just at the limit over it.
const tie_margin = 1e-9

// `sign` is the way that it changes the speed.
table Pedal | sign: F64 {
  power     | 1.0
  brake     | -1.0
}

// How far the speed is the pedal's way, less the drift for each second since `from`.
spec fn level_of(speed: Reading, from: Time, pedal: Pedal, criteria: Criteria) -> F64 {
  sign = if pedal == :power { 1.0 } else { -1.0 }
  sign * speed.value - criteria.max_drift * F64(speed.time - from)
}

// Both speeds are read strictly between these times, and the later has gone the pedal's way by more
// than the noise, plus the drift for each second between them. The 1e-9 allows for rounding.
spec fn is_tap(
  a: Reading,
  b: Reading,
  from: Time,
  to: Time,
  pedal: Pedal,
  criteria: Criteria,
) -> Bool {
  from < a.time < b.time < to
    and level_of(b, from, pedal, criteria) - (criteria.speed_noise + 1e-9)
      > level_of(a, from, pedal, criteria)
}

spec fn shows_tap(
  speeds: [Reading],
  from: Time,
  to: Time,
  pedal: Pedal,
  criteria: Criteria,
) -> Bool {
  any b in speeds {
    any a in speeds { is_tap(a, b, from, to, pedal, criteria) }
  }
}

// The speed shows no tap between any two neighbouring readings that have some of the span between
// them.
spec fn is_untapped(
  speeds: [Reading],
  readings: [Reading],
  pedal: Pedal,
  span: Span,
  criteria: Criteria,
) -> Bool {
  every i in 1..readings.size {
    if readings[i - 1].time < span.to and span.from < readings[i].time {
      not shows_tap(speeds, readings[i - 1].time, readings[i].time, pedal, criteria)
    }
  }
}

pub spec fn hides_no_tap(log: TestLog, span: Span, criteria: Criteria) -> Bool {
  is_untapped(log.speed.readings, log.power.readings, :power, span, criteria)
    and is_untapped(log.speed.readings, log.brake.readings, :brake, span, criteria)
}

// Once the drift is taken off each speed, it only has to be compared with the least before it.
fn has_tap(speed: Channel, between: Span, pedal: Pedal, criteria: Criteria) -> Bool {
  claim result == shows_tap(speed.readings, between.from, between.to, pedal, criteria)

  readings = speed.during(between)
  var least = F64.infinity()
  for done, reading in readings {
    invariant least == F64.infinity() or any i in 0..done {
      between.from < readings[i].time < between.to
        and least == level_of(readings[i], between.from, pedal, criteria)
    }

    invariant every i in 0..done {
      if between.from < readings[i].time < between.to {
        not (level_of(readings[i], between.from, pedal, criteria) < least)
      }
    }

    invariant every j in 0..done {
      every i in 0..j {
        not is_tap(readings[i], readings[j], between.from, between.to, pedal, criteria)
      }
    }

    if reading.time == between.from or reading.time == between.to { continue }
    level = pedal.sign * reading.value - criteria.max_drift * F64(reading.time - between.from)
    if level - (criteria.speed_noise + tie_margin) > least { return true }
    if level < least { least = level }
  }

  false
}

// Each mark says whether there's a tap between that reading and the one before.
spec fn are_marks_of(
  marks: [Bool],
  speeds: [Reading],
  readings: [Reading],
  pedal: Pedal,
  criteria: Criteria,
) -> Bool {
  marks.size == readings.size and every i in 1..readings.size {
    marks[i] == shows_tap(speeds, readings[i - 1].time, readings[i].time, pedal, criteria)
  }
}

fn mark(speed: Channel, channel: Channel, pedal: Pedal, criteria: Criteria) -> List<Bool> {
  claim are_marks_of(result, speed.readings, channel.readings, pedal, criteria)

  (speeds, readings) = (speed.readings, channel.readings)
  var marks = List.filled(readings.size, false), first: Size = 0
  for i in 1..readings.size {
    invariant every k in 0..first { k < speeds.size and speeds[k].time <= readings[i - 1].time }

    // A pedal that's read often seldom has two speeds between its readings, so there's no search.
    between = Span { from: readings[i - 1].time, to: readings[i].time }
    while first < speeds.size and speeds[first].time <= between.from { first += 1 }
    has_two = first + 1 < speeds.size and speeds[first + 1].time < between.to
    marks[i] = has_two and has_tap(speed, between, pedal, criteria)
  }

  marks
}

fn is_marked_during(marks: [Bool], channel: Channel, span: Span) -> Bool {
  (start, end) = channel.bounds(span)
  any i in start + 1..end { marks[i] }
}

// A log's taps are found just once, since any number of steps may be between two readings.
pub type Taps { power: List<Bool>, brake: List<Bool>, is_empty: Bool }
  claim @is_empty == not (@power.has(true) or @brake.has(true))

pub spec fn Taps.are_of(self, log: TestLog, criteria: Criteria) -> Bool {
  are_marks_of(@power, log.speed.readings, log.power.readings, :power, criteria)
    and are_marks_of(@brake, log.speed.readings, log.brake.readings, :brake, criteria)
}

pub fn Taps.new(log: TestLog, criteria: Criteria) -> Taps {
  claim result.are_of(log, criteria)

  power = mark(log.speed, log.power, :power, criteria)
  brake = mark(log.speed, log.brake, :brake, criteria)
  Taps { is_empty: not (power.has(true) or brake.has(true)), power, brake }
}

pub fn Taps.spoil(self, log: TestLog, span: Span) -> Bool {
  claim every criteria: Criteria {
    if @are_of(log, criteria) { result == not hides_no_tap(log, span, criteria) }
  }

  if @is_empty { return false }
  is_marked_during(@power, log.power, span) or is_marked_during(@brake, log.brake, span)
}
