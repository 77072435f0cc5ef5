// Finds and drops the lone wild readings that would cut a good coast in two.
import ./channel { Channel, Reading, Span, is_around, is_quiet }
import ./coasts { Coast }
import ./criteria { Criteria }
import ./logs { Sensor, TestLog }
import ./road { Section }
import ./segments { is_speed_jump }

// The readings differ by more than the noise, plus 1.5 m/s for each second between them.
spec fn jumps(a: Reading, b: Reading, criteria: Criteria) -> Bool {
  (b.value - a.value).abs() > criteria.speed_noise + 1.5 * F64(b.time - a.time)
}

// A coast allows this reading of a channel that has to stay at or near 0.
spec fn is_allowed(reading: Reading, sensor: Sensor, criteria: Criteria) -> Bool {
  match sensor {
    :power => reading.value.abs() <= criteria.power_noise
    :brake => reading.value == 0.0
    :steering => reading.value.abs() <= criteria.max_steering
    :speed | :position => true
  }
}

pub spec fn is_spike(readings: [Reading], at: Int, sensor: Sensor, criteria: Criteria) -> Bool {
  if not (0 < at < readings.size - 1) { return false }
  (before, reading, after) = (readings[at - 1], readings[at], readings[at + 1])
  not is_spike(readings, at - 1, sensor, criteria)
    and after.time - before.time <= criteria.max_gap
    and if sensor == :speed {
      jumps(before, reading, criteria)
        and jumps(reading, after, criteria)
        and not jumps(before, after, criteria)
    } else {
      is_allowed(before, sensor, criteria)
        and not is_allowed(reading, sensor, criteria)
        and is_allowed(after, sensor, criteria)
    }
}

// The channel has gained nothing, and has lost nothing but spikes.
pub spec fn lacks_only_spikes(
  rest: Channel,
  whole: Channel,
  sensor: Sensor,
  criteria: Criteria,
) -> Bool {
  (every reading in rest.readings { whole.readings.has(reading) })
    and every i, reading in whole.readings {
      rest.readings.has(reading) or is_spike(whole.readings, i, sensor, criteria)
    }
}

fn is_alone_beyond(before: Reading, reading: Reading, after: Reading, limit: F64) -> Bool {
  reading.value.abs() > limit and before.value.abs() <= limit and after.value.abs() <= limit
}

fn stands_out(
  before: Reading,
  reading: Reading,
  after: Reading,
  sensor: Sensor,
  criteria: Criteria,
) -> Bool {
  after.time - before.time <= criteria.max_gap and match sensor {
    :speed => is_speed_jump(before, reading, criteria)
      and is_speed_jump(reading, after, criteria)
      and not is_speed_jump(before, after, criteria)
    :position => false
    :power => is_alone_beyond(before, reading, after, criteria.power_noise)
    :brake => is_alone_beyond(before, reading, after, 0.0)
    :steering => is_alone_beyond(before, reading, after, criteria.max_steering)
  }
}

// Says of each reading whether it's a spike. A good speed between two wild ones stands out too,
// which is why the reading just after a spike is never one.
pub fn find(readings: [Reading], sensor: Sensor, criteria: Criteria) -> List<Bool> {
  claim result.size == readings.size
  claim every i, mark in result { mark == is_spike(readings, i, sensor, criteria) }

  var marks = List.filled(readings.size, false)
  for i in 1..readings.size - 1 {
    marks[i] = not marks[i - 1]
      and stands_out(readings[i - 1], readings[i], readings[i + 1], sensor, criteria)
  }

  marks
}

spec fn are_unmarked(marks: [Bool], channel: Channel, span: Span) -> Bool {
  every i, mark in marks {
    if is_around(channel.readings, i, span) { not mark }
  }
}

// Unmarks the readings that bear on any of the coasts. Returns false if none of them was marked.
fn spare_around(found: [Coast], channel: Channel, edit marks: List<Bool>) -> Bool {
  require marks.size == channel.readings.size
  claim marks.size == (old marks).size and every i, mark in marks {
    if mark { (old marks)[i] }
  }

  claim result or every coast in found { are_unmarked(old marks, channel, coast.span) }

  var has_spared = false
  for done, coast in found {
    invariant has_spared or marks == old marks
    invariant has_spared
      or every earlier in found[..done] { are_unmarked(old marks, channel, earlier.span) }

    (start, end) = channel.bounds(coast.span)
    for i in start..end {
      if marks[i] { has_spared = true }
      marks[i] = false
    }
  }

  has_spared
}

// If nothing was dropped around a span, it's no quieter than it was.
proof fn was_quiet(whole: Channel, marks: [Bool], rest: Channel, span: Span, limit: F64) {
  require marks.size == whole.readings.size, are_unmarked(marks, whole, span)
  require every reading in rest.readings { whole.readings.has(reading) }
  require every i, reading in whole.readings { marks[i] or rest.readings.has(reading) }
  require is_quiet(rest.readings, span, limit)
  claim is_quiet(whole.readings, span, limit)
}

// Returns the log as if its spikes had been missing readings.
//
// A lone reading of power or braking may be a real press of a pedal, which no coast may contain. So
// it's put back if a coast would take its place. That cuts the log anew, and can trim a rejected
// stretch into a coast, so it's repeated until there's nothing to put back.
pub fn drop(log: TestLog, sections: [Section], criteria: Criteria) -> TestLog {
  claim every sensor: Sensor {
    lacks_only_spikes(result.channel(sensor), log.channel(sensor), sensor, criteria)
  }

  claim every sensor in [Sensor.speed, Sensor.steering] {
    every i, reading in log.channel(sensor).readings {
      if is_spike(log.channel(sensor).readings, i, sensor, criteria) {
        not result.channel(sensor).readings.has(reading)
      }
    }
  }

  claim identical(result.position, log.position) and identical(result.fittings, log.fittings)
  claim identical(result.fixes, log.fixes) and identical(result.placements, log.placements)
  claim identical(result.route, log.route)

  // The harm, said of the log as it was read: no coast has any power or braking.
  claim every stretch in coasts.find(result, sections, criteria) {
    if stretch is :accepted(coast) {
      is_quiet(log.power.readings, coast.span, criteria.power_noise)
        and is_quiet(log.brake.readings, coast.span, 0.0)
    }
  }

  speed = log.speed.without(find(log.speed.readings, :speed, criteria))
  steering = log.steering.without(find(log.steering.readings, :steering, criteria))
  var power_marks = find(log.power.readings, :power, criteria)
  var brake_marks = find(log.brake.readings, :brake, criteria)
  loop {
    (power, brake) = (log.power.without(power_marks), log.brake.without(brake_marks))
    cleaned = log.with_channels(speed, power, brake, steering)
    found = coasts.accepted(coasts.find(cleaned, sections, criteria))
    spec power_before = power_marks
    spec brake_before = brake_marks
    hides_power = spare_around(found, log.power, edit power_marks)
    hides_braking = spare_around(found, log.brake, edit brake_marks)
    if hides_power or hides_braking { continue }

    prove every coast in found {
      is_quiet(log.power.readings, coast.span, criteria.power_noise)
        and is_quiet(log.brake.readings, coast.span, 0.0)
    } by {
      was_quiet(log.power, power_before, cleaned.power, coast.span, criteria.power_noise)
      was_quiet(log.brake, brake_before, cleaned.brake, coast.span, 0.0)
    }

    return cleaned
  }
}
