// Finds and drops the lone wild readings that would cut a good coast in two.
import ./channel { Channel, Reading }
import ./coasts { Coast }
import ./criteria { Criteria }
import ./logs { Sensor, TestLog }
import ./road { Section }
import ./segments { is_speed_jump }

fn is_alone_beyond(before: Reading, reading: Reading, after: Reading, limit: F64) -> Bool {
  reading.value.abs() > limit and before.value.abs() <= limit and after.value.abs() <= limit
}

fn stands_out(
  before: Reading,
  reading: Reading,
  after: Reading,
  sensor: Sensor,
  criteria: Criteria,
) -> Bool {
  after.time - before.time <= criteria.max_gap and match sensor {
    :speed => is_speed_jump(before, reading, criteria)
      and is_speed_jump(reading, after, criteria)
      and not is_speed_jump(before, after, criteria)
    :position => false
    :power => is_alone_beyond(before, reading, after, criteria.power_noise)
    :brake => is_alone_beyond(before, reading, after, 0.0)
    :steering => is_alone_beyond(before, reading, after, criteria.max_steering)
  }
}

// Says of each reading whether it's a spike. A good speed between two wild ones stands out too,
// which is why the reading just after a spike is never one.
pub fn find(readings: [Reading], sensor: Sensor, criteria: Criteria) -> List<Bool> {
  var marks = List.filled(readings.size, false)
  for i in 1..readings.size - 1 {
    marks[i] = not marks[i - 1]
      and stands_out(readings[i - 1], readings[i], readings[i + 1], sensor, criteria)
  }

  marks
}

// Unmarks the readings that bear on any of the coasts. Returns false if none of them was marked.
fn spare_around(found: [Coast], channel: Channel, edit marks: List<Bool>) -> Bool {
  var has_spared = false
  for coast in found {
    (start, end) = channel.bounds(coast.span)
    for i in start..end {
      if marks[i] { has_spared = true }
      marks[i] = false
    }
  }

  has_spared
}

// Returns the log as if its spikes had been missing readings.
//
// A lone reading of power or braking may be a real tap of a pedal, which no coast may contain. So
// it's put back if a coast would take its place. That cuts the log anew, and can trim a rejected
// stretch into a coast, so it's repeated until there's nothing to put back.
pub fn drop(log: TestLog, sections: [Section], criteria: Criteria) -> TestLog {
  speed = log.speed.without(find(log.speed.readings, :speed, criteria))
  steering = log.steering.without(find(log.steering.readings, :steering, criteria))
  var power_marks = find(log.power.readings, :power, criteria)
  var brake_marks = find(log.brake.readings, :brake, criteria)
  loop {
    (power, brake) = (log.power.without(power_marks), log.brake.without(brake_marks))
    cleaned = log.with_channels(speed, power, brake, steering)
    found = coasts.accepted(coasts.find(cleaned, sections, criteria))
    hides_power = spare_around(found, log.power, edit power_marks)
    hides_braking = spare_around(found, log.brake, edit brake_marks)
    if not hides_power and not hides_braking { return cleaned }
  }
}
