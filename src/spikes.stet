// Finds and drops the lone wild readings that would cut a good coast in two.
import ./channel { Reading }
import ./criteria { Criteria }
import ./logs { Sensor, TestLog }
import ./segments { is_speed_jump }

fn is_alone_beyond(before: Reading, reading: Reading, after: Reading, limit: F64) -> Bool {
  reading.value.abs() > limit and before.value.abs() <= limit and after.value.abs() <= limit
}

fn stands_out(
  before: Reading,
  reading: Reading,
  after: Reading,
  sensor: Sensor,
  criteria: Criteria,
) -> Bool {
  after.time - before.time <= criteria.max_gap and match sensor {
    :speed => is_speed_jump(before, reading, criteria)
      and is_speed_jump(reading, after, criteria)
      and not is_speed_jump(before, after, criteria)
    :position => false
    :power => is_alone_beyond(before, reading, after, criteria.power_noise)
    :brake => is_alone_beyond(before, reading, after, 0.0)
    :steering => is_alone_beyond(before, reading, after, criteria.max_steering)
  }
}

// Says of each reading whether it's a spike. A good speed between two wild ones stands out too,
// which is why the reading just after a spike is never one.
pub fn find(readings: [Reading], sensor: Sensor, criteria: Criteria) -> List<Bool> {
  var marks = List.filled(readings.size, false)
  for i in 1..readings.size - 1 {
    marks[i] = not marks[i - 1]
      and stands_out(readings[i - 1], readings[i], readings[i + 1], sensor, criteria)
  }

  marks
}

// Returns the log as if its spikes in speed and steering had been missing readings.
pub fn drop(log: TestLog, criteria: Criteria) -> TestLog {
  speed = log.speed.without(find(log.speed.readings, :speed, criteria))
  steering = log.steering.without(find(log.steering.readings, :steering, criteria))
  log.with_channels(speed, log.power, log.brake, steering)
}
