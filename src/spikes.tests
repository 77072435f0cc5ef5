import ./channel { Seconds }
import ./fixtures { Draft, flat_road }

// Returns the indexes of the spikes among values that are read twice a second.
fn spikes_in(sensor: Sensor, values: [F64], criteria: Criteria = Criteria {}) -> List<Int> {
  readings = List.filled_by(values.size, i => {
    Reading { time: Seconds.units(i * 500_000), value: values[i] }
  })

  marks = find(readings, sensor, criteria)
  List.filled_by(marks.size, i => i).filter(i => marks[i])
}

test "a speed is a spike if it jumps from both neighbours, and they don't from each other" {
  // A jump is over 1.25 m/s from one reading to the next, or over 2 m/s to the one after.
  expect spikes_in(:speed, [20.0, each(0.0, 18.74, 21.26), 20.0]) == [1]
  expect spikes_in(:speed, [20.0, each(18.75, 21.25), 20.0]).is_empty()
  expect spikes_in(:speed, [20.0, 21.5, 20.25]).is_empty()
  expect spikes_in(:speed, [20.25, 21.5, 20.0]).is_empty()
  expect spikes_in(:speed, [20.0, 0.0, 18.0]) == [1]
  expect spikes_in(:speed, [20.0, 0.0, 17.99]).is_empty()
  expect spikes_in(:speed, [20.0, 22.0, 20.0], Criteria { speed_noise: 1.25 }).is_empty()
}

test "steering, power and braking are spikes beyond their own limits, on either side of 0" {
  criteria = Criteria { max_steering: 8.0, power_noise: 20.0 }
  (sensor, limit) = each((Sensor.steering, 8.0), (:power, 20.0), (:brake, 0.0))
  beyond = each(1.0, -1.0) * (limit + 0.01)
  expect spikes_in(sensor, [limit, beyond, -limit], criteria) == [1]
  expect spikes_in(sensor, [0.0, limit, 0.0, -limit, 0.0], criteria).is_empty()
  expect spikes_in(sensor, [0.0, beyond, -beyond, 0.0], criteria).is_empty()
  expect spikes_in(sensor, [beyond, 0.0, beyond], criteria).is_empty()
}

test "a spike's neighbours are at most --max-gap apart" {
  sensor = each(Sensor.speed, :power, :brake, :steering)
  expect spikes_in(sensor, [0.0, 9.0, 0.0], Criteria { max_gap: 1 }) == [1]
  expect spikes_in(sensor, [0.0, 9.0, 0.0], Criteria { max_gap: 0.999999 }).is_empty()
}

test "the reading just after a spike is never one" {
  expect spikes_in(:speed, [20.0, 30.0, 20.0, 30.0, 20.0, 30.0]) == [1, 3]
}

test "a channel's first and last readings aren't spikes, and nor is a position" {
  sensor = each(Sensor.all)
  for size in 0..=4 {
    expect spikes_in(sensor, [9.0, 0.0, 0.0, 9.0][..size]).is_empty()
  }

  expect spikes_in(:position, [0.0, 900.0, 0.0]).is_empty()
}

// The draft's power is read once a second, which is too seldom for a spike by default.
const lenient = Criteria { max_gap: 2 }

fn cleaned(draft: Draft) -> TestLog { drop(draft.log(), flat_road(), lenient) }

fn coast_times(log: TestLog) -> List<(Seconds, Seconds)> {
  found = coasts.accepted(coasts.find(log, flat_road(), lenient))
  found.map(coast => (coast.span.from, coast.span.to))
}

test "a tap of a pedal stays if a coast would take its place, though that leaves no coast" {
  var draft = Draft().part(0, 16)
  draft.set(each("power", "brake"), 8, "1")
  expect cleaned(draft).reading_count() == draft.log().reading_count()
  expect coast_times(cleaned(draft)).is_empty()
}

test "a tap of a pedal is dropped if there'd be no coast there anyway" {
  var draft = Draft().part(0, 9)
  draft.set(each("power", "brake"), 4, "1")
  expect cleaned(draft).reading_count() == draft.log().reading_count() - 1
}

test "a tap just after a coast stays only if it may have begun during the coast" {
  (time, count, end) = each<(Seconds, Int, Seconds)>((21, 0, 20), (22, 1, 20.5))
  var draft = Draft().part(0, 25)
  draft.set("setup", 20.5, "")
  draft.set("power", time, "800")
  expect cleaned(draft).reading_count() == draft.log().reading_count() - count
  expect coast_times(cleaned(draft)) == [(0, end)]
}

test "a tap stays if it's in a coast that putting back another tap has made" {
  // The position at 35 s is 50 m out. That's within a tenth of the distance before it, but not of
  // the distance after, which is no coast until the tap at 35 s cuts that position off.
  var draft = Draft()
  draft.set("setup", 35, "faired")
  draft.set("position", 35, "788.75")
  draft.set("power", 35, "800")
  draft.set("brake", 48, "1")
  expect coast_times(cleaned(draft)) == [(0, 34), (36, 47.5), (48.5, 60)]
}
