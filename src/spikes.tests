import ./channel { Seconds, Span }
import ./fixtures { Draft, Row, flat_road }

// Returns the indexes of the spikes among values that are read twice a second.
fn spikes_in(sensor: Sensor, values: [F64], criteria: Criteria = Criteria {}) -> List<Int> {
  readings = List.filled_by(values.size, i => {
    Reading { time: Seconds.units(i * 500_000), value: values[i] }
  })

  marks = find(readings, sensor, criteria)
  List.filled_by(marks.size, i => i).filter(i => marks[i])
}

test "a speed is a spike if it jumps from both neighbours, and they don't from each other" {
  // A jump is over 1.25 m/s from one reading to the next, or over 2 m/s to the one after.
  expect spikes_in(:speed, [20.0, each(0.0, 18.74, 21.26), 20.0]) == [1]
  expect spikes_in(:speed, [20.0, each(18.75, 21.25), 20.0]).is_empty()
  expect spikes_in(:speed, [20.0, 21.5, 20.25]).is_empty()
  expect spikes_in(:speed, [20.25, 21.5, 20.0]).is_empty()
  expect spikes_in(:speed, [20.0, 0.0, 18.0]) == [1]
  expect spikes_in(:speed, [20.0, 0.0, 17.99]).is_empty()
  expect spikes_in(:speed, [20.0, 22.0, 20.0], Criteria { speed_noise: 1.25 }).is_empty()
}

test "steering, power and braking are spikes beyond their own limits, on either side of 0" {
  criteria = Criteria { max_steering: 8.0, power_noise: 20.0 }
  (sensor, limit) = each((Sensor.steering, 8.0), (:power, 20.0), (:brake, 0.0))
  beyond = each(1.0, -1.0) * (limit + 0.01)
  expect spikes_in(sensor, [limit, beyond, -limit], criteria) == [1]
  expect spikes_in(sensor, [0.0, limit, 0.0, -limit, 0.0], criteria).is_empty()
  expect spikes_in(sensor, [0.0, beyond, -beyond, 0.0], criteria).is_empty()
  expect spikes_in(sensor, [beyond, 0.0, beyond], criteria).is_empty()
}

test "a spike's neighbours are at most --max-gap apart" {
  sensor = each(Sensor.speed, :power, :brake, :steering)
  expect spikes_in(sensor, [0.0, 9.0, 0.0], Criteria { max_gap: 1 }) == [1]
  expect spikes_in(sensor, [0.0, 9.0, 0.0], Criteria { max_gap: 0.999999 }).is_empty()
}

test "the reading just after a spike is never one" {
  expect spikes_in(:speed, [20.0, 30.0, 20.0, 30.0, 20.0, 30.0]) == [1, 3]
}

test "a channel's first and last readings aren't spikes, and nor is a position" {
  sensor = each(Sensor.all)
  for size in 0..=4 {
    expect spikes_in(sensor, [9.0, 0.0, 0.0, 9.0][..size]).is_empty()
  }

  expect spikes_in(:position, [0.0, 900.0, 0.0]).is_empty()
}

// The draft's power is read once a second, which is too seldom for a spike by default.
const lenient = Criteria { max_gap: 2 }

fn cleaned(draft: Draft) -> TestLog { drop(draft.log(), flat_road(), lenient) }

fn coast_times(log: TestLog) -> List<(Seconds, Seconds)> {
  found = coasts.accepted(coasts.find(log, flat_road(), lenient))
  found.map(coast => (coast.span.from, coast.span.to))
}

test "a pedal's spike stays if a coast would take its place, though that leaves no coast" {
  var draft = Draft().part(0, 16)
  draft.set(each("power", "brake"), 8, "1")
  expect cleaned(draft).reading_count() == draft.log().reading_count()
  expect coast_times(cleaned(draft)).is_empty()
}

test "a pedal's spike is dropped if there'd be no coast there anyway" {
  var draft = Draft().part(0, 9)
  draft.set(each("power", "brake"), 4, "1")
  expect cleaned(draft).reading_count() == draft.log().reading_count() - 1
}

test "a pedal's spike just after a coast stays only if the press may have begun during the coast" {
  (time, count, end) = each<(Seconds, Int, Seconds)>((21, 0, 20), (22, 1, 20.5))
  var draft = Draft().part(0, 25)
  draft.set("setup", 20.5, "")
  draft.set("power", time, "800")
  expect cleaned(draft).reading_count() == draft.log().reading_count() - count
  expect coast_times(cleaned(draft)) == [(0, end)]
}

test "a pedal's spike stays if it's in a coast that putting back another has made" {
  // The position at 35 s is 50 m out. That's within a tenth of the distance before it, but not of
  // the distance after, which is no coast until the power at 35 s cuts that position off.
  var draft = Draft()
  draft.set("setup", 35, "faired")
  draft.set("position", 35, "788.75")
  draft.set("power", 35, "800")
  draft.set("brake", 48, "1")
  expect coast_times(cleaned(draft)) == [(0, 34), (36, 47.5), (48.5, 60)]
}

// A plain version of the rules in README.md and NOTES.md, which works on a draft's own rows.

fn is_plain_jump(a: Row, b: Row) -> Bool {
  (a.number() - b.number()).abs() > 0.5 + 1.5 * F64(b.time - a.time)
}

fn plain_spikes(draft: Draft, channel: Str) -> List<Row> {
  rows =
    draft.rows.filter(row => row.channel == channel and row.value != "").sorted_by(row => row.time)
  limit = if channel == "steering" { 5.0 } else { 0.0 }
  var found = List<Row>(), at = 1
  while at + 1 < rows.size {
    (a, b, c) = (rows[at - 1], rows[at], rows[at + 1])
    is_wild = if channel == "speed" {
      is_plain_jump(a, b) and is_plain_jump(b, c) and not is_plain_jump(a, c)
    } else {
      [a, b, c].map(row => -limit <= row.number() <= limit) == [true, false, true]
    }

    if is_wild and c.time - a.time <= 2 {
      found.push(b)
      at += 1
    }

    at += 1
  }

  found
}

// The log is kept to 14 s, so that it has room for a coast, and glitches often meet.
type Quarter = Int where 0 <= it <= 56

table Glitch   | channel: Str | value: Str {
  missed_pulse | "speed"      | "0"
  extra_pulse  | "speed"      | "20.7"
  no_speed     | "speed"      | ""
  knock        | "steering"   | "-5.1"
  nudge        | "steering"   | "5"
  no_steering  | "steering"   | ""
  power        | "power"      | "-0.1"
  brake        | "brake"      | "1"
  leap         | "position"   | "400"
}

test "spikes go as the plain version deletes them, unless a coast would then hide a press" (
  glitches: List<(Glitch, Quarter)>,
) {
  var draft = Draft().part(0, 14)
  for (glitch, at) in glitches.first_items(12) {
    draft.set(glitch.channel, Seconds.units(at * 250_000), glitch.value)
  }

  wild = ["speed", "power", "brake", "steering"].flat_map(channel => plain_spikes(draft, channel))
  by_hand = Draft { rows: draft.rows.filter(row => not wild.has(row)) }.log()
  (log, result) = (draft.log(), cleaned(draft))
  expect not hides_a_press(result, log)
  for sensor in Sensor.all {
    if sensor is :power | :brake and hides_a_press(by_hand, log) { continue }
    expect result.channel(sensor) == by_hand.channel(sensor)
  }
}

// Some coast of `rest` has time that the log's own power or braking spoils.
fn hides_a_press(rest: TestLog, log: TestLog) -> Bool {
  coast_times(rest).any(((from, to)) => {
    span = Span { from, to }
    not (log.power.stays_within(span, 0.0) and log.brake.stays_within(span, 0.0))
  })
}
