import ./channel { Seconds }
import ./fixtures { Draft, flat_road }
import ./logs { Sensor }
import ./road

fn stretches_of(draft: Draft) -> List<Stretch> { find(draft.log(), flat_road(), Criteria {}) }

test "a clean minute is one coast" {
  [:accepted(coast)] = stretches_of(Draft()) else panic("expected one coast")
  expect coast.span == Span { from: 0, to: 60 }
  expect coast.setup == "plain" and coast.section == "straight" and coast.direction == :outbound
  expect coast.speeds == Range { low: 14.0, high: 20.0 }
  expect coast.positions == Range { low: 100.0, high: 1120.0 }
  expect coast.points.size == 121
}

test "a hill that an outbound coast climbs is one that an inbound coast descends" {
  hill = road.parse("section,position,elevation\nhill,0,0\nhill,2000,20").sections
  var draft = Draft()
  [:accepted(up)] = find(draft.log(), hill, Criteria {}) else panic("expected one coast")
  expect up.points.all(point => point.climb == 0.01)

  draft.convert("position", position => 2000.0 - position)
  [:accepted(down)] = find(draft.log(), hill, Criteria {}) else panic("expected one coast")
  expect down.direction == :inbound and down.points.all(point => point.climb == -0.01)
  expect down.positions == Range { low: 880.0, high: 1900.0 }
}

test "a coast has to last the minimum time" {
  var draft = Draft()
  draft.set("brake", 10, "1")
  draft.set("brake", 49.5, "1")
  stretches = stretches_of(draft)
  expect stretches[0] == :rejected(Span { from: 0, to: 9.5 }, :too_short)
  expect stretches[1] == :rejected(Span { from: 9.5, to: 10.5 }, :blocked(:braking))
  expect stretches[4] is :accepted(coast) and coast.span == Span { from: 50, to: 60 }
}

test "speed in km/h or mph, or a position in feet, is caught" {
  var draft = Draft()
  match each("km/h", "mph", "feet") {
    "km/h" => draft.convert("speed", speed => speed * 3.6)
    "mph" => draft.convert("speed", speed => speed * 2.237)
    else => draft.convert("position", position => position * 3.281)
  }

  long_road = road.parse("section,position,elevation\nlong,0,0\nlong,4000,0").sections
  expect find(draft.log(), long_road, Criteria {})
    == [:rejected(Span { from: 0, to: 60 }, :distance_mismatch)]
}

test "a frozen position is caught" {
  var draft = Draft()
  draft.convert("position", _ => 500.0)
  expect stretches_of(draft) == [:rejected(Span { from: 0, to: 60 }, :blocked(:stuck_position))]
}

test "speed and position may disagree by up to a tenth of the distance" {
  (scale, is_accepted) = each((0.8995, false), (0.9005, true), (1.0995, true), (1.1005, false))
  var draft = Draft()
  draft.convert("position", position => position * scale)
  expect (stretches_of(draft) is [:accepted(_)]) == is_accepted
}

type Tenth = Int where 0 <= it <= 600
type Fault = spike(Sensor, Tenth) | outage(Sensor, Tenth) | pit_change(Tenth)

fn time_of(tenth: Tenth) -> Seconds { Seconds.units(tenth * 100_000) }

test "however a log is spoiled, all of it is accounted for, and no coast has a fault" (
  faults: List<Fault>,
) {
  var draft = Draft()
  for fault in faults.first_items(8) {
    match fault {
      :spike(sensor, at) => draft.set(sensor.name, time_of(at), "9999")
      :outage(sensor, at) => draft.erase(sensor.name, time_of(at), time_of(at) + 2)
      :pit_change(at) => draft.set("setup", time_of(at), "faired")
    }
  }

  stretches = stretches_of(draft)
  times = draft.rows.filter(row => row.channel != "setup").map(row => row.time)
  expect times.min() == stretches[0].span().from
  expect times.max() == stretches[stretches.size - 1].span().to

  for stretch in stretches {
    :accepted(coast) = stretch else continue
    inside = draft.rows.filter(row => coast.span.from <= row.time <= coast.span.to)
    expect not inside.any(row => row.value == "9999")
  }
}

test "a speed that's too high for the positions is caught, however high it is" {
  var draft = Draft()
  speed = each(100.0, 1e38, 1e300, 1e307, F64.max_value())
  draft.convert("speed", _ => speed)
  minute = Span { from: 0, to: 60 }
  expect stretches_of(draft) == [:rejected(minute, :blocked(:stuck_speed))]
  expect find(draft.log(), flat_road(), Criteria { max_hold: 60 })
    == [:rejected(minute, :distance_mismatch)]
}

type Lap = Int where 120 <= it <= 2000
type Share = Int where 0 <= it <= 100

test "wherever a lap's positions wrap, each coast goes the way that the car went" (
  lap: Lap,
  start: Share,
  direction: Direction,
) {
  (length, sign) = (F64(lap), if direction == :outbound { 1.0 } else { -1.0 })
  var draft = Draft()
  draft.convert("position", position => {
    (length * F64(start) / 100.0 + sign * position).floor_mod(length)
  })

  expect accepted(stretches_of(draft)).all(coast => coast.direction == direction)
}
