import ./fixtures { Draft, flat_road }

const rolling = State.rolling("bare", 0)

fn segment(from: Time, to: Time, take state: State) -> Segment {
  Segment { span: Span { from, to }, state }
}

fn segments_of(draft: Draft, criteria: Criteria = Criteria {}) -> List<Segment> {
  split(draft.log(), flat_road(), criteria)
}

// The whole minute is rolling, apart from this part.
fn blocked_between(from: Time, to: Time, obstacle: Obstacle) -> List<Segment> {
  [segment(0, from, rolling), segment(from, to, :blocked(obstacle)), segment(to, 60, rolling)]
}

expect segments_of(Draft()) == [segment(0, 60, rolling)]

test "one bad reading blocks the time up to the good ones on either side" {
  (channel, value, obstacle) = each(
    ("power", "0.1", Obstacle.motor_power),
    ("power", "-400", Obstacle.motor_power),
    ("steering", "-5.1", Obstacle.turning),
  )
  var draft = Draft()
  draft.set(channel, 30, value)
  expect segments_of(draft) == blocked_between(29, 31, obstacle)
}

test "a tap of the brake between two speed readings is seen" {
  var draft = Draft()
  draft.set("brake", 30.2, "1")
  draft.set("brake", 30.3, "0")
  expect segments_of(draft) == blocked_between(30, 30.5, :braking)
}

test "a glitch in the speed is cut out" {
  (value, obstacle) = each(("0", Obstacle.too_slow), ("19", Obstacle.speed_jump))
  var draft = Draft()
  draft.set("speed", 30, value)
  expect segments_of(draft) == blocked_between(29.5, 30.5, obstacle)
}

test "a gap in any one channel is blocked, unless it's allowed" {
  sensor = each(Sensor.all)
  var draft = Draft()
  draft.erase(sensor.name, 30.1, 31.9)
  expect segments_of(draft) == blocked_between(30, 32, :gap(sensor))
  expect segments_of(draft, Criteria { max_gap: 2 }) == [segment(0, 60, rolling)]
}

test "a channel that starts late or stops early has a gap there" {
  sensor = each(Sensor.all)
  var draft = Draft()
  draft.erase(sensor.name, 0, 0.9)
  draft.erase(sensor.name, 59.1, 60)
  gap = State.blocked(:gap(sensor))
  expect segments_of(draft) == [segment(0, 1, gap), segment(1, 59, rolling), segment(59, 60, gap)]
}

test "sensor noise is let through only up to the stated level" {
  var draft = Draft()
  draft.set("power", 30, "-2")
  draft.set("steering", 40, "5")
  expect segments_of(draft, Criteria { power_noise: 2.0 }) == [segment(0, 60, rolling)]
}

test "no segment rolls through a change of setup" {
  var draft = Draft()
  draft.set("setup", 30.2, "faired")
  expect segments_of(draft) == [
    segment(0, 30, rolling),
    segment(30, 30.5, :blocked(:pit_change)),
    segment(30.5, 60, :rolling("faired", 0)),
  ]
}

test "no segment rolls from one section into another, or off the survey" {
  sections = road.parse("section,position,elevation\na,0,0\na,300,0\nb,300,0\nb,825,0")
  expect split(Draft().log(), sections, Criteria {}) == [
    segment(0, 10, rolling),
    segment(10, 10.5, :blocked(:off_section)),
    segment(10.5, 40, :rolling("bare", 1)),
    segment(40, 60, :blocked(:off_section)),
  ]
}
