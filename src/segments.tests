import ./channel { Seconds }
import ./fixtures { Draft, Row, flat_road }
import ./maps { degree, equator, mapped_road }
import ./road { Road }

const rolling = State.rolling("plain", 0)

fn segment(from: Time, to: Time, take state: State) -> Segment {
  Segment { span: Span { from, to }, state }
}

fn segments_of(draft: Draft, criteria: Criteria = Criteria {}) -> List<Segment> {
  split(draft.log(), flat_road(), criteria)
}

// The whole minute is rolling, apart from this part.
fn blocked_between(from: Time, to: Time, obstacle: Obstacle) -> List<Segment> {
  [segment(0, from, rolling), segment(from, to, :blocked(obstacle)), segment(to, 60, rolling)]
}

expect segments_of(Draft()) == [segment(0, 60, rolling)]

test "one bad reading blocks the time up to the good ones on either side" {
  (channel, value, obstacle) = each(
    ("power", "0.1", Obstacle.motor_power),
    ("power", "-400", Obstacle.motor_power),
    ("steering", "-5.1", Obstacle.turning),
  )
  var draft = Draft()
  draft.set(channel, 30, value)
  expect segments_of(draft) == blocked_between(29, 31, obstacle)
}

test "a reading of the brake between two speed readings is seen" {
  var draft = Draft()
  draft.set("brake", 30.2, "1")
  draft.set("brake", 30.3, "0")
  expect segments_of(draft) == blocked_between(30, 30.5, :braking)
}

test "a glitch in the speed is cut out" {
  (value, obstacle) = each(("0", Obstacle.too_slow), ("19", Obstacle.speed_jump))
  var draft = Draft()
  draft.set("speed", 30, value)
  expect segments_of(draft) == blocked_between(29.5, 30.5, obstacle)
}

test "a gap in any one channel is blocked, unless it's allowed" {
  sensor = each(Sensor.all)
  var draft = Draft()
  draft.erase(sensor.name, 30.1, 31.9)
  expect segments_of(draft) == blocked_between(30, 32, :gap(sensor))
  expect segments_of(draft, Criteria { max_gap: 2 }) == [segment(0, 60, rolling)]
}

test "a channel that starts late or stops early has a gap there" {
  sensor = each(Sensor.all)
  var draft = Draft()
  draft.erase(sensor.name, 0, 0.9)
  draft.erase(sensor.name, 59.1, 60)
  gap = State.blocked(:gap(sensor))
  expect segments_of(draft) == [segment(0, 1, gap), segment(1, 59, rolling), segment(59, 60, gap)]
}

test "sensor noise is let through only up to the stated level" {
  var draft = Draft()
  draft.set("power", 30, "-2")
  draft.set("steering", 40, "5")
  expect segments_of(draft, Criteria { power_noise: 2.0 }) == [segment(0, 60, rolling)]
}

test "no segment rolls through a change of setup" {
  var draft = Draft()
  draft.set("setup", 30.2, "faired")
  expect segments_of(draft) == [
    segment(0, 30, rolling),
    segment(30, 30.5, :blocked(:pit_change)),
    segment(30.5, 60, :rolling("faired", 0)),
  ]
}

test "no segment rolls from one section into another, or off the survey" {
  sections = road.parse("section,position,elevation\na,0,0\na,300,0\nb,300,0\nb,825,0").sections
  expect split(Draft().log(), sections, Criteria {}) == [
    segment(0, 10, rolling),
    segment(10, 10.5, :blocked(:off_section)),
    segment(10.5, 40, :rolling("plain", 1)),
    segment(40, 60, :blocked(:off_section)),
  ]
}

test "a change in speed is a jump only if noise and slowing together can't explain it" {
  // The speeds on either side are 17.05 and 16.95, and half a second allows 0.5 + 0.75 m/s.
  (value, is_jump) = each(("18.19", false), ("18.26", true), ("15.81", false), ("15.74", true))
  var draft = Draft()
  draft.set("speed", 30, value)
  expect (segments_of(draft).size > 1) == is_jump
  expect segments_of(draft, Criteria { speed_noise: 0.6 }).size == 1
}

test "a position that's repeated for too long is blocked, just as if it were missing" {
  var draft = Draft()
  draft.set("position", 31, "655")
  expect segments_of(draft, Criteria { max_gap: 1.999999 })
    == blocked_between(30, 32, :stuck_position)
  expect segments_of(draft, Criteria { max_gap: 2 }) == [segment(0, 60, rolling)]
}

test "a speed that's held for too long is blocked until another is read" {
  var draft = Draft()
  draft.freeze("speed", 30, 35)
  expect segments_of(draft) == [segment(0, 60, rolling)]
  expect segments_of(draft, Criteria { max_hold: 4.999999 })
    == blocked_between(30, 35, :stuck_speed)
}

test "a hold may begin or end with the log" {
  var draft = Draft()
  draft.freeze("speed", 0, 5.5)
  draft.freeze("speed", 54.5, 61)
  stuck = State.blocked(:stuck_speed)
  expect segments_of(draft)
    == [segment(0, 5.5, stuck), segment(5.5, 54.5, rolling), segment(54.5, 60, stuck)]
}

test "a hold is measured whole, even where some of it has an earlier reason" {
  var draft = Draft()
  draft.freeze("speed", 30, 36)
  draft.freeze("position", 32, 34)
  expect segments_of(draft) == [
    segment(0, 30, rolling),
    segment(30, 32, :blocked(:stuck_speed)),
    segment(32, 34, :blocked(:stuck_position)),
    segment(34, 36, :blocked(:stuck_speed)),
    segment(36, 60, rolling),
  ]
}

test "positions jump if they differ by over 30 m, plus 40 m for each second of --max-gap" {
  // The positions at 30 and 31 s are 655 and 671.95, until all that follow the first are moved.
  (max_gap, limit) = each<(Seconds, F64)>((1.5, 90.0), (1.1, 74.0), (2.345, 123.8))
  (sign, is_jump) = (each(1.0, -1.0), each(true, false))
  leap = sign * (limit + if is_jump { 0.001 } else { 0.0 })
  var draft = Draft()
  draft.convert("position", position => if position > 655.0 {
    position - 16.95 + leap
  } else {
    position
  })

  expect segments_of(draft, Criteria { max_gap })
    == if is_jump { blocked_between(30, 31, :position_jump) } else { [segment(0, 60, rolling)] }
}

// The speed is read ten times a second from 30 to 31 s, and the pedals only at either end.
fn with_tenths(speeds: [F64]) -> Draft {
  var draft = Draft()
  draft.erase("brake", 30.5, 30.5)
  for i, speed in speeds {
    draft.set("speed", 30 + Seconds.units(i * 100_000), "{speed}")
  }

  draft
}

test "a change between a pedal's readings is a tap only if noise and drift can't explain it" {
  // From 30.1 to 30.3 s, they allow 0.5 + 0.1 m/s. No two neighbours differ by nearly that much.
  (first, last, is_tap) =
    each((17.3, 16.7, false), (17.3, 16.699, true), (16.7, 17.3, false), (16.7, 17.301, true))
  draft = with_tenths([17.0, first, 17.0, last, 16.96])
  expect segments_of(draft)
    == if is_tap { blocked_between(30, 31, :unread_tap) } else { [segment(0, 60, rolling)] }
  expect segments_of(draft, Criteria { speed_noise: 0.501 }).size == 1
}

test "a fall is no tap if the brake is read at either speed or between them, nor a rise the power" {
  (first, last, pedal) = each((17.4, 16.6, "brake"), (16.6, 17.4, "power"))
  var draft = with_tenths([17.0, first, 17.0, last, 16.96])
  channel = each("brake", "power")
  draft.set(channel, each<Seconds>(30.1, 30.2, 30.3), "0")
  expect (segments_of(draft).size == 1) == (channel == pedal)
}

test "a tap blocks each step that has any of the time between the pedal's readings" {
  var draft = with_tenths([17.0, 17.4, 17.0, 16.6, 16.96])
  draft.erase("brake", 30, 30)
  draft.set("brake", 29.9, "0")
  draft.set("brake", 30.35, "0")
  expect segments_of(draft) == blocked_between(29.5, 30.4, :unread_tap)
}

test "a stuck speed is given before a tap" {
  var draft = with_tenths([17.0, 17.0, 17.4, 17.0, 16.6])
  draft.freeze("speed", 25, 30.2)
  expect segments_of(draft)[1..3]
    == [segment(25, 30.2, :blocked(:stuck_speed)), segment(30.2, 31, :blocked(:unread_tap))]
}

fn segments_on(mapped: Road, draft: Draft, max_offset: F64 = 15.0) -> List<Segment> {
  split(draft.log_on(mapped), mapped.sections, Criteria { max_offset })
}

fn north_road() -> Road {
  mapped_road([("a", 0.0, 0.0, 0.0), ("a", 2000.0, 0.0, 2000.0)])
}

test "a fix that's too far from the road blocks the time up to the good ones on either side" {
  var draft = Draft().with_fixes()
  draft.set_fix(30, each(-15.01, 15.01), 655.0)
  expect segments_on(north_road(), draft) == blocked_between(29, 31, :off_road)
  expect segments_on(north_road(), draft, max_offset: 15.02) == [segment(0, 60, rolling)]
}

test "a bad fix between two speed readings is seen, though good ones are on either side" {
  (east, north, obstacle) = each((16.0, 658.0, Obstacle.off_road), (0.0, -1.0, :off_section))
  var draft = Draft().with_fixes()
  draft.set_fix(30.1, 0.0, 657.0)
  draft.set_fix(30.2, east, north)
  draft.set_fix(30.3, 0.0, 660.0)
  expect segments_on(north_road(), draft) == blocked_between(30, 30.5, obstacle)
}

test "fixes on different sections block all the time between them" {
  mapped = mapped_road([
    ("a", 0.0, 0.0, 0.0),
    ("a", 300.0, 0.0, 300.0),
    ("b", 300.0, 0.0, 300.0),
    ("b", 1110.0, 0.0, 1110.0),
  ])
  expect segments_on(mapped, Draft().with_fixes()) == [
    segment(0, 10, rolling),
    segment(10, 11, :blocked(:off_section)),
    segment(11, 59, :rolling("plain", 1)),
    segment(59, 60, :blocked(:off_section)),
  ]
}

test "a coast is on its fixes' section, though another ends at the same position" {
  mapped = mapped_road([
    ("a", 0.0, 500.0, 0.0),
    ("a", 100.0, 500.0, 100.0),
    ("b", 100.0, 0.0, 100.0),
    ("b", 2000.0, 0.0, 2000.0),
  ])
  var draft = Draft().with_fixes()
  draft.set_fix(0.5, 0.0, 100.0)
  expect segments_on(mapped, draft) == [segment(0, 60, :rolling("plain", 1))]
}

test "a change in position is a jump only if the fixes' distance and offsets can't explain it" {
  // The road's positions gain 30.5 m on the ground between the fixes at 30 and 31 s.
  mapped = mapped_road([
    ("a", 0.0, 0.0, 0.0),
    ("a", 660.0, 0.0, 660.0),
    ("a", 691.5, 0.0, 661.0),
    ("a", 2030.5, 0.0, 2000.0),
  ])
  draft = Draft().with_fixes()
  expect segments_on(mapped, draft, max_offset: 15.24) == blocked_between(30, 31, :position_jump)
  expect segments_on(mapped, draft, max_offset: 15.26) == [segment(0, 60, rolling)]
}

// A plain version of the rules in README.md and NOTES.md, which works on a draft's own rows.

fn decimal_in(row: Row) -> Seconds {
  Seconds.from_float(row.number(), :half_even) else panic("a draft's numbers are small")
}

// The channel's rows from the last that's no later than the step to the first that's no earlier.
fn rows_around(rows: [Row], channel: Str, step: Span) -> List<Row> {
  own = rows.filter(row => row.channel == channel)
  from = own.last_where(row => row.time <= step.from)?.time else return []
  to = own.first_where(row => row.time >= step.to)?.time else return []
  own.filter(row => from <= row.time <= to)
}

fn plain_position(rows: [Row], time: Time) -> F64 {
  before = rows.last_where(row => row.time <= time) else panic("there's no gap")
  after = rows.first_where(row => row.time >= time) else panic("there's no gap")
  if before.time == after.time { return before.number() }
  (since, until) = (F64(time - before.time), F64(after.time - time))
  (before.number() * until + after.number() * since) / (since + until)
}

fn has_gap(rows: [Row], limit: Seconds = 1.5) -> Bool {
  rows.is_empty() or any i in 1..rows.size { rows[i].time - rows[i - 1].time > limit }
}

// The channel's rows without those that repeat the one before, though the last row always stays.
fn new_values(rows: [Row], channel: Str) -> List<Row> {
  var own = rows.filter(row => row.channel == channel)
  last = own.pop() else panic("a log has every channel")
  own.dedup_by(row => row.value)
  own + [last]
}

// This road runs north. Its positions gain 99 m on the ground after the first kilometre.
fn stretched_road() -> Road {
  mapped_road([
    ("a", 0.0, 0.0, 0.0),
    ("a", 1000.0, 0.0, 1000.0),
    ("a", 1100.0, 0.0, 1001.0),
    ("a", 1599.0, 0.0, 1500.0),
    ("b", 1599.0, 0.0, 1500.0),
    ("b", 2099.0, 0.0, 2000.0),
  ])
}

data PlainFix { east: F64, north: F64 }

fn PlainFix.position(self) -> F64 {
  if @north > 1000.0 { @north + 99.0 } else { max(@north, 0.0) }
}

fn PlainFix.section(self) -> Size {
  if @north > 1500.0 { 1 } else { 0 }
}

fn plain_fix(rows: [Row], latitude: Row) -> PlainFix {
  longitude = rows.first_where(row => row.channel == "longitude" and row.time == latitude.time)
    else panic("a draft's fixes are whole")
  PlainFix {
    east: (longitude.number() - equator.longitude) * degree,
    north: latitude.number() * degree,
  }
}

fn plain_fault_in(fixes: [PlainFix]) -> Obstacle? {
  if fixes.any(fix => fix.east.hypot(min(fix.north, 0.0)) > 15.0) { return :off_road }
  if fixes.any(fix => fix.north < 0.0 or fix.section() != fixes[0].section()) {
    return :off_section
  }

  for i in 1..fixes.size {
    (a, b) = (fixes[i - 1], fixes[i])
    if (a.position() - b.position()).abs() > (a.east - b.east).hypot(a.north - b.north) + 30.0 {
      return :position_jump
    }
  }

  none
}

// Speeds are taken as decimals, so that a change that's just at the limit is exactly so.
fn has_plain_tap(rows: [Row], pedal: Str, step: Span) -> Bool {
  own = rows_around(rows, pedal, step)
  any i in 1..own.size {
    speeds = rows.filter(row => row.channel == "speed" and own[i - 1].time < row.time < own[i].time)
    speeds.any(a => speeds.any(b => {
      rise = decimal_in(b) - decimal_in(a)
      a.time < b.time and (if pedal == "power" { rise } else { -rise }) * 2 > 1 + (b.time - a.time)
    }))
  }
}

fn plain_state(rows: [Row], step: Span) -> State {
  for sensor in Sensor.all {
    if has_gap(rows_around(rows, sensor.name, step)) { return :blocked(:gap(sensor)) }
  }

  named = rows.filter(row => row.channel == "setup" and row.time < step.to)
  setup = named.last_where(row => row.time <= step.from)?.value else ""
  if setup == "" or named.any(row => row.time > step.from and row.value != setup) {
    return :blocked(:pit_change)
  }

  limits = [
    ("power", 0.0, Obstacle.motor_power),
    ("brake", 0.0, :braking),
    ("steering", 5.0, :turning),
  ]
  for (channel, limit, obstacle) in limits {
    if rows_around(rows, channel, step).any(row => row.number().abs() > limit) {
      return :blocked(obstacle)
    }
  }

  [before, after] = rows_around(rows, "speed", step).map(row => row.number()) else panic("one step")
  if min(before, after) < 3.0 { return :blocked(:too_slow) }
  fixes = rows_around(rows, "latitude", step).map(row => plain_fix(rows, row))
  if plain_fault_in(fixes) is some(obstacle) { return :blocked(obstacle) }
  positions = rows_around(rows, "position", step)
  if [step.from, step.to].any(time => plain_position(positions, time) < 0.0) {
    return :blocked(:off_section)
  }

  metres = positions.map(row => decimal_in(row))
  has_leap = any i in 1..metres.size { (metres[i] - metres[i - 1]).abs() > 90 }
  if has_leap { return :blocked(:position_jump) }
  if (after - before).abs() > 0.5 + 1.5 * F64(step.duration()) { return :blocked(:speed_jump) }
  if has_gap(rows_around(new_values(rows, "position"), "position", step)) {
    return :blocked(:stuck_position)
  }

  if has_gap(rows_around(new_values(rows, "speed"), "speed", step), 5) {
    return :blocked(:stuck_speed)
  }

  if has_plain_tap(rows, "brake", step) or has_plain_tap(rows, "power", step) {
    return :blocked(:unread_tap)
  }

  :rolling(setup, fixes.first()?.section() else 0)
}

fn plain_segments(draft: Draft) -> List<Segment> {
  placed = draft.rows.filter(row => row.channel == "latitude").map(row => {
    Row { ..row, channel: "position", value: "{plain_fix(draft.rows, row).position()}" }
  })

  rows = (draft.rows + placed).sorted_by(row => row.time)
  times = rows.filter(row => row.channel != "setup").map(row => row.time)
  var cuts = rows.filter(row => row.channel == "speed").map(row => row.time)
  cuts.extend([times[0], times[times.size - 1]])
  cuts.sort()
  cuts.dedup()
  steps = List.filled_by(cuts.size - 1, i => {
    segment(cuts[i], cuts[i + 1], plain_state(rows, Span { from: cuts[i], to: cuts[i + 1] }))
  })

  steps.chunks_by(step => step.state).map(alike => {
    segment(alike[0].span.from, alike[alike.size - 1].span.to, alike[0].state)
  })
}

// Faults are kept to a log of eight seconds, so that they often meet.
type Tenth = Int where 0 <= it <= 80

table Fault | channel: Str | value: Str {
  outage    | ""           | ""
  pit       | "setup"      | ""
  refit     | "setup"      | "faired"
  power     | "power"      | "-0.1"
  brake     | "brake"      | "1"
  turn      | "steering"   | "5.1"
  crawl     | "speed"      | "2.99"
  off       | "position"   | "-5000"
  leap      | "position"   | "230.5"
  jump      | "speed"      | "3"
  stick     | "position"   | "150"
  freeze    | "speed"      | ""
}

fn Draft.spoil(edit self, fault: Fault, sensor: Sensor, at: Tenth) {
  time = Seconds.units(at * 100_000)
  if fault == :outage {
    // The reading in the middle stays, since a log without the channel is refused.
    @rows.retain(
      row => row.channel != sensor.name or row.time == 4 or not (time <= row.time <= time + 1)
    )
  } else if fault == :freeze {
    @freeze(fault.channel, time, time + 5.1)
  } else {
    @set(fault.channel, time, fault.value)
    if fault == :stick { @set(fault.channel, Seconds(at / 10 + 1), fault.value) }
  }
}

fn short_draft() -> Draft { Draft { rows: Draft().rows.filter(row => row.time <= 8) } }

test "of any two faults at one time, the first in the list of reasons is given" {
  var draft = short_draft()
  draft.spoil(each(Fault.all), :steering, 20)
  draft.spoil(each(Fault.all), :power, 20)
  expect segments_of(draft) == plain_segments(draft)
}

test "any spoiled log is cut just as the plain version cuts it" (
  faults: List<(Fault, Sensor, Tenth)>,
) {
  var draft = short_draft()
  for (fault, sensor, at) in faults.first_items(12) { draft.spoil(fault, sensor, at) }
  expect segments_of(draft) == plain_segments(draft)
}

type Wobble = Int where -6 <= it <= 6

test "however the speed wanders between the pedals' readings, the plain version agrees" (
  wobbles: [Wobble; 30],
  pedals: List<(Bool, Tenth)>,
  faults: List<(Fault, Sensor, Tenth)>,
) {
  var draft = short_draft(), hundredths = 1980
  draft.rows.retain(row => row.channel != "brake" or F64(row.time).floor() == F64(row.time))
  for i, wobble in wobbles {
    hundredths += 5 * wobble
    draft.set("speed", 2 + Seconds.units(i * 100_000), "{F64(hundredths) / 100.0}")
  }

  for (is_brake, at) in pedals.first_items(6) {
    draft.set(if is_brake { "brake" } else { "power" }, Seconds.units(at * 100_000), "0")
  }

  for (fault, sensor, at) in faults.first_items(2) { draft.spoil(fault, sensor, at) }
  expect segments_of(draft) == plain_segments(draft)
}

table Stray  | east: F64 | north: F64 {
  near       | 14.9      | 141.0
  far        | -15.1     | 142.0
  behind     | 0.0       | -1.0
  far_behind | 12.0      | -12.0
  ahead      | 0.0       | 245.0
  gained     | 0.0       | 1200.0
  far_gained | 20.0      | 1300.0
  next       | 0.0       | 1700.0
}

test "of a fault and a stray fix at one time, the first in the list of reasons is given" {
  var draft = short_draft()
  draft.spoil(each(Fault.all), :position, 20)
  draft = draft.with_fixes()
  stray = each(Stray.all)
  draft.set_fix(each(2, 2.2), stray.east, stray.north)
  expect segments_on(stretched_road(), draft) == plain_segments(draft)
}

test "any spoiled log of fixes is cut just as the plain version cuts it" (
  faults: List<(Fault, Sensor, Tenth)>,
  strays: List<(Stray, Tenth)>,
) {
  var draft = short_draft()
  for (fault, sensor, at) in faults.first_items(4) { draft.spoil(fault, sensor, at) }
  draft = draft.with_fixes()
  for (stray, at) in strays.first_items(12) {
    draft.set_fix(Seconds.units(at * 100_000), stray.east, stray.north)
  }

  expect segments_on(stretched_road(), draft) == plain_segments(draft)
}
