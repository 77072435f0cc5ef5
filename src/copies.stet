// Tells whether coasts in two logs are copies of one recording, which would otherwise count twice.
//
// Being at the same time isn't enough, since many loggers start each file's clock at 0. Nor is one
// equal reading, which coarse sensors give by chance.
import ./channel { Seconds }
import ./coasts { Coast, Point }

// Times are rounded to 1 µs, and those of a copy with a new clock may round the other way. So the
// time between two readings can differ by 2 µs, or a little more for Unix time in a float.
const time_slack: Seconds = 0.000005

// m. That moves an interpolated position too, though by far less than a sensor could tell.
const position_slack = 0.0005

// With no clock to go by, two coasts have to be alike for this long before it can't be chance.
const min_retraced: Seconds = 10

fn is_long_enough(overlap: Seconds) -> Bool { overlap + time_slack >= min_retraced }

fn are_alike(a: Point, b: Point) -> Bool {
  a.speed == b.speed and (a.position - b.position).abs() <= position_slack
}

// Returns the points that may have been read at this time.
fn points_at(coast: Coast, time: Seconds) -> [Point] {
  rest = coast.points[coast.points.partition_point(point => point.time < time - time_slack)..]
  rest[..rest.find_where(point => point.time > time + time_slack) else rest.size]
}

// Both coasts have some one point, and they agree on the speed and on the position whenever both
// read it. So either may have been cut short, or have lost rows. The points' positions needn't
// agree throughout, since a lost row changes those that are interpolated from it.
pub spec fn share_readings(a: Coast, b: Coast) -> Bool {
  (any p in a.points {
    any q in b.points {
      p.time == q.time and p.speed == q.speed and p.position == q.position
    }
  })
    and (every p in a.points {
      every q in b.points {
        if p.time == q.time { p.speed == q.speed }
      }
    })
    and every p in a.position_readings {
      every q in b.position_readings {
        if p.time == q.time { p.value == q.value }
      }
    }
}

fn agree_on_positions(a: Coast, b: Coast) -> Bool {
  for reading in a.position_readings {
    at = b.position_readings.partition_point(other => other.time < reading.time)
    twin = b.position_readings.get(at) else continue
    if twin.time == reading.time and twin.value != reading.value { return false }
  }

  true
}

fn agree_by_the_clock(a: Coast, b: Coast) -> Bool {
  proved require a.is_in_order(), b.is_in_order()
  claim result == share_readings(a, b)

  if a.span.to < b.span.from or b.span.to < a.span.from { return false }

  var shares_a_point = false
  for point in a.points {
    at = b.points.partition_point(other => other.time < point.time)
    twin = b.points.get(at) else continue
    if twin.time != point.time { continue }
    if twin.speed != point.speed { return false }
    if twin.position == point.position { shares_a_point = true }
  }

  shares_a_point and agree_on_positions(a, b)
}

// The later coast begins at some point of the earlier, and follows it until one of them ends.
fn retraces(later: Coast, earlier: Coast) -> Bool {
  first = later.points.first() else return false
  if later.direction != earlier.direction { return false }
  if not (earlier.speeds.low <= first.speed <= earlier.speeds.high) { return false }

  for start, point in earlier.points {
    if not are_alike(point, first) { continue }
    rest = earlier.points[start..]
    count = min(rest.size, later.points.size)
    is_followed = every i in 0..count { are_alike(rest[i], later.points[i]) }
    if is_followed and is_long_enough(rest[count - 1].time - point.time) { return true }
  }

  false
}

// Sets b's clock back by `lead`. The coasts then have to agree on every speed that both read, and
// share most of the sparser one's points, since separate runs may share a few by chance.
fn agree_with_lead(a: Coast, b: Coast, lead: Seconds) -> Bool {
  (from, to) = (max(a.span.from, b.span.from - lead), min(a.span.to, b.span.to - lead))
  if not is_long_enough(to - from) { return false }

  var shared = 0
  for point in a.points {
    twins = points_at(b, point.time + lead)
    if twins.any(twin => are_alike(point, twin)) {
      shared += 1
    } else if not twins.is_empty() {
      // A logger may stamp a burst of speeds with almost one time, and a copy may lack some.
      ours = points_at(a, point.time)
      if not twins.any(twin => ours.any(own => own.speed == twin.speed)) { return false }
    }
  }

  2 * shared > min(
    a.points.count(point => from <= point.time <= to),
    b.points.count(point => from <= point.time - lead <= to),
  )
}

// Walks down the road with both coasts, and tries setting their clocks by each point that they
// share. So either may have lost rows, as well as having a new clock.
fn agree_by_the_road(a: Coast, b: Coast) -> Bool {
  if a.direction != b.direction or a.speeds.overlap(b.speeds).width() < 0.0 { return false }

  var i = 0, j = 0, last_tried: Seconds? = none
  while a.points.get(i) is some(p) and b.points.get(j) is some(q) {
    // A copy shares a point soon after both have begun, so there's no need to walk further.
    if min(p.time - a.span.from, q.time - b.span.from) > min_retraced { break }

    lead = q.time - p.time
    is_tried = last_tried is some(tried) and (lead - tried).abs() <= time_slack
    if are_alike(p, q) and not is_tried {
      if agree_with_lead(a, b, lead) { return true }
      last_tried = lead
    }

    ahead = if a.direction == :outbound { p.position - q.position } else { q.position - p.position }
    if ahead <= position_slack { i += 1 }
    if ahead >= -position_slack { j += 1 }
  }

  false
}

// Each test finds copies that the others miss:
// - By one clock, a single shared point will do, however little the coasts overlap.
// - By different clocks, `agree_by_the_road` allows for lost rows. But it matches readings by the
//   times between them, so it misses a copy whose times were rounded, as to a tenth of a second.
// - `retraces` finds that copy, since it matches readings by their order. So one lost row foils it.
pub fn are_copies(a: Coast, b: Coast) -> Bool {
  proved require a.is_in_order(), b.is_in_order()
  claim if share_readings(a, b) { result }

  agree_by_the_clock(a, b) or agree_by_the_road(a, b) or retraces(a, b) or retraces(b, a)
}
