// Measures the force that slowed each coast of a pair, over the speeds that the two share.
import ./coasts { Coast, Point, Range }
import ./setups { Setup }

pub const gravity = 9.80665

// m/s. A narrower band holds few readings, and a wider one blurs how the force varies with speed.
const band_width = 2.0
const max_bands = 10

// One coast's way through one band of speeds.
pub data Leg {
  force: F64,          // N of resistance, with the slope's pull taken out
  speed: F64,          // mean m/s
  speed_squared: F64,  // mean of the square, which is what drag follows
  duration: F64,       // s
}

pub data Band { outbound: Leg, inbound: Leg }

// All that a pair has to say about its setup.
pub data Measurement { speeds: Range, bands: List<Band> }

// Returns the points from the first step that touches the band to the last. Taking only the points
// inside it would favour noise in one direction at each edge, and flatten the slowing.
fn passage(points: [Point], band: Range) -> [Point] {
  touching = List.filled_by(points.size - 1, i => {
    (from, to) = (points[i].speed, points[i + 1].speed)
    min(from, to) <= band.high and band.low <= max(from, to)
  })

  first = touching.find(true) else panic("a coast passes through each of its speeds")
  last = touching.find_last_where(touches => touches) else panic("there is a first")
  points[first..last + 2]
}

// Returns the slope of the least-squares line through the values, which go with the points' times.
fn trend(points: [Point], values: [F64]) -> F64 {
  middle = points.sum(point => point.elapsed) / F64(points.size)
  var covariance = 0.0, variance = 0.0
  for i, point in points {
    covariance += (point.elapsed - middle) * (values[i] - values[0])
    variance += (point.elapsed - middle).powi(2)
  }

  covariance / variance
}

// A fitted trend in speed is a mean of the acceleration that counts the middle of a leg most. This
// is the mean of another quantity with those same weights, so that the two can be compared.
// `over_step` gives the quantity's mean from one point to the next.
fn mean(points: [Point], over_step: fn(Point, Point) -> F64) -> F64 {
  var integral = List.filled(points.size, 0.0)
  for i in 1..points.size {
    (before, after) = (points[i - 1], points[i])
    integral[i] = integral[i - 1] + over_step(before, after) * (after.elapsed - before.elapsed)
  }

  trend(points, integral)
}

fn measure_leg(coast: Coast, band: Range, setup: Setup) -> Leg {
  points = passage(coast.points, band)
  deceleration = -trend(points, points.map(point => point.speed))
  slope_pull = setup.mass * gravity * mean(points, (_, after) => after.climb)
  Leg {
    force: (setup.mass + setup.rotating_mass) * deceleration - slope_pull,
    speed: mean(points, (before, after) => (before.speed + after.speed) / 2.0),
    speed_squared: mean(points, (before, after) => before.speed * after.speed),
    duration: points[points.size - 1].elapsed - points[0].elapsed,
  }
}

// The two coasts may come in either order.
pub fn measure(a: Coast, b: Coast, setup: Setup) -> Measurement {
  require a.direction != b.direction
  claim identical(result.speeds.low, max(a.speeds.low, b.speeds.low))
  claim identical(result.speeds.high, min(a.speeds.high, b.speeds.high))

  outbound = if a.direction == :outbound { a } else { b }
  inbound = if a.direction == :outbound { b } else { a }
  speeds = a.speeds.overlap(b.speeds)
  count = (speeds.width() / band_width).floor().to_int_clamped(1, max_bands)
  width = speeds.width() / F64(count)
  bands = List.filled_by(count, i => {
    band = Range { low: speeds.low + width * F64(i), high: speeds.low + width * F64(i + 1) }
    Band {
      outbound: measure_leg(outbound, band, setup),
      inbound: measure_leg(inbound, band, setup),
    }
  })

  Measurement { speeds, bands }
}
