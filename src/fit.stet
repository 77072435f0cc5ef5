// Fits  force = rolling + drag × airspeed²  to a setup's pairs.
//
// Averaging a pair's two directions cancels most of the wind, but leaves drag × wind², which would
// pass for rolling resistance. The difference between the directions gives the wind, once the drag
// is known. So the line and the winds are worked out in turn, until they agree.
import ./forces { Band, Leg, Measurement }

const max_rounds = 100

// m/s. If it would take more wind than this to explain a pair, wind isn't the explanation.
const max_wind = 30.0

pub data Line {
  rolling: F64,  // N
  drag: F64,     // N for each (m/s)² of airspeed
}

// `winds` has each pair's headwind for the outbound coast, in m/s.
pub data Fit { line: Line, winds: List<F64> }

// A band, averaged over both directions. `pair` is the index of the measurement that it came from.
data Sample { pair: Size, airspeed_squared: F64, force: F64, weight: F64 }

// This is negative if a tailwind outruns the car, and pushes it along.
fn airspeed_squared(leg: Leg, headwind: F64) -> F64 {
  (leg.speed_squared + 2.0 * leg.speed * headwind + headwind * headwind).copysign(
    leg.speed + headwind
  )
}

// A longer leg averages out more noise, and a band is only as good as its shorter leg.
fn weight(band: Band) -> F64 { min(band.outbound.duration, band.inbound.duration) }

// Finds the steady wind that accounts for the difference between the two directions.
fn find_wind(bands: [Band], drag: F64) -> F64? {
  var low = -max_wind, high = max_wind
  if not (unexplained(bands, drag, low) > 0.0 > unexplained(bands, drag, high)) { return none }
  while high - low > 1e-9 {
    middle = (low + high) / 2.0
    if unexplained(bands, drag, middle) > 0.0 { low = middle } else { high = middle }
  }

  low
}

// Returns how much more force the outbound coast felt than this wind would cause, times the weight.
fn unexplained(bands: [Band], drag: F64, wind: F64) -> F64 {
  bands.sum(band => {
    air = airspeed_squared(band.outbound, wind) - airspeed_squared(band.inbound, -wind)
    weight(band) * (band.outbound.force - band.inbound.force - drag * air)
  })
}

fn samples_of(measurements: [Measurement], winds: [F64]) -> List<Sample> {
  var samples = List<Sample>()
  for pair, measurement in measurements {
    wind = winds[pair]
    for band in measurement.bands {
      air = airspeed_squared(band.outbound, wind) + airspeed_squared(band.inbound, -wind)
      force = band.outbound.force + band.inbound.force
      samples.push(Sample {
        pair,
        airspeed_squared: air / 2.0,
        force: force / 2.0,
        weight: weight(band),
      })
    }
  }

  samples
}

// Weighted least squares. The line isn't finite if the samples all have one airspeed.
fn line_through(samples: [Sample]) -> Line {
  total = samples.sum(sample => sample.weight)
  mean_air = samples.sum(sample => sample.weight * sample.airspeed_squared) / total
  mean_force = samples.sum(sample => sample.weight * sample.force) / total
  var covariance = 0.0, variance = 0.0
  for sample in samples {
    air = sample.airspeed_squared - mean_air
    covariance += sample.weight * air * (sample.force - mean_force)
    variance += sample.weight * air * air
  }

  drag = covariance / variance
  Line { rolling: mean_force - drag * mean_air, drag }
}

// Returns none if no positive drag and steady winds account for the measurements.
pub fn solve(measurements: [Measurement]) -> Fit? {
  claim if result is some(fit) { fit.winds.size == measurements.size }

  var line = line_through(samples_of(measurements, List.filled(measurements.size, 0.0)))
  for _ in 0..max_rounds {
    var winds = List<F64>()
    for measurement in measurements { winds.push(try find_wind(measurement.bands, line.drag)) }

    next = line_through(samples_of(measurements, winds))
    if next.drag.is_near(line.drag, line.drag * 1e-7) { return Fit { line: next, winds } }
    line = next
  }

  none
}

// Returns the line that's fitted with each pair left out in turn. How far these lines differ shows
// how sure the fit is. Whole pairs are left out, since the bands of one share its gusts and bumps.
pub fn Fit.lines_without_each_pair(self, measurements: [Measurement]) -> List<Line> {
  samples = samples_of(measurements, @winds)
  List.filled_by(
    measurements.size,
    pair => line_through(samples.filter(sample => sample.pair != pair)),
  )
}
