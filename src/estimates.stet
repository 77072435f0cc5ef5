// Decides whether a setup's pairs are evidence enough, and if so gives its coefficients.
import ./coasts { Range }
import ./criteria { Criteria }
import ./fit
import ./forces { Measurement, gravity }
import ./setups { Setup }

// Student's t for 95% confidence, with 1 to 10 degrees of freedom.
const t_values = [12.706, 4.303, 3.182, 2.776, 2.571, 2.447, 2.365, 2.306, 2.262, 2.228]

// A value, give or take a margin at 95% confidence.
pub data Figure { value: F64, margin: F64 }

pub data Estimate {
  crr: Figure,       // the coefficient of rolling resistance
  cda: Figure,       // the drag area, in m²
  winds: List<F64>,  // each pair's headwind for its outbound coast, in m/s
}

pub type Shortfall =
  | too_few_pairs
  | too_few_runs(Size)
  | narrow_speeds(F64)  // Only a range of speeds can tell rolling from air resistance.
  | implausible
  | too_uncertain
  | strong_wind  // Such a wind can pass for drag, in a way that all the pairs agree on.

pub type Outcome = estimated(Estimate) | withheld(Shortfall)

// Beyond the table, the formula is within half a percent.
fn t_value(freedom: Int) -> F64 { t_values.get(freedom - 1) else (1.96 + 2.6 / F64(freedom)) }

// The jackknife's margin of error, from the values that were fitted with each pair left out.
fn margin_of(refits: [F64]) -> F64 {
  require refits.size >= 2

  count = F64(refits.size)
  mean = refits.sum() / count
  variance = refits.sum(refit => (refit - mean).powi(2)) * (count - 1.0) / count
  t_value(refits.size - 1) * variance.sqrt()
}

// This is false for a margin that's NaN, as it is when one pair holds up the whole line.
fn Figure.is_sure(self, criteria: Criteria) -> Bool {
  @value.is_finite() and @margin <= @value * (criteria.max_margin / 100.0)
}

fn speed_range(measurements: [Measurement]) -> Range {
  require not measurements.is_empty()
  claim any fast in measurements { identical(result.high, fast.speeds.high) }
  claim any slow in measurements { identical(result.low, slow.speeds.low) }

  fastest = measurements.max_by(pair => pair.speeds.high) else panic("there is a pair")
  slowest = measurements.min_by(pair => pair.speeds.low) else panic("there is a pair")
  Range { low: slowest.speeds.low, high: fastest.speeds.high }
}

// Takes a measurement for each of the setup's pairs, which come from at least `runs` runs each way.
pub fn estimate(
  measurements: [Measurement],
  runs: Size,
  setup: Setup,
  criteria: Criteria,
) -> Outcome {
  claim (result is :withheld(:too_few_pairs)) == (measurements.size < criteria.min_pairs)
  claim (result is :withheld(:too_few_runs(_))) == (runs < criteria.min_pairs <= measurements.size)
  claim if result is :withheld(:too_few_runs(count)) { count == runs }
  claim if result is :estimated(_) {
    any fast in measurements {
      any slow in measurements { fast.speeds.high - slow.speeds.low >= criteria.min_span }
    }
  }

  claim if result is :estimated(found) {
    found.crr.margin <= found.crr.value * (criteria.max_margin / 100.0)
      and found.cda.margin <= found.cda.value * (criteria.max_margin / 100.0)
  }

  // Each pair has a wind, and none is over half of the fastest speed that any pair shares.
  claim if result is :estimated(found) {
    found.winds.size == measurements.size and every wind in found.winds {
      any fast in measurements { wind.abs() <= fast.speeds.high / 2.0 }
    }
  }

  // The harm: whatever the options, no figure rests on one pair, or is zero, negative or NaN.
  claim if result is :estimated(found) {
    measurements.size > 1 and found.crr.value > 0.0 and found.cda.value > 0.0
  }

  if measurements.size < criteria.min_pairs { return :withheld(:too_few_pairs) }
  if runs < criteria.min_pairs { return :withheld(:too_few_runs(runs)) }
  speeds = speed_range(measurements)
  span = speeds.width()
  if not (span >= criteria.min_span) { return :withheld(:narrow_speeds(span)) }

  solved = fit.solve(measurements) else return :withheld(:implausible)
  refits = solved.lines_without_each_pair(measurements)
  (weight, half_density) = (setup.mass * gravity, setup.air_density / 2.0)
  crr = Figure {
    value: solved.line.rolling / weight,
    margin: margin_of(refits.map(line => line.rolling)) / weight,
  }

  cda = Figure {
    value: solved.line.drag / half_density,
    margin: margin_of(refits.map(line => line.drag)) / half_density,
  }

  if not (crr.value > 0.0 and cda.value > 0.0) { return :withheld(:implausible) }
  if not (crr.is_sure(criteria) and cda.is_sure(criteria)) { return :withheld(:too_uncertain) }
  if not solved.winds.all(wind => wind.abs() <= speeds.high / 2.0) {
    return :withheld(:strong_wind)
  }

  :estimated(Estimate { crr, cda, winds: solved.winds })
}
