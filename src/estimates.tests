import math { pi }
import ./coasts { Range }
import ./simulator { Car, setup, there_and_back }

fn pairs_from(speeds: [F64], car: Car = Car {}) -> List<Measurement> {
  car.measurements(there_and_back(speeds, wind: 2.0))
}

fn outcome_of(measurements: [Measurement], criteria: Criteria = Criteria {}) -> Outcome {
  estimate(measurements, measurements.size, setup(), criteria)
}

test "three good pairs give the car's coefficients" {
  :estimated(found) = outcome_of(pairs_from([25.0, 19.0, 13.0])) else panic("expected an estimate")
  expect found.crr.value.is_near(0.005, 0.00001)
  expect found.cda.value.is_near(0.12, 0.0002)
}

test "fewer pairs give no estimate, unless that's allowed" {
  pairs = pairs_from([25.0, 13.0])
  expect outcome_of(pairs[..each(0..=2)]) == :withheld(:too_few_pairs)
  expect outcome_of(pairs, Criteria { min_pairs: 2 }) is :estimated(_)
}

test "pairs that all cover the same few speeds give no estimate" {
  pairs = pairs_from([15.0, 15.0, 15.0], Car { crr: 0.003, cda: 0.06 })
  expect outcome_of(pairs) is :withheld(:narrow_speeds(span)) and 1.0 < span < 5.0
}

test "the number of runs is checked after that of pairs, and before the span of speeds" {
  narrow = pairs_from([15.0, 15.0, 15.0], Car { crr: 0.003, cda: 0.06 })
  expect estimate(narrow[..2], 1, setup(), Criteria {}) == :withheld(:too_few_pairs)
  expect estimate(narrow, 2, setup(), Criteria {}) == :withheld(:too_few_runs(2))
}

test "the span of speeds is from the slowest of any pair to the fastest, and may equal the limit" {
  ranges = [(12.0, 14.0), (10.0, 16.0), (13.0, 15.0)]
  var pairs = pairs_from([25.0, 19.0, 13.0])
  for i, (low, high) in ranges { pairs[i].speeds = Range { low, high } }
  expect outcome_of(pairs, Criteria { min_span: 6.0 }) is :estimated(_)
  expect outcome_of(pairs, Criteria { min_span: 6.01 }) == :withheld(:narrow_speeds(6.0))
}

test "an estimate can't hang on one pair" {
  car = Car { crr: 0.003, cda: 0.06 }
  pairs = pairs_from([15.0, 15.0, 25.0], car)
  expect pairs[0].bands.size == 1
  expect outcome_of(pairs) == :withheld(:too_uncertain)
}

test "pairs that disagree give no estimate" {
  pairs = pairs_from([25.0, 13.0]) + pairs_from([19.0], Car { crr: 0.012 })
  expect outcome_of(pairs) == :withheld(:too_uncertain)
}

test "a car that seems to push itself along gets no estimate" {
  pairs = pairs_from([25.0, 22.0, 19.0], Car { crr: -0.001, cda: 0.2 })
  expect outcome_of(pairs) == :withheld(:implausible)
}

test "pairs that nothing fits give no estimate" {
  pairs =
    pairs_from([12.0, 13.0], Car { crr: 0.02 }) + pairs_from([25.0], Car { crr: 0.002, cda: 0.05 })
  expect fit.solve(pairs) is none
  expect outcome_of(pairs) == :withheld(:implausible)
}

test "any one pair's wind may be up to half of the fastest pair's speed, either way" {
  var pairs =
    Car {}.measurements(there_and_back([19.0], wind: each(-6.0, 6.0))) + pairs_from([25.0, 13.0])
  :estimated(found) = outcome_of(pairs) else panic("expected an estimate")
  for edit pair in pairs { pair.speeds = Range { low: 3.0, high: 9.0 } }
  pairs[2].speeds.high = 2.0 * found.winds[0].abs()
  expect outcome_of(pairs) == :estimated(found)

  pairs[2].speeds.high -= 0.000001
  expect outcome_of(pairs) == :withheld(:strong_wind)

  // Any other reason comes first.
  expect outcome_of(pairs, Criteria { max_margin: 0.000001 }) == :withheld(:too_uncertain)
}

// The jackknife of a mean is its usual standard error. For 1, 2 and 6, that's the root of 7/3.
expect margin_of([4.0, 3.5, 1.5]).is_near(4.303 * 1.527525, 0.0001)
expect t_value(11).is_near(2.201, 0.01) and t_value(60).is_near(2.0, 0.01)

// The share of Student's distribution that's within `t` of 0. If t is √freedom · tan(angle), the
// density of the angle goes as its cosine to the power of one less than the freedom.
fn confidence(t: F64, freedom: Int) -> F64 {
  area_up_to((t / F64(freedom).sqrt()).atan(), freedom) / area_up_to(pi / 2.0, freedom)
}

fn area_up_to(angle: F64, freedom: Int) -> F64 {
  width = angle / 1000.0
  width * List.filled_by(1000, i => (width * (F64(i) + 0.5)).cos().powi(freedom - 1)).sum()
}

test "the margin is for 95% confidence, however many pairs there are" {
  freedom = each(1..=60)
  expect confidence(t_value(freedom), freedom)
    .is_near(0.95, if freedom <= 10 { 0.0001 } else { 0.001 })
}

test "with noisy sensors, the figures are unbiased, and the margins usually hold the truth" {
  runs = there_and_back([25.0, 22.0, 19.0, 16.0, 13.0], wind: 2.0)
  found = List.filled_by(60, seed => {
    outcome = outcome_of(Car {}.measurements(runs, noise: 0.08, seed: seed))
    :estimated(each_day) = outcome else panic("expected an estimate")
    each_day
  })

  for (figures, truth) in [(found.map(day => day.crr), 0.005), (found.map(day => day.cda), 0.12)] {
    expect (figures.sum(figure => figure.value) / 60.0).is_near(truth, truth * 0.005)
    expect figures.count(figure => figure.value.is_near(truth, figure.margin)) >= 54
    expect figures.all(figure => figure.margin < truth * 0.1)
  }
}
