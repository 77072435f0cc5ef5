import ./coasts { Range }
import ./simulator { Car, there_and_back }

fn expect_true_line(line: Line, car: Car) {
  rolling = car.resistance(0.0)
  drag = car.resistance(1.0) - rolling
  expect line.rolling.is_near(rolling, rolling * 0.005)
  expect line.drag.is_near(drag, drag * 0.005)
}

// Each is a share of the way across the range that solar cars and test days have.
type Share = Int where 0 <= it <= 100

fn between(low: F64, high: F64, share: Share) -> F64 { low + (high - low) * F64(share) / 100.0 }

test "any car's resistance is found on a hilly road, with a different wind for each pair" (
  crr: Share,
  cda: Share,
  winds: [Share; 3],
) {
  car = Car { crr: between(0.003, 0.012, crr), cda: between(0.06, 0.4, cda) }
  speeds = [25.0, 19.0, 13.0]
  runs = List.filled_by(3, i => there_and_back([speeds[i]], between(-4.0, 4.0, winds[i])))
  fit = solve(car.measurements(runs.flat_map(pair => pair))) else panic("expected a fit")
  expect_true_line(fit.line, car)
  for i, wind in fit.winds { expect wind.is_near(between(-4.0, 4.0, winds[i]), 0.05) }
}

test "a tailwind that outruns the car is allowed for" {
  measurements = Car {}.measurements(there_and_back([24.0, 16.0, each(8.0, 9.0)], wind: 7.0))
  fit = solve(measurements) else panic("expected a fit")
  expect_true_line(fit.line, Car {})
}

test "a car that nearly stops on a rise is measured" {
  car = Car { crr: 0.003, cda: 0.3048 }
  measurements = car.measurements(there_and_back([25.0, 19.0, 13.0], wind: -2.08))
  fit = solve(measurements) else panic("expected a fit")
  expect_true_line(fit.line, car)
}

test "a force that falls with speed has no fit" {
  slow = Car { crr: 0.02 }.measurements(there_and_back([12.0]))
  fast = Car { crr: 0.002, cda: 0.05 }.measurements(there_and_back([25.0]))
  expect solve(slow + fast) is none
}

test "leaving out the one bad pair gives the true line" {
  good = Car {}.measurements(there_and_back([25.0, 19.0, 13.0]))
  measurements = good + Car { crr: 0.007 }.measurements(there_and_back([19.0]))
  fit = solve(measurements) else panic("expected a fit")
  expect_true_line(fit.lines_without_each_pair(measurements)[3], Car {})
}

// An exact leg for a car that has 12 N of rolling resistance and a drag of 0.07.
fn leg_at(speed: F64, headwind: F64, duration: F64) -> Leg {
  air = speed + headwind
  Leg { force: 12.0 + 0.07 * air * air.abs(), speed, speed_squared: speed * speed, duration }
}

fn band_at(speed: F64, wind: F64, duration: F64 = 10.0) -> Band {
  Band { outbound: leg_at(speed, wind, duration), inbound: leg_at(speed, -wind, duration) }
}

fn pair_of(take bands: List<Band>) -> Measurement {
  Measurement { speeds: Range { low: 10.0, high: 25.0 }, bands }
}

test "a wind of up to 30 m/s can explain a pair, but no more" {
  wind = each(29.9, 30.1) * each(1.0, -1.0)
  calm = pair_of([band_at(10.0, 0.0, 1000.0), band_at(25.0, 0.0, 1000.0)])
  found = solve([calm, pair_of([band_at(20.0, wind)])])
  if wind.abs() < 30.0 {
    expect found is some(fit) and fit.winds[1].is_near(wind, 0.001)
  } else {
    expect found is none
  }
}

test "a band counts for little if either of its legs is brief" {
  var wild = band_at(15.0, 0.0)
  edit leg = if each(true, false) { wild.outbound } else { wild.inbound }
  leg.duration = 0.001
  leg.force += 20.0
  fit = solve([pair_of([band_at(10.0, 0.0), wild, band_at(25.0, 0.0)])])
    else panic("expected a fit")
  expect fit.line.rolling.is_near(12.0, 0.01)
}

expect solve([]) is none
