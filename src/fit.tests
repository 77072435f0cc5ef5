import ./simulator { Car, there_and_back }

fn expect_true_line(line: Line, car: Car) {
  rolling = car.resistance(0.0)
  drag = car.resistance(1.0) - rolling
  expect line.rolling.is_near(rolling, rolling * 0.005)
  expect line.drag.is_near(drag, drag * 0.005)
}

// Each is a share of the way across the range that solar cars and test days have.
type Share = Int where 0 <= it <= 100

fn between(low: F64, high: F64, share: Share) -> F64 { low + (high - low) * F64(share) / 100.0 }

test "any car's resistance is found on a hilly road, with a different wind for each pair" (
  crr: Share,
  cda: Share,
  winds: [Share; 3],
) {
  car = Car { crr: between(0.003, 0.012, crr), cda: between(0.06, 0.4, cda) }
  speeds = [25.0, 19.0, 13.0]
  runs = List.filled_by(3, i => there_and_back([speeds[i]], between(-4.0, 4.0, winds[i])))
  fit = solve(car.measurements(runs.flat_map(pair => pair))) else panic("expected a fit")
  expect_true_line(fit.line, car)
  for i, wind in fit.winds { expect wind.is_near(between(-4.0, 4.0, winds[i]), 0.05) }
}

test "a tailwind that outruns the car is allowed for" {
  measurements = Car {}.measurements(there_and_back([24.0, 16.0, each(8.0, 9.0)], wind: 7.0))
  fit = solve(measurements) else panic("expected a fit")
  expect_true_line(fit.line, Car {})
}

test "a car that nearly stops on a rise is measured" {
  car = Car { crr: 0.003, cda: 0.3048 }
  measurements = car.measurements(there_and_back([25.0, 19.0, 13.0], wind: -2.08))
  fit = solve(measurements) else panic("expected a fit")
  expect_true_line(fit.line, car)
}

test "a force that falls with speed has no fit" {
  slow = Car { crr: 0.02 }.measurements(there_and_back([12.0]))
  fast = Car { crr: 0.002, cda: 0.05 }.measurements(there_and_back([25.0]))
  expect solve(slow + fast) is none
}

test "leaving out the one bad pair gives the true line" {
  good = Car {}.measurements(there_and_back([25.0, 19.0, 13.0]))
  measurements = good + Car { crr: 0.007 }.measurements(there_and_back([19.0]))
  fit = solve(measurements) else panic("expected a fit")
  expect_true_line(fit.lines_without_each_pair(measurements)[3], Car {})
}

expect solve([]) is none
