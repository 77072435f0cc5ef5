import ./simulator { Car, Run, there_and_back }

fn measure_runs(runs: [Run]) -> Measurement { Car {}.measurements(runs)[0] }

test "in still air, both directions feel the car's own resistance, whatever the slope" {
  measurement = measure_runs(there_and_back([each(12.0, 18.0, 25.0)]))
  expect not measurement.bands.is_empty()
  for band in measurement.bands {
    for leg in [band.outbound, band.inbound] {
      expect leg.force.is_near(Car {}.resistance(leg.speed_squared.sqrt()), 0.1)
    }
  }
}

test "a headwind for one direction is a tailwind for the other, whichever ran first" {
  runs = there_and_back([25.0], wind: 3.0)
  for band in measure_runs(if each(true, false) { runs } else { runs.reversed() }).bands {
    expect band.outbound.force.is_near(Car {}.resistance(band.outbound.speed + 3.0), 0.15)
    expect band.inbound.force.is_near(Car {}.resistance(band.inbound.speed - 3.0), 0.15)
  }
}

test "only the speeds that both coasts share are measured" {
  measurement = measure_runs([
    Run { direction: :outbound, speed: 25.0 },
    Run { direction: :inbound, speed: 19.0 },
  ])

  expect measurement.speeds.high <= 19.0 and measurement.speeds.low > 13.0
  for band in measurement.bands {
    for leg in [band.outbound, band.inbound] {
      expect measurement.speeds.low < leg.speed < measurement.speeds.high
    }
  }
}

test "a band that falls between two readings is measured from those two" {
  points = [9.0, 8.0, 5.0, 4.0].map(speed => Point {
    time: 0,
    elapsed: 9.0 - speed,
    speed,
    position: 0.0,
    climb: 0.0,
  })

  expect passage(points, Range { low: 6.0, high: 7.0 }).map(point => point.speed) == [8.0, 5.0]
}
