// Rolls a car whose resistance is known over a hilly road, and writes the log that it would make.
// The physics is written out here, and uses none of the program's.
import random
import ./coasts { Coast, Direction }
import ./criteria { Criteria }
import ./fixtures { Site }
import ./forces { Measurement }
import ./setups { Setup }

// The setup "faired" is like "plain", but is listed as tested in air that's half as dense.
pub const hill = Site {
  road_text: "section,position,elevation\nhill,0,0\nhill,400,2\nhill,700,1\nhill,1200,3\n",
  setups_text: "setup,mass,rotating_mass,air_density\nplain,250,10,1.15\nfaired,250,10,0.575\n",
}

fn grade(position: F64) -> F64 {
  if position < 400.0 { 2.0 / 400.0 } else if position < 700.0 { -1.0 / 300.0 } else { 2.0 / 500.0 }
}

pub data Car { crr: F64 = 0.005, cda: F64 = 0.12 }

pub fn Car.resistance(self, airspeed: F64) -> F64 {
  @crr * 250.0 * 9.80665 + 0.5 * 1.15 * @cda * airspeed * airspeed.abs()
}

// `wind` blows against an outbound car.
pub data Run { direction: Direction, speed: F64, wind: F64 = 0.0 }

pub fn there_and_back(speeds: [F64], wind: F64 = 0.0) -> List<Run> {
  speeds.flat_map(speed => Direction.all.map(direction => Run { direction, speed, wind }))
}

// The logger runs only during the runs, which start five minutes apart. `noise` is the standard
// deviation of the speed in m/s, and that of the position is 20 times as many metres.
pub fn Car.log_text(self, runs: [Run], noise: F64 = 0.0, seed: Int = 0) -> Text {
  var text = "time,channel,value\n0,setup,plain\n", rng = random.new(seed)
  for i, run in runs {
    sign = if run.direction == :outbound { 1.0 } else { -1.0 }
    var position = 600.0 - sign * 590.0, speed = run.speed, tick = 0
    while 0.0 <= position <= 1200.0 and speed > 2.5 and tick < 250 * 50 {
      time = F64(i * 300) + F64(tick) / 50.0
      if tick % 10 == 0 { text.add("{time},speed,{speed + noise * rng.normal()}\n") }
      if tick % 50 == 7 {
        text.add("{time},position,{position + 20.0 * noise * rng.normal()}\n")
      }

      if tick % 50 == 21 {
        text.add("{time},power,0\n{time},brake,0\n{time},steering,0\n")
      }

      force = @resistance(speed + sign * run.wind) + 250.0 * 9.80665 * sign * grade(position)
      position += sign * speed / 50.0
      speed -= force / 260.0 / 50.0
      tick += 1
    }
  }

  text
}

pub fn Car.coasts(self, runs: [Run], noise: F64 = 0.0, seed: Int = 0) -> List<Coast> {
  log = hill.log(@log_text(runs, noise, seed))
  coasts.find(log, hill.sections(), Criteria {})
    .filter_map(stretch => if stretch is :accepted(coast) { coast } else { none })
}

// Each run is measured with the one after it. A car that drops below the lowest speed on a rise may
// creep back over it on the way down, and that second coast is left out.
pub fn Car.measurements(self, runs: [Run], noise: F64 = 0.0, seed: Int = 0) -> List<Measurement> {
  found = @coasts(runs, noise, seed).filter(coast => coast.points[0].speed > 3.1)
  expect found.size == runs.size
  List.filled_by(found.size / 2, i => forces.measure(found[2 * i], found[2 * i + 1], setup()))
}

pub fn setup() -> Setup { hill.setups()[0] }
