// Drafts the logs of a car on a flat strip, with every channel read once a second.
import ./channel { Seconds }
import ./coasts { Direction }
import ./fixtures { Draft, Row, Site, changed }

pub const flat_strip = Site { road_text: "section,position,elevation\nstrip,0,0\nstrip,1000,0\n" }

pub data Roll { start: Seconds, duration: Int, direction: Direction, speed: F64, position: F64 }

pub fn rows_at(time: Seconds, speed: Str, position: Str) -> List<Row> {
  [
    Row { time, channel: "speed", value: speed },
    Row { time, channel: "position", value: position },
    Row { time, channel: "power", value: "0" },
    Row { time, channel: "brake", value: "0" },
    Row { time, channel: "steering", value: "0" },
  ]
}

// The car during a roll. `sign` is 1 outbound and -1 inbound, and a tick is a hundredth of a
// second.
pub data Motion { sign: F64, tick: Int, speed: F64, position: F64 }

// Returns m/s², for a Crr of 0.005 and a CdA of 0.12. Any wind blows against an outbound car, and
// any grade climbs that way.
pub fn Motion.slowing(self, wind: F64 = 0.0, grade: F64 = 0.0) -> F64 {
  airspeed = @speed + @sign * wind
  drag = 0.5 * 1.2 * 0.12 * airspeed * airspeed.abs() / 260.0
  (0.005 + @sign * grade) * 9.80665 + drag
}

// The logger runs only during the rolls. It reads the speed and the steering every `stride` ticks.
pub fn draft_by(rolls: [Roll], stride: Int, slowing: fn(Motion) -> F64) -> Draft {
  var rows: List<Row> = [Row { time: 0, channel: "setup", value: "plain" }]
  for roll in rolls {
    sign = if roll.direction == :outbound { 1.0 } else { -1.0 }
    var speed = roll.speed, position = roll.position
    for tick in 0..=roll.duration * 100 {
      time = roll.start + Seconds.units(tick * 10_000)
      if tick % 100 == 0 {
        rows.append(rows_at(time, speed.to_fixed(3), position.to_fixed(1)))
      } else if tick % stride == 0 {
        rows.push(Row { time, channel: "speed", value: speed.to_fixed(3) })
        rows.push(Row { time, channel: "steering", value: "0" })
      }

      position += sign * speed / 100.0
      speed -= slowing(Motion { sign, tick, speed, position }) / 100.0
    }
  }

  Draft { rows }
}

// With `has_halves`, the speed and the steering are read at each half second too.
pub fn draft(rolls: [Roll], wind: F64 = 0.0, grade: F64 = 0.0, has_halves: Bool = false) -> Draft {
  draft_by(rolls, if has_halves { 50 } else { 100 }, car => car.slowing(wind, grade))
}

pub fn outbound(start: Seconds, duration: Int, speed: F64, position: F64) -> Roll {
  Roll { start, duration, direction: :outbound, speed, position }
}

pub fn inbound(start: Seconds, duration: Int, speed: F64, position: F64) -> Roll {
  Roll { start, duration, direction: :inbound, speed, position }
}

// A roll out from `low` and one back from `high` at each speed. One starts every 100 s.
pub fn out_and_back(speeds: [F64], duration: Int, low: F64, high: F64) -> List<Roll> {
  var rolls = List<Roll>()
  for i, speed in speeds {
    start = Seconds(200 * i)
    rolls.push(outbound(start, duration, speed, low))
    rolls.push(inbound(start + 100, duration, speed, high))
  }

  rolls
}

// Two runs each way, which are one too few for an estimate.
pub fn four_runs() -> List<Roll> { out_and_back([22.0, 18.5], 40, 50.0, 820.0) }

// Enough runs for an estimate, in a wind of 2 m/s, on a road that climbs by 1 m in a kilometre.
pub fn six_run_day(has_halves: Bool = false) -> Draft {
  draft(out_and_back([22.0, 19.0, 16.0], 36, 50.0, 880.0), 2.0, 0.001, has_halves)
}

// The speed is held for 5 s, and later for 6 s.
pub fn frozen_run() -> Draft {
  var run = draft([outbound(0, 42, 22.0, 50.0)])
  run.freeze("speed", 4, 9)
  run.freeze("speed", 20, 26)
  run
}

// One run from 22 m/s, whose speed and steering are read often enough to have spikes.
pub fn brisk_run(duration: Int) -> Draft {
  draft([outbound(0, duration, 22.0, 50.0)], has_halves: true)
}

// Two spikes cut it into pieces that are too short for a coast.
pub fn bumpy_run() -> Draft {
  changed(brisk_run(26), [("speed", 8, "0"), ("steering", 17, "-9")])
}
