// Drafts the logs of a car on a flat strip, with every channel read once a second.
import ./channel { Seconds }
import ./coasts { Direction }
import ./fixtures { Draft, Row }

pub const setups_text = "setup,mass,air_density\nplain,260,1.2\nfaired,260,1.2\n"
pub const road_text = "section,position,elevation\nstrip,0,0\nstrip,1000,0\n"

pub data Roll { start: Seconds, duration: Int, direction: Direction, speed: F64, position: F64 }

pub fn rows_at(time: Seconds, speed: Str, position: Str) -> List<Row> {
  [
    Row { time, channel: "speed", value: speed },
    Row { time, channel: "position", value: position },
    Row { time, channel: "power", value: "0" },
    Row { time, channel: "brake", value: "0" },
    Row { time, channel: "steering", value: "0" },
  ]
}

// The logger runs only during the rolls. The car's Crr is 0.005 and its CdA is 0.12. Any wind
// blows against an outbound car, and any grade climbs that way. With `has_halves`, the speed and
// the steering are read at each half second too.
pub fn draft(rolls: [Roll], wind: F64 = 0.0, grade: F64 = 0.0, has_halves: Bool = false) -> Draft {
  var rows: List<Row> = [Row { time: 0, channel: "setup", value: "plain" }]
  for roll in rolls {
    sign = if roll.direction == :outbound { 1.0 } else { -1.0 }
    var speed = roll.speed, position = roll.position
    for second in 0..=roll.duration {
      rows.append(rows_at(roll.start + Seconds(second), speed.to_fixed(3), position.to_fixed(1)))
      for hundredth in 0..100 {
        if has_halves and hundredth == 50 and second < roll.duration {
          time = roll.start + Seconds(second) + 0.5
          rows.push(Row { time, channel: "speed", value: speed.to_fixed(3) })
          rows.push(Row { time, channel: "steering", value: "0" })
        }

        position += sign * speed / 100.0
        airspeed = speed + sign * wind
        drag = 0.5 * 1.2 * 0.12 * airspeed * airspeed / 260.0
        speed -= ((0.005 + sign * grade) * 9.80665 + drag) / 100.0
      }
    }
  }

  Draft { rows }
}

pub fn outbound(start: Seconds, duration: Int, speed: F64, position: F64) -> Roll {
  Roll { start, duration, direction: :outbound, speed, position }
}

pub fn inbound(start: Seconds, duration: Int, speed: F64, position: F64) -> Roll {
  Roll { start, duration, direction: :inbound, speed, position }
}
