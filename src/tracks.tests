// Roads that were surveyed by latitude and longitude, and the fixes that a car logs on them.
import ./channel { Seconds }
import ./fixtures { Draft, Row, Site }
import ./maps { Origin }
import ./strip

// Each row is a latitude and a longitude, and they're `spacing` metres apart.
pub data Track { spacing: F64, rows: List<(F64, F64)> }

const bend_rows: List<(F64, F64)> = [
  (-34.900000, 138.600000),
  (-34.899398, 138.600815),
  (-34.898753, 138.601578),
  (-34.898068, 138.602288),
  (-34.897345, 138.602941),
  (-34.896589, 138.603533),
  (-34.895801, 138.604062),
  (-34.894987, 138.604527),
  (-34.894149, 138.604924),
  (-34.893291, 138.605252),
  (-34.892417, 138.605510),
]

const lap_rows: List<(F64, F64)> = [
  (-34.900000, 138.600000),
  (-34.899679, 138.600382),
  (-34.899302, 138.600680),
  (-34.898885, 138.600883),
  (-34.898444, 138.600983),
  (-34.897995, 138.600976),
  (-34.897556, 138.600863),
  (-34.897143, 138.600647),
  (-34.896773, 138.600337),
  (-34.896460, 138.599945),
  (-34.896215, 138.599486),
  (-34.896049, 138.598978),
  (-34.895967, 138.598439),
  (-34.895972, 138.597892),
  (-34.896066, 138.597357),
  (-34.896243, 138.596854),
  (-34.896497, 138.596402),
  (-34.896818, 138.596020),
  (-34.897195, 138.595722),
  (-34.897612, 138.595519),
  (-34.898053, 138.595419),
  (-34.898502, 138.595426),
  (-34.898941, 138.595540),
  (-34.899354, 138.595756),
  (-34.899724, 138.596065),
  (-34.900037, 138.596457),
  (-34.900282, 138.596916),
  (-34.900448, 138.597425),
  (-34.900530, 138.597963),
  (-34.900524, 138.598510),
  (-34.900431, 138.599046),
  (-34.900254, 138.599549),
  (-34.900000, 138.600000),
]

const kink_rows: List<(F64, F64)> = [
  (-34.900000, 138.600000),
  (-34.900000, 138.601097),
  (-34.900000, 138.602193),
  (-34.900000, 138.603290),
  (-34.899961, 138.604385),
  (-34.899922, 138.605481),
  (-34.899882, 138.606576),
  (-34.899843, 138.607672),
  (-34.899749, 138.608762),
  (-34.899655, 138.609853),
  (-34.899561, 138.610943),
]

// A kilometre that turns to the left by 2.5° at 300 m, and by 3.5° at 700 m.
pub const kinks = Track { spacing: 100.0, rows: kink_rows }

// A kilometre that curves gently to the left.
pub const bend = Track { spacing: 100.0, rows: bend_rows }

// A circle of 1,600 m, whose last row is its first.
pub const lap = Track { spacing: 50.0, rows: lap_rows }

// The degrees by which an arc's heading here is to the left of that at its middle.
fn heading(turn: F64, position: F64) -> F64 { turn * (position - 500.0) / 1000.0 }

// A kilometre that turns steadily to the left, by this many degrees in all.
pub fn arc(turn: F64) -> Track {
  var rows: List<(F64, F64)> = [(-34.9, 138.6)]
  for i in 0..10 {
    (latitude, longitude) = rows[i]
    bearing = (30.0 - heading(turn, 100.0 * F64(i) + 50.0)).to_radians()
    rows.push(Origin { latitude, longitude }.degrees(100.0 * bearing.sin(), 100.0 * bearing.cos()))
  }

  Track { spacing: 100.0, rows }
}

// Four runs each way on an arc, in a steady 3 m/s wind. It comes from `quarter` degrees to the left
// of straight ahead, for an outbound car at the middle.
pub fn windy_day(turn: F64, quarter: F64) -> Draft {
  rolls = strip.out_and_back([21.0, 21.0, 20.0, 20.0], 52, 10.0, 990.0)
  arc(turn).follow(strip.draft_by(rolls, 100, car => {
    angle = (quarter - heading(turn, car.position)).to_radians()
    car.slowing(3.0 * angle.cos())
  }))
}

// The road climbs by `rise` metres from each row to the next.
pub fn Track.site(self, section: Str = "strip", rise: F64 = 0.0) -> Site {
  var text = "section,latitude,longitude,elevation\n"
  for i, (latitude, longitude) in @rows {
    text.add("{section},{latitude},{longitude},{(20.0 + rise * F64(i)).to_fixed(1)}\n")
  }

  Site { road_text: text }
}

// Returns the rows of a fix that's `left` metres to the side of this position. Past either end, the
// track goes straight on.
pub fn Track.fix(self, time: Seconds, position: F64, left: F64) -> List<Row> {
  at = (position / @spacing).floor().to_int_clamped(0, @rows.size - 2)
  (from, to) = (@rows[at], @rows[at + 1])
  (north, east) = (to.0 - from.0, to.1 - from.1)
  (ahead, aside) = (position / @spacing - F64(at), left / @spacing)
  squeeze = from.0.to_radians().cos()
  latitude = from.0 + ahead * north + aside * east * squeeze
  longitude = from.1 + ahead * east - aside * north / squeeze
  [
    Row { time, channel: "latitude", value: latitude.to_fixed(6) },
    Row { time, channel: "longitude", value: longitude.to_fixed(6) },
  ]
}

// Each position becomes a fix that's a little to the left of the track.
pub fn Track.follow(self, draft: Draft) -> Draft {
  rows = draft.rows.flat_map(row => {
    if row.channel == "position" { @fix(row.time, row.number(), 1.5) } else { [row] }
  })

  Draft { rows }
}
