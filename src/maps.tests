// Flat maps of small parts of the globe, so that tests can draw roads and fixes in metres.
import ./globe { Place }
import ./road { Road }
import ./route { Route }

// A degree of any great circle, in metres.
pub const degree = 111_194.926645

// The latitude and longitude that a map is drawn around.
pub data Origin { latitude: F64, longitude: F64 }

// Here a flat map is true to well under a millimetre, over the ground that a test covers.
pub const equator = Origin { latitude: 0.0, longitude: 30.0 }

// Returns the latitude and longitude that are this many metres from the origin.
pub fn Origin.degrees(self, east: F64, north: F64) -> (F64, F64) {
  longitude = @longitude + east / degree / @latitude.to_radians().cos()
  (@latitude + north / degree, if longitude > 180.0 { longitude - 360.0 } else { longitude })
}

pub fn Origin.place(self, east: F64, north: F64) -> Place {
  (latitude, longitude) = @degrees(east, north)
  Place(latitude, longitude)
}

// A row of a road: its section, its position, and its metres east and north of the origin.
pub type RoadRow = (Str, F64, F64, F64)

pub fn mapped_road(rows: [RoadRow], origin: Origin = equator) -> Road {
  var text = "section,position,latitude,longitude,elevation\n"
  for (section, position, east, north) in rows {
    (latitude, longitude) = origin.degrees(east, north)
    text.add("{section},{position},{latitude},{longitude},0\n")
  }

  road.parse(text)
}

pub fn route_along(mapped: Road) -> Frozen<Route> {
  Frozen.of(Route(mapped) else panic("the road has coordinates"))
}
