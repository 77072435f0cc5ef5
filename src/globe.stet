// Places on the Earth, taken as a sphere. They're kept as vectors from its centre, so that the
// poles and the 180th meridian are like anywhere else.
import vectors { Vec3, vec3 }
import ./sheet { Sheet }

const radius = 6_371_000.0  // m

pub table Coordinate | limit: F64 {
  latitude           | 90.0
  longitude          | 180.0
}

// Reads this coordinate, in degrees, from a column of the row.
pub fn Coordinate.read(self, row: Sheet, column: Str) -> F64 {
  degrees = row.number(column)
  if degrees.abs() > @limit {
    fail row.mistake("the {@name} has to be from -{@limit} to {@limit}, but is {row.text(column)}")
  }

  degrees
}

pub type Place { up: Vec3<F64> }  // Its length is 1.

// A place has one value, however it's written: a pole has no longitude, and -180 is 180.
pub fn Place.new(latitude: F64, longitude: F64) -> Place {
  north = latitude.to_radians()
  east = (if longitude == -180.0 { 180.0 } else { longitude }).to_radians()
  from_axis = if latitude.abs() == 90.0 { 0.0 } else { north.cos() }
  Place { up: vec3(from_axis * east.cos(), from_axis * east.sin(), north.sin()) }
}

// Returns metres over the ground.
pub fn Place.distance_to(self, other: Place) -> F64 {
  2.0 * radius * (@up - other.up).length().atan2((@up + other.up).length())
}
