// Places on the Earth, taken as a sphere. They're kept as vectors from its centre, so that the
// poles and the 180th meridian are like anywhere else.
import vectors { Vec3, vec3 }
import ./sheet { Sheet }

const radius = 6_371_000.0  // m

pub table Coordinate | limit: F64 {
  latitude           | 90.0
  longitude          | 180.0
}

// Fails if the degrees, which were read from this row, are out of range.
pub fn Coordinate.check(self, degrees: F64, row: Sheet) {
  if degrees.abs() > @limit {
    fail row.mistake("the {@name} has to be from -{@limit} to {@limit}, but is {degrees}")
  }
}

pub type Place { up: Vec3<F64> }  // Its length is 1.

// A place has one value, however it's written: a pole has no longitude, and -180 is 180.
pub fn Place.new(latitude: F64, longitude: F64) -> Place {
  north = latitude.to_radians()
  east = (if longitude == -180.0 { 180.0 } else { longitude }).to_radians()
  from_axis = if latitude.abs() == 90.0 { 0.0 } else { north.cos() }
  Place { up: vec3(from_axis * east.cos(), from_axis * east.sin(), north.sin()) }
}

// Returns metres over the ground.
pub fn Place.distance_to(self, other: Place) -> F64 {
  2.0 * radius * (@up - other.up).length().atan2((@up + other.up).length())
}

// Returns metres straight through the Earth. That's quicker to work out than `distance_to`, and
// ranks places in the same order.
pub fn Place.chord_to(self, other: Place) -> F64 { radius * (@up - other.up).length() }

// The shortest way from one place to another. `left` is at right angles to all of it.
pub type Arc { pub readonly from: Place, pub readonly to: Place, left: Vec3<F64> }

pub fn Arc.new(from: Place, to: Place) -> Arc {
  Arc { from, to, left: from.up.cross(to.up - from.up).normalize_or_zero() }
}

pub fn Arc.length(self) -> F64 { @from.distance_to(@to) }

// Returns the place that's this share of the way along.
pub fn Arc.place_at(self, share: F64) -> Place {
  angle = share * @length() / radius
  Place { up: @from.up.scale(angle.cos()) + @left.cross(@from.up).scale(angle.sin()) }
}

// Returns the degrees, from 0 to 180, by which the direction changes on going into the next arc.
// One that ends where it began has no direction, and can only stand for a road that came about.
pub fn Arc.turn_into(self, next: Arc) -> F64 {
  if @from == @to or next.from == next.to { return 180.0 }
  @left.cross(next.left).length().atan2(@left.dot(next.left)).to_degrees()
}

// Returns the metres by which a place is ahead of one of the arc's ends. It's negative if behind.
pub fn Arc.lead(self, place: Place, end: Place) -> F64 {
  radius * (place.up - end.up).dot(@left.cross(end.up))
}

// An end is returned exactly, so arcs that meet there agree about it.
pub fn Arc.nearest_to(self, place: Place) -> Place {
  if @lead(place, @from) > 0.0 and @lead(place, @to) < 0.0 {
    foot = place.up - @left.scale(place.up.dot(@left))
    if foot.normalize() is some(up) { return Place { up } }
  }

  if place.chord_to(@from) <= place.chord_to(@to) { @from } else { @to }
}
