import random
import ./maps { Origin, RoadRow, degree, mapped_road, route_along }

const origins = [
  Origin { latitude: 0.0, longitude: 0.0 },
  Origin { latitude: -34.9, longitude: 138.6 },
  Origin { latitude: 64.0, longitude: 179.9995 },
]

// Returns the section, the position, the offset and whether it's beyond, to the nearest 10 cm.
fn Origin.describe(self, rows: [RoadRow], east: F64, north: F64) -> Text {
  found = route_along(mapped_road(rows, self)).place(@place(east, north))
  beyond = if found.is_beyond { ", beyond" } else { "" }
  "{found.section} at {found.position.to_fixed(1)}, off by {found.offset.to_fixed(1)}{beyond}"
}

test "a fix takes the position of its nearest point, in proportion between the rows" {
  bend: List<RoadRow> = [
    ("a", 1000.0, 0.0, 0.0),
    ("a", 1200.0, 0.0, 100.0),
    ("a", 1300.0, 100.0, 100.0),
  ]
  (east, north, answer) = each(
    (-7.0, 25.0, "0 at 1050.0, off by 7.0"),
    (40.0, 90.0, "0 at 1240.0, off by 10.0"),
    (-3.0, 104.0, "0 at 1200.0, off by 5.0"),
    (0.0, 0.0, "0 at 1000.0, off by 0.0"),
    (12.0, 0.0, "0 at 1000.0, off by 12.0"),
    (100.0, 100.0, "0 at 1300.0, off by 0.0"),
    (0.0, -0.002, "0 at 1000.0, off by 0.0, beyond"),
    (103.0, 96.0, "0 at 1300.0, off by 5.0, beyond"),
  )
  expect each(origins).describe(bend, east, north) == answer
}

test "where the road doubles back over itself, the lower position wins" {
  rows: List<RoadRow> = [("a", 0.0, 0.0, 0.0), ("a", 100.0, 0.0, 100.0), ("a", 190.0, 0.0, 10.0)]
  north = F64(each(1..20)) * 5.0
  expect each(origins).describe(rows, 4.0, north) == "0 at {north.to_fixed(1)}, off by 4.0"
}

test "the row that two sections share is on the one that's earlier along the road" {
  rows: List<RoadRow> = [
    ("far", 100.0, 0.0, 100.0),
    ("far", 200.0, 0.0, 200.0),
    ("near", 0.0, 0.0, 0.0),
    ("near", 100.0, 0.0, 100.0),
  ]
  origin = each(origins)
  expect origin.describe(rows, 0.0, 100.0) == "0 at 100.0, off by 0.0"
  expect origin.describe(rows, 5.0, 100.0) == "0 at 100.0, off by 5.0"
  expect origin.describe(rows, 5.0, 100.1) == "1 at 100.1, off by 5.0"
}

test "no road runs from one section to the next" {
  rows: List<RoadRow> = [
    ("a", 0.0, 0.0, 0.0),
    ("a", 100.0, 0.0, 100.0),
    ("b", 200.0, 0.0, 200.0),
    ("b", 300.0, 0.0, 300.0),
  ]
  origin = each(origins)
  expect origin.describe(rows, 0.0, 150.0) == "0 at 100.0, off by 50.0, beyond"
  expect origin.describe(rows, 0.0, 151.0) == "1 at 200.0, off by 49.0, beyond"
}

fn route_of(rows: Str) -> Frozen<Route> {
  route_along(road.parse("section,latitude,longitude,elevation\n" + rows))
}

test "a long piece of road follows a great circle, even over a pole" {
  found = route_of("a,80,0,0\na,80,180,0\n").place(Place(89.0, 90.0))
  expect found.position.is_near(10.0 * degree, 0.01) and found.offset.is_near(degree, 0.01)
}

type Degrees = Int where -2 <= it <= 2

test "any fix has a place on any road, however far apart they are" (
  ends: [(Degrees, Degrees); 2],
  fix: (Degrees, Degrees),
) {
  [from, to] = ends.map(end => (F64(end.0) * 45.0, F64(end.1) * 90.0)) else panic("there are two")
  (start, place) = (Place(from.0, from.1), Place(F64(fix.0) * 45.0, F64(fix.1) * 90.0))
  if start == Place(to.0, to.1) { return }
  found = route_of("a,{from.0},{from.1},0\na,{to.0},{to.1},0\n").place(place)
  expect 0.0 <= found.offset <= place.distance_to(start) + 0.001
}

test "a road with no coordinates, or no rows, has no route" {
  text = each("section,position,elevation\na,0,0\na,9,0", "section,latitude,longitude,elevation\n")
  expect Route(road.parse(text)) is none
}

// A plain version of placing a fix, which tries every piece on a flat map. Returns the offset, the
// position, the section and whether the fix is beyond it.
fn plain_placement(rows: [RoadRow], east: F64, north: F64) -> (F64, F64, Text, Bool) {
  var found = List<(F64, F64, Text, Bool)>()
  for i in 1..rows.size {
    ((name, low, x, y), (next_name, high, next_x, next_y)) = (rows[i - 1], rows[i])
    if name != next_name { continue }
    (dx, dy) = (next_x - x, next_y - y)
    along = ((east - x) * dx + (north - y) * dy) / (dx * dx + dy * dy)
    share = along.clamp(0.0, 1.0)
    is_beyond =
      (along < 0.0 and rows.get(i - 2)?.0 != name) or (along > 1.0 and rows.get(i + 1)?.0 != name)
    offset = (east - x - share * dx).hypot(north - y - share * dy)
    found.push((offset, low + share * (high - low), name, is_beyond))
  }

  found.min_by(item => (item.0, item.1)) else panic("the road has a piece")
}

test "on a long, tangled road, a fix is placed just as the plain version places it" {
  // At the equator, a flat map is true to well under a millimetre over this much ground.
  origin = origins[0]
  names = ["0", "1", "2", "3"]
  var rng = random.new(each(0..20)), rows = List<RoadRow>(), east = 0.0, north = 0.0, heading = 0.0
  for i in 0..200 {
    rows.push((names[i / 50], F64(i) * 10.0, east, north))
    heading += rng.normal()
    length = 1.0 + 60.0 * rng.float().powi(4)
    east += length * heading.sin()
    north += length * heading.cos()
  }

  route = route_along(mapped_road(rows, origin))
  for row in rows {
    spread = if rng.below(4) == 0 { 200.0 } else { 10.0 }
    (x, y) = (row.2 + spread * rng.normal(), row.3 + spread * rng.normal())
    found = route.place(origin.place(x, y))
    (offset, position, section, is_beyond) = plain_placement(rows, x, y)
    expect found.offset.is_near(offset, 0.001) and found.position.is_near(position, 0.1)
    expect names[found.section] == section and found.is_beyond == is_beyond
  }
}
