import ./maps { mapped_road }

const header = "section,position,elevation\n"

test "sections are put in order, and may touch" {
  sections = parse(header + "far,500,0\nfar,900,0\nnear,0,0\nnear,500,0\n").sections
  expect sections.map(section => section.name) == ["near", "far"]
  expect sections[0].contains(0.0) and sections[0].contains(500.0)
  expect not sections[0].contains(-0.1) and not sections[0].contains(500.1)
}

test "the grade between two positions follows the marks between them" {
  hill = parse(header + "hill,0,10\nhill,100,11\nhill,300,7\n").sections[0]
  expect hill.grade_between(0.0, each(0.0, 50.0, 99.9)) == 0.01
  expect hill.grade_between(300.0, each(100.0, 200.0, 300.0)) == -0.02
  expect hill.grade_between(50.0, 150.0) == -0.005
  expect hill.grade_between(150.0, 50.0) == -0.005
}

test "a survey that can't be right is refused" {
  expect parse(header + "a,0,0\na,0,1\n") fails Mistake {
    line: 3,
    message: "a section's positions have to rise",
  }

  expect parse(header + "a,0,101.5\na,50,1015\n") fails Mistake {
    line: 3,
    message: "the elevation changes by as much as the position, or more",
  }

  expect parse(header + "a,0,0\n") fails Mistake {
    line: none,
    message: "the section \"a\" needs at least two rows",
  }

  expect parse(header + "a,0,0\na,100,0\nb,99,0\nb,200,0\n") fails Mistake {
    line: none,
    message: "the sections \"a\" and \"b\" overlap",
  }
}

const by_place = "section,latitude,longitude,elevation\n"

test "without positions, each row adds its distance from the row before, even across sections" {
  rows = "a,0,0,0\na,0.001,0,0\na,0.001,0.002,0\nb,0.002,0.002,0\nb,0.003,0.002,0\n"
  sections = parse(by_place + rows + "c,0.003,0.002,0\nc,0.002,0.002,0\n").sections
  expect sections.map(section => section.marks.map(mark => mark.position.to_fixed(1)).join(" "))
    == ["0.0 111.2 333.6", "444.8 556.0", "556.0 667.2"]
}

test "a road with positions uses them, whatever its coordinates are" {
  (columns, cells) = each(
    ("latitude,longitude", "1,1"),
    ("latitude,longitude", "3454.0,"),
    ("latitude,Longitude (deg)", "south,2"),
  )
  text = "section,position,elevation,{columns}\na,5,0,{cells}\na,50,1,{cells}\n"
  expect parse(text).sections == parse(header + "a,5,0\na,50,1\n").sections
}

test "a bad row of coordinates is refused with its line" {
  (row, message) = each(
    ("a,south,180,0", "the latitude should be a number, but is \"south\""),
    ("a,NaN,180,0", "the latitude should be a number, but is \"NaN\""),
    ("a,10,,0", "the longitude should be a number, but is \"\""),
    ("a,-90.001,180,0", "the latitude has to be from -90 to 90, but is -90.001"),
    ("a,10,180.001,0", "the longitude has to be from -180 to 180, but is 180.001"),
    ("a,10,180,0", "the row is at the same place as its section's row before"),
    ("a,10,-180,0", "the row is at the same place as its section's row before"),
    ("a,south,180,high", "the latitude should be a number, but is \"south\""),
    (",10,180,high", "the elevation should be a number, but is \"high\""),
    (",10,180,0", "the section has no name"),
    ("a,10.001,180,112", "the elevation changes by as much as the position, or more"),
  )
  expect parse(by_place + "a,10,180,0\n" + row) fails Mistake { line: 3, message }
}

test "sections whose rows are shuffled together overlap" {
  expect parse(by_place + "a,1,0,0\nb,2,0,0\na,3,0,0\nb,4,0,0\n") fails Mistake {
    line: none,
    message: "the sections \"a\" and \"b\" overlap",
  }
}

test "a road needs a position or both coordinates" {
  expect parse("section,elevation,{each("latitude", "longitude", "width")}\n") fails Mistake {
    line: none,
    message: "the first row has no column named position, nor both latitude and longitude",
  }

  expect parse("section,elevation,latitude,longitude,Position (m)\n") fails Mistake {
    line: none,
    message: "the column \"position (m)\" has to be named position",
  }
}

test "a road with positions has its coordinates checked when they're needed" {
  (cells, message) = each(
    ("3454.5,2", "the latitude has to be from -90 to 90, but is 3454.5"),
    ("0,2", "the row is at the same place as its section's row before"),
    ("1e-200,2", "the row is at the same place as its section's row before"),
  )
  text = "section,position,elevation,latitude,longitude\na,0,0,0,2\na,50,0,{cells}\n"
  expect parse(text).courses() fails Mistake { line: 3, message }
}

type Metres = Int where -500 <= it <= 500
type Percent = Int where 0 <= it <= 100

fn course_of(road: Road) -> Course { (road.courses() else panic("the road has coordinates"))[0] }

// Rows are 100 apart by position, whatever they are on the ground. Each is metres east and north.
fn course_through(rows: [(F64, F64)]) -> Course {
  course_of(
    mapped_road(List.filled_by(rows.size, i => ("a"[..], 100.0 * F64(i), rows[i].0, rows[i].1)))
  )
}

fn plain_point(rows: [(F64, F64)], position: F64) -> (F64, F64) {
  at = (position / 100.0).floor().to_int_clamped(0, rows.size - 2)
  (from, to, share) = (rows[at], rows[at + 1], position / 100.0 - F64(at))
  (from.0 + share * (to.0 - from.0), from.1 + share * (to.1 - from.1))
}

test "a bend is the change of bearing on a flat map, between any two positions" (
  easts: [Metres; 5],
  from: Percent,
  length: Percent,
) {
  rows = List.filled_by(5, i => (F64(easts[i]), 80.0 * F64(i)))
  (low, high) = (F64(from), F64(from + 30) + 2.7 * F64(length))
  [a, b, c] = [low, (low + high) / 2.0, high].map(position => plain_point(rows, position))
    else panic("there are three")
  turn = (c.0 - b.0).atan2(c.1 - b.1) - (b.0 - a.0).atan2(b.1 - a.1)
  expect course_through(rows).bend_between(low, high).is_near(turn.abs().to_degrees(), 0.0001)
}

test "a straight road has no bend at all, wherever it is" {
  rows = each("a,-34.9,138.6,0\na,-34.89,138.61,0", "a,64,179.99,0\na,64.01,-179.99,0")
  course = course_of(parse(by_place + rows))
  expect course.bend_between(F64(each(0..10)) * 31.7, F64(each(10..20)) * 33.1) == 0.0
}

test "a road that comes back to where it was bends by 180 degrees, and no more" {
  lap = [(0.0, 0.0), (0.0, 90.0), (70.0, 50.0), (0.0, 0.0)]
  (rows, end) =
    each((lap[..] + [], 300.0), (lap[..] + [(0.0, 90.0), (0.0, 180.0), (0.0, 270.0)], 600.0))
  expect course_through(rows).bend_between(0.0, end) == 180.0
}
