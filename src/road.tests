const header = "section,position,elevation\n"

test "sections are put in order, and may touch" {
  sections = parse(header + "far,500,0\nfar,900,0\nnear,0,0\nnear,500,0\n")
  expect sections.map(section => section.name) == ["near", "far"]
  expect sections[0].contains(0.0) and sections[0].contains(500.0)
  expect not sections[0].contains(-0.1) and not sections[0].contains(500.1)
}

test "the grade between two positions follows the marks between them" {
  hill = parse(header + "hill,0,10\nhill,100,11\nhill,300,7\n")[0]
  expect hill.grade_between(0.0, each(0.0, 50.0, 99.9)) == 0.01
  expect hill.grade_between(300.0, each(100.0, 200.0, 300.0)) == -0.02
  expect hill.grade_between(50.0, 150.0) == -0.005
  expect hill.grade_between(150.0, 50.0) == -0.005
}

test "a survey that can't be right is refused" {
  expect parse(header + "a,0,0\na,0,1\n") fails Mistake {
    line: 3,
    message: "a section's positions have to rise",
  }

  expect parse(header + "a,0,101.5\na,50,1015\n") fails Mistake {
    line: 3,
    message: "the elevation changes by as much as the position, or more",
  }

  expect parse(header + "a,0,0\n") fails Mistake {
    line: none,
    message: "the section \"a\" needs at least two rows",
  }

  expect parse(header + "a,0,0\na,100,0\nb,99,0\nb,200,0\n") fails Mistake {
    line: none,
    message: "the sections \"a\" and \"b\" overlap",
  }
}
