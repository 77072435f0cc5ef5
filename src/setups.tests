import ./sheet { Mistake }

test "the optional columns have defaults" {
  expect parse("setup,mass\nbare,250\n")
    == [Setup { name: "bare", mass: 250.0, rotating_mass: 0.0, air_density: 1.225 }]
}

test "a file from a spreadsheet is read" {
  text = "\u{feff}Mass, Setup ,rotating_mass,air_density,Note\r\n250,\"a, b\",6,1.1,wet\r\n,,,,\r\n"
  expect parse(text) == [Setup { name: "a, b", mass: 250.0, rotating_mass: 6.0, air_density: 1.1 }]
}

test "a mistake is reported with its line" {
  (row, message) = each(
    ("b,0,,", "the mass has to be above 0"),
    ("b,heavy,,", "the mass should be a number, but is \"heavy\""),
    ("b,1e999,,", "the mass should be a number, but is \"1e999\""),
    ("b,250,-1,", "the rotating_mass can't be below 0"),
    ("b,250,,0", "the air_density has to be above 0"),
    (",250,,", "the setup has no name"),
    ("a,251,,", "the setup \"a\" is listed twice"),
  )
  expect parse("setup,mass,rotating_mass,air_density\na,250,,\n{row}\n") fails Mistake {
    line: 3,
    message,
  }
}

expect parse("setup,weight\n") fails Mistake {
  line: none,
  message: "the first row has no column named mass",
}

expect parse("setup,mass\na,250,6\n") fails Mistake { line: 2, .. }

expect parse("setup,mass,air density\na,250,1.0\n") fails Mistake {
  line: none,
  message: "the column \"air density\" has to be named air_density",
}

test "an optional column is either used or refused, however its words are joined" {
  (first, second) = each(("Air", "density"), ("rotating", "Mass"))
  (joint, unit) = (each("_", " ", "-", ".", ""), each("", " (kg)", "_kg"))
  text = "setup,mass,{first}{joint}{second}{unit}\na,250,2\n"
  if joint == "_" and unit == "" {
    expect parse(text) is [setup] and max(setup.air_density, setup.rotating_mass) == 2.0
  } else {
    expect parse(text) fails Mistake { line: none, .. }
  }
}
