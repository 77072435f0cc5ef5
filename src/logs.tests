import ./fixtures { straight }
import ./maps { route_along }
import ./road

// Seven lines, with one row of each kind.
const opening = """
  time,channel,value
  0,setup,plain
  1,speed,20
  1,position,0
  1,power,0
  1,brake,0
  1,steering,0

  """

fn read_log(text: Str) -> TestLog { parse(text, straight.setups()) }

test "each channel keeps its own times, and other channels are passed over" {
  log = read_log(opening + "2.5,Speed,19.5\n1.25,brake,1\n2,battery,full\n")
  expect log.speed.readings
    == [Reading { time: 1, value: 20.0 }, Reading { time: 2.5, value: 19.5 }]
  expect log.brake.readings[1] == Reading { time: 1.25, value: 1.0 }
}

test "Unix time keeps its microseconds" {
  expect read_log(opening + "1799400000.000001,speed,1").speed.readings[1].time == 1799400000.000001
}

test "an empty or NaN value is a missing reading, and not a zero" {
  expect read_log(opening + "2,brake,\n3,brake,NaN\n").brake.readings.size == 1
}

test "the ticks reach from the first reading of any sensor to the last" {
  expect read_log(opening).ticks() == [1]
  text = opening.replace("1,power", "0.5,power") + "2,speed,19\n2.2,brake,0\n3,steering,0\n"
  expect read_log(text).ticks() == [0.5, 1, 2, 3]
}

test "a setup holds until the next different one" {
  log = read_log(opening + "5,setup,plain\n10,setup,faired\n20,setup,\n30,setup,plain\n")
  expect log.setup_during(Span { from: -1, to: 1 }) is none
  expect log.setup_during(Span { from: 0, to: 10 }) == "plain"
  expect log.setup_during(Span { from: 9, to: 11 }) is none
  expect log.setup_during(Span { from: 10, to: 11 }) == "faired"
  expect log.setup_during(Span { from: 21, to: 22 }) is none
  expect log.setup_during(Span { from: 9, to: 31 }) is none
  expect log.setup_during(Span { from: 30, to: 99 }) == "plain"
}

test "a mistake is reported with its line" {
  (row, message) = each(
    ("0.5,speed,20", "the time isn't after that of the last speed row"),
    ("1,power,40", "the time isn't after that of the last power row"),
    ("-1,setup,plain", "the time isn't after that of the last setup row"),
    ("0,setup,faired", "the time isn't after that of the last setup row"),
    ("2,setup,bear", "the setup \"bear\" isn't in the list of setups"),
    ("2,brake,on", "the value should be a number, but is \"on\""),
    ("10:32,brake,0", "the time should be a number, but is \"10:32\""),
    ("1799400000000,brake,0", "the time is too large to be in seconds"),
    ("2,,1", "the channel has no name"),
  )
  expect read_log(opening + row) fails Mistake { line: 8, message }
}

test "a log without one of the channels is refused" {
  name = each(Sensor.all).name
  nor_fixes = if name == "position" { ", and no fix of latitude and longitude" } else { "" }
  message = "there are no {name} readings{nor_fixes}"
  expect read_log(opening.replace(name, "other")) fails Mistake { line: none, message }
}

test "a log without a setup is refused" {
  message = "no row names the setup"
  expect read_log(opening.replace("setup", "other")) fails Mistake { line: none, message }
}

test "NaN is a missing reading with either sign, and in any case" {
  (sign, word) = (each("", "-", "+"), each("nan", "NaN", "NAN"))
  expect read_log(opening + "2,speed,{sign}{word}\n").speed.readings.size == 1
}

// Eight lines, with a fix in place of the position.
const with_fix = opening.replace("1,position,0", "1,latitude,10\n1,longitude,20")

test "a fix is a latitude and a longitude at one time, unless both are 0" {
  rows = """
    2,longitude,21
    3,Longitude,22
    3,Latitude,11
    3,latitude,11
    4,latitude,12
    4.000001,longitude,23
    5,latitude,NaN
    5,longitude,24
    6,latitude,0
    6,longitude,-0.0
    7,latitude,0
    7,longitude,-180
    8,latitude,90
    8,longitude,0
    9,latitude,13
    9,longitude,
    9,position,
    """
  expect read_log(with_fix + rows).fixes == [
    Fix { time: 1, place: Place(10.0, 20.0) },
    Fix { time: 3, place: Place(11.0, 22.0) },
    Fix { time: 7, place: Place(0.0, -180.0) },
    Fix { time: 8, place: Place(90.0, 0.0) },
  ]
}

test "a bad coordinate is reported with its line, unless the log has a position" {
  (row, message) = each(
    ("2,latitude,34S", "the value should be a number, but is \"34S\""),
    ("2,latitude,90.5", "the latitude has to be from -90 to 90, but is 90.5"),
    ("2,longitude,-181", "the longitude has to be from -180 to 180, but is -181"),
    ("0.5,latitude,10", "the time isn't after that of the last latitude row"),
    ("1,longitude,21", "the time isn't after that of the last longitude row"),
    ("noon,latitude,10", "the time should be a number, but is \"noon\""),
  )
  expect read_log(with_fix + row) fails Mistake { line: 9, message }
  expect read_log(with_fix + row + "\n1,position,0") == read_log(opening)
}

test "coordinates that make no fix don't stand in for a position" {
  rows = each("1,latitude,10", "1,latitude,10\n2,longitude,20", "1,latitude,0\n1,longitude,0")
  expect read_log(opening.replace("1,position,0", rows)) fails Mistake {
    line: none,
    message: "there are no position readings, and no fix of latitude and longitude",
  }
}

test "placed fixes are the log's positions, and a lone coordinate doesn't lengthen it" {
  mapped = road.parse("section,position,latitude,longitude,elevation\na,5,10,20,0\na,9,11,20,0")
  var log = read_log(with_fix + "2,latitude,12\n2,longitude,20\n3,latitude,10\n")
  log.place_fixes(route_along(mapped))
  expect log.position.readings == [Reading { time: 1, value: 5.0 }, Reading { time: 2, value: 9.0 }]
  expect log.ticks() == [1, 2]
}
