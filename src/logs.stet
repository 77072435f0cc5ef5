// A test log: CSV with a row for each reading, so that every channel keeps its own rate.
import ./channel { Channel, Reading, Seconds, Span, Time }
import ./globe { Coordinate, Place }
import ./route { Placement, Route }
import ./setups { Setup }
import ./sheet { Mistake, Sheet }

const columns = ["time", "channel", "value"]

pub type Sensor = speed | position | power | brake | steering

// From this time on, the car has this setup, or none while the crew works on it.
pub data Fitting { time: Time, setup: Text? }

pub data Fix { time: Time, place: Place }

pub type TestLog {
  pub readonly speed: Channel = Channel.new(),     // m/s
  pub readonly position: Channel = Channel.new(),  // m along the road
  pub readonly power: Channel = Channel.new(),     // W, below 0 when regenerating
  pub readonly brake: Channel = Channel.new(),     // 0 when released
  pub readonly steering: Channel = Channel.new(),  // degrees from straight ahead
  pub readonly fittings: List<Fitting> = [],

  // Only a log with no positions of its own has fixes. It gets its positions by placing them on
  // a route.
  pub readonly fixes: List<Fix> = [],
  pub readonly route: Frozen<Route>? = none,
  pub readonly placements: List<Placement> = [],
}
  claim every j in 0..@fittings.size {
    every i in 0..j { @fittings[i].time < @fittings[j].time }
  }
  claim every j in 0..@fixes.size {
    every i in 0..j { @fixes[i].time < @fixes[j].time }
  }

  // A log of fixes has no position that doesn't come from a fix, with its placement beside it.
  claim @placements.size == (if @fixes.is_empty() { 0 } else { @position.readings.size })
  claim (@route is none) == @placements.is_empty()
  claim every i, placement in @placements { placement.position == @position.readings[i].value }

pub fn TestLog.channel(self, sensor: Sensor) -> read Channel {
  match sensor {
    :speed => @speed
    :position => @position
    :power => @power
    :brake => @brake
    :steering => @steering
  }
}

pub fn TestLog.reading_count(self) -> Int {
  Sensor.all.sum(sensor => @channel(sensor).readings.size)
}

// Returns a log with the same positions, fixes and setups, and these for its other channels.
pub fn TestLog.with_channels(
  self,
  take speed: Channel,
  take power: Channel,
  take brake: Channel,
  take steering: Channel,
) -> TestLog {
  TestLog { ..self, speed, power, brake, steering }
}

// Some sensor has a reading at this time.
pub spec fn TestLog.reads_at(self, time: Time) -> Bool {
  any sensor: Sensor { @channel(sensor).reads_at(time) }
}

// No speed is read between the two times, and it's read at each that's within the speed channel.
pub spec fn TestLog.is_step(self, from: Time, to: Time) -> Bool {
  speeds = @speed.readings
  from < to
    and (every reading in speeds { not (from < reading.time < to) })
    and if speeds.size > 0 and speeds[0].time <= from and to <= speeds[speeds.size - 1].time {
      @speed.reads_at(from) and @speed.reads_at(to)
    }
}

// Returns the times of the log's first and last readings, or none if it has no readings.
fn TestLog.extent(self) -> (Time, Time)? {
  claim if result is some((start, end)) { @reads_at(start) and @reads_at(end) }
  claim every sensor: Sensor {
    every reading in @channel(sensor).readings {
      result is some((start, end)) and start <= reading.time <= end
    }
  }

  var ends = List<Time>()
  for i, sensor in Sensor.all {
    invariant every end in ends { @reads_at(end) }
    invariant every done in Sensor.all[..i] {
      (@channel(done).readings.first() is some(first)
          and ends.has(first.time)
          and @channel(done).readings.last() is some(last)
          and ends.has(last.time))
        or @channel(done).readings.is_empty()
    }

    readings = @channel(sensor).readings
    if readings.first() is some(first) { ends.push(first.time) }
    if readings.last() is some(last) { ends.push(last.time) }
  }

  (try ends.min(), try ends.max())
}

// Returns the times at which the log is cut into steps: its first, each speed reading's, its last.
pub fn TestLog.ticks(self) -> List<Time> {
  claim every i in 1..result.size { @is_step(result[i - 1], result[i]) }
  claim every time in result { @reads_at(time) }
  claim every time: Time {
    if @reads_at(time) {
      result.size > 0 and result[0] <= time <= result[result.size - 1]
    }
  }

  (start, end) = @extent() else return []
  prove every reading in @channel(:speed).readings {
    start <= reading.time <= end and @reads_at(reading.time)
  }

  var times = @speed.readings.map(reading => reading.time)
  if times.first() != start { times.insert(0, start) }
  if times.last() != end { times.push(end) }
  times
}

// This setup was fitted by the start of the span, and nothing else was from then until its end.
pub spec fn has_setup(fittings: [Fitting], span: Span, setup: Str) -> Bool {
  fittings.size > 0 and fittings[0].time <= span.from and every i in 0..fittings.size {
    if fittings[i].time < span.to and (i == fittings.size - 1 or span.from < fittings[i + 1].time) {
      fittings[i].setup is some(name) and name == setup
    }
  }
}

// Returns none if the car had no setup for some of the span, or changed it.
pub fn TestLog.setup_during(self, span: Span) -> Str? {
  claim if result is some(setup) { has_setup(@fittings, span, setup) }
  claim if result is none {
    every setup: Text { not has_setup(@fittings, span, setup) }
  }

  start = @fittings.partition_point(fitting => fitting.time <= span.from)
  end = @fittings.partition_point(fitting => fitting.time < span.to)
  if start == 0 { return none }
  setup = try @fittings[start - 1].setup
  for i in start..end {
    if not (@fittings[i].setup is some(other) and other == setup) { return none }
  }

  setup
}

// Turns each fix into a position reading, however far from the road it is.
pub fn TestLog.place_fixes(edit self, route: Frozen<Route>) {
  require not @fixes.is_empty()
  claim @route is some(kept) and identical(kept, route)
  claim @placements.size == @fixes.size and every i, fix in @fixes {
    @position.readings[i].time == fix.time and identical(@placements[i], route.place(fix.place))
  }

  placements = @fixes.map(fix => route.place(fix.place))
  var position = Channel.new()
  for i, fix in @fixes {
    is_in_order = position.add(Reading { time: fix.time, value: placements[i].position })
    if not is_in_order { panic("the fixes' times rise") }
  }

  @position = position
  @route = route
  @placements = placements
}

// Returns the placements of the fixes around the span. A log of positions has none.
pub fn TestLog.placements_around(self, span: Span) -> [Placement] {
  if @placements.is_empty() { return @placements }
  (start, end) = @position.bounds(span)
  @placements[start..end]
}

// Returns false if the reading is out of order.
fn TestLog.add_reading(edit self, sensor: Sensor, reading: Reading) -> Bool {
  proved require @fixes.is_empty()

  match sensor {
    :speed => @speed.add(reading)
    :position => @position.add(reading)
    :power => @power.add(reading)
    :brake => @brake.add(reading)
    :steering => @steering.add(reading)
  }
}

// Returns false if the fitting is out of order. An exact repeat of the last one is harmless.
fn TestLog.add_fitting(edit self, take fitting: Fitting) -> Bool {
  if @fittings.last() is some(last) and fitting.time <= last.time { return fitting == last }
  @fittings.push(fitting)
  true
}

fn read_time(row: Sheet) -> Time {
  if Seconds.from_float(row.number("time"), :half_even) is some(seconds) {
    if Time.of(seconds) is some(time) { return time }
  }

  fail row.mistake("the time is too large to be in seconds")
}

fn read_fitting(row: Sheet, setups: [Setup]) -> Fitting {
  name = row.text("value")
  if name.is_empty() { return Fitting { time: read_time(row), setup: none } }
  if not setups.any(setup => setup.name == name) {
    fail row.mistake("the setup \"{name}\" isn't in the list of setups")
  }

  Fitting { time: read_time(row), setup: name }
}

// Returns none if the sensor had nothing to say, which leaves a gap in its channel.
fn read_reading(row: Sheet) -> Reading? {
  value = row.text("value")
  is_nan = ["nan", "-nan", "+nan"].any(word => value.equals_no_case_ascii(word))
  if value.is_empty() or is_nan { return none }
  Reading { time: read_time(row), value: row.number("value") }
}

// Sorting would hide a clock that restarted, and shuffle two runs together.
fn out_of_order(row: Sheet, channel: Str) -> Mistake {
  row.mistake("the time isn't after that of the last {channel} row")
}

// A fix is a latitude and a longitude at one time. A receiver with no signal may give 0, 0.
fn read_fixes(text: Str) -> List<Fix> {
  claim if succeeds {
    every j in 0..result.size {
      every i in 0..j { result[i].time < result[j].time }
    }
  }

  var rows = Sheet(text, columns), latitudes = Channel.new(), longitudes = Channel.new()
  while rows.next() {
    coordinate = Coordinate.from_name(rows.name("channel").lower_ascii()) else continue
    reading = read_reading(rows) else continue
    coordinate.check(reading.value, rows)
    edit readings = if coordinate == :latitude { latitudes } else { longitudes }
    if not readings.add(reading) { fail out_of_order(rows, coordinate.name) }
  }

  var fixes = List<Fix>()
  for done, latitude in latitudes.readings {
    invariant every fix in fixes { done > 0 and fix.time <= latitudes.readings[done - 1].time }

    at = longitudes.readings.partition_point(longitude => longitude.time < latitude.time)
    longitude = longitudes.readings.get(at) else break
    if longitude.time != latitude.time { continue }
    if latitude.value == 0.0 and longitude.value == 0.0 { continue }
    fixes.push(Fix { time: latitude.time, place: Place(latitude.value, longitude.value) })
  }

  fixes
}

// Rows of other channels, such as the battery's, are passed over.
pub fn parse(text: Str, setups: [Setup]) -> TestLog {
  var rows = Sheet(text, columns), log = TestLog {}
  while rows.next() {
    name = rows.name("channel").lower_ascii()
    is_in_order = if name == "setup" {
      log.add_fitting(read_fitting(rows, setups))
    } else {
      sensor = Sensor.from_name(name) else continue
      reading = read_reading(rows) else continue
      log.add_reading(sensor, reading)
    }

    if not is_in_order { fail out_of_order(rows, name) }
  }

  // Only now is it known whether the coordinates are needed. If they aren't, they can't be wrong.
  if log.position.readings.is_empty() { log.fixes = read_fixes(text) }

  for sensor in Sensor.all {
    if not log.channel(sensor).readings.is_empty() { continue }
    if sensor == :position and not log.fixes.is_empty() { continue }
    nor_fixes = if sensor == :position { ", and no fix of latitude and longitude" } else { "" }
    fail Mistake { line: none, message: "there are no {sensor.name} readings{nor_fixes}" }
  }

  if log.fittings.is_empty() {
    fail Mistake { line: none, message: "no row names the setup" }
  }

  log
}
