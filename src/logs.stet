// A test log: CSV with a row for each reading, so that every channel keeps its own rate.
import ./channel { Channel, Reading, Seconds, Span, Time }
import ./setups { Setup }
import ./sheet { Mistake, Sheet }

pub type Sensor = speed | position | power | brake | steering

// From this time on, the car has this setup, or none while the crew works on it.
pub data Fitting { time: Time, setup: Text? }

pub type TestLog {
  pub readonly speed: Channel = Channel.new(),     // m/s
  pub readonly position: Channel = Channel.new(),  // m along the road
  pub readonly power: Channel = Channel.new(),     // W, below 0 when regenerating
  pub readonly brake: Channel = Channel.new(),     // 0 when released
  pub readonly steering: Channel = Channel.new(),  // degrees from straight ahead
  pub readonly fittings: List<Fitting> = [],
}
  claim every j in 0..@fittings.size {
    every i in 0..j { @fittings[i].time < @fittings[j].time }
  }

pub fn TestLog.channel(self, sensor: Sensor) -> read Channel {
  match sensor {
    :speed => @speed
    :position => @position
    :power => @power
    :brake => @brake
    :steering => @steering
  }
}

// Some sensor has a reading at this time.
pub spec fn TestLog.reads_at(self, time: Time) -> Bool {
  any sensor: Sensor { @channel(sensor).reads_at(time) }
}

// No speed is read between the two times, and it's read at each that's within the speed channel.
pub spec fn TestLog.is_step(self, from: Time, to: Time) -> Bool {
  speeds = @speed.readings
  from < to
    and (every reading in speeds { not (from < reading.time < to) })
    and if speeds.size > 0 and speeds[0].time <= from and to <= speeds[speeds.size - 1].time {
      @speed.reads_at(from) and @speed.reads_at(to)
    }
}

// Returns the times of the log's first and last readings, or none if it has no readings.
fn TestLog.extent(self) -> (Time, Time)? {
  claim if result is some((start, end)) { @reads_at(start) and @reads_at(end) }
  claim every sensor: Sensor {
    every reading in @channel(sensor).readings {
      result is some((start, end)) and start <= reading.time <= end
    }
  }

  var ends = List<Time>()
  for i, sensor in Sensor.all {
    invariant every end in ends { @reads_at(end) }
    invariant every done in Sensor.all[..i] {
      (@channel(done).readings.first() is some(first)
          and ends.has(first.time)
          and @channel(done).readings.last() is some(last)
          and ends.has(last.time))
        or @channel(done).readings.is_empty()
    }

    readings = @channel(sensor).readings
    if readings.first() is some(first) { ends.push(first.time) }
    if readings.last() is some(last) { ends.push(last.time) }
  }

  (try ends.min(), try ends.max())
}

// Returns the times at which the log is cut into steps: its first, each speed reading's, its last.
pub fn TestLog.ticks(self) -> List<Time> {
  claim every i in 1..result.size { @is_step(result[i - 1], result[i]) }
  claim every time in result { @reads_at(time) }
  claim every time: Time {
    if @reads_at(time) {
      result.size > 0 and result[0] <= time <= result[result.size - 1]
    }
  }

  (start, end) = @extent() else return []
  prove every reading in @channel(:speed).readings {
    start <= reading.time <= end and @reads_at(reading.time)
  }

  var times = @speed.readings.map(reading => reading.time)
  if times.first() != start { times.insert(0, start) }
  if times.last() != end { times.push(end) }
  times
}

// This setup was fitted by the start of the span, and nothing else was from then until its end.
pub spec fn has_setup(fittings: [Fitting], span: Span, setup: Str) -> Bool {
  fittings.size > 0 and fittings[0].time <= span.from and every i in 0..fittings.size {
    if fittings[i].time < span.to and (i == fittings.size - 1 or span.from < fittings[i + 1].time) {
      fittings[i].setup is some(name) and name == setup
    }
  }
}

// Returns none if the car had no setup for some of the span, or changed it.
pub fn TestLog.setup_during(self, span: Span) -> Str? {
  claim if result is some(setup) { has_setup(@fittings, span, setup) }
  claim if result is none {
    every setup: Text { not has_setup(@fittings, span, setup) }
  }

  start = @fittings.partition_point(fitting => fitting.time <= span.from)
  end = @fittings.partition_point(fitting => fitting.time < span.to)
  if start == 0 { return none }
  setup = try @fittings[start - 1].setup
  for i in start..end {
    if not (@fittings[i].setup is some(other) and other == setup) { return none }
  }

  setup
}

// Returns false if the reading is out of order.
fn TestLog.add_reading(edit self, sensor: Sensor, reading: Reading) -> Bool {
  match sensor {
    :speed => @speed.add(reading)
    :position => @position.add(reading)
    :power => @power.add(reading)
    :brake => @brake.add(reading)
    :steering => @steering.add(reading)
  }
}

// Returns false if the fitting is out of order. An exact repeat of the last one is harmless.
fn TestLog.add_fitting(edit self, take fitting: Fitting) -> Bool {
  if @fittings.last() is some(last) and fitting.time <= last.time { return fitting == last }
  @fittings.push(fitting)
  true
}

fn read_time(row: Sheet) -> Time {
  if Seconds.from_float(row.number("time"), :half_even) is some(seconds) {
    if Time.of(seconds) is some(time) { return time }
  }

  fail row.mistake("the time is too large to be in seconds")
}

fn read_fitting(row: Sheet, setups: [Setup]) -> Fitting {
  name = row.text("value")
  if name.is_empty() { return Fitting { time: read_time(row), setup: none } }
  if not setups.any(setup => setup.name == name) {
    fail row.mistake("the setup \"{name}\" isn't in the list of setups")
  }

  Fitting { time: read_time(row), setup: name }
}

// Returns none if the sensor had nothing to say, which leaves a gap in its channel.
fn read_reading(row: Sheet) -> Reading? {
  value = row.text("value")
  is_nan = ["nan", "-nan", "+nan"].any(word => value.equals_no_case_ascii(word))
  if value.is_empty() or is_nan { return none }
  Reading { time: read_time(row), value: row.number("value") }
}

// Rows of other channels, such as the battery's, are passed over.
pub fn parse(text: Str, setups: [Setup]) -> TestLog {
  var rows = Sheet(text, ["time", "channel", "value"]), log = TestLog {}
  while rows.next() {
    name = rows.name("channel").lower_ascii()
    is_in_order = if name == "setup" {
      log.add_fitting(read_fitting(rows, setups))
    } else {
      sensor = Sensor.from_name(name) else continue
      reading = read_reading(rows) else continue
      log.add_reading(sensor, reading)
    }

    // Sorting would hide a clock that restarted, and shuffle two runs together.
    if not is_in_order {
      fail rows.mistake("the time isn't after that of the last {name} row")
    }
  }

  for sensor in Sensor.all {
    if log.channel(sensor).readings.is_empty() {
      fail Mistake { line: none, message: "there are no {sensor.name} readings" }
    }
  }

  if log.fittings.is_empty() {
    fail Mistake { line: none, message: "no row names the setup" }
  }

  log
}
