// A small log that tests can spoil in one place, to see what the program makes of it.
import ./channel { Seconds }
import ./logs { Sensor, TestLog }
import ./maps { equator, route_along }
import ./road { Road, Section }
import ./setups { Setup }

// Both are the car that strip.tests rolls.
const two_setups = "setup,mass,air_density\nplain,260,1.2\nfaired,260,1.2\n"

// The two files that a log is read with.
pub data Site { road_text: Text, setups_text: Text = two_setups }

pub fn Site.sections(self) -> List<Section> { road.parse(@road_text).sections }

pub fn Site.setups(self) -> List<Setup> { setups.parse(@setups_text) }

// Any fixes are placed on the road.
pub fn Site.log(self, text: Str) -> TestLog {
  var log = logs.parse(text, @setups())
  if not log.fixes.is_empty() { log.place_fixes(route_along(road.parse(@road_text))) }
  log
}

pub const straight = Site {
  road_text: "section,position,elevation\nstraight,0,0\nstraight,2000,0\n",
}

pub fn flat_road() -> List<Section> { straight.sections() }

pub data Row { time: Seconds, channel: Text, value: Text }

pub fn Row.number(self) -> F64 { @value.to_float() else panic("a sensor's row has a number") }

pub data Draft { rows: List<Row> }

// A minute of slowing from 20 to 14 m/s, between 100 and 1,120 m. Speed and the brake are read
// twice a second, and the others once.
pub fn Draft.new() -> Draft {
  var rows: List<Row> = [Row { time: 0, channel: "setup", value: "plain" }]
  for half in 0..=120 {
    time = Seconds.units(half * 500_000)
    t = F64(time)
    rows.push(Row { time, channel: "speed", value: "{20.0 - t / 10.0}" })
    rows.push(Row { time, channel: "brake", value: "0" })
    if half % 2 == 1 { continue }
    rows.push(Row { time, channel: "position", value: "{100.0 + 20.0 * t - t * t / 20.0}" })
    rows.push(Row { time, channel: "power", value: "0" })
    rows.push(Row { time, channel: "steering", value: "0" })
  }

  Draft { rows }
}

// Adds a row, in place of any that the channel had at that time.
pub fn Draft.set(edit self, channel: Str, time: Seconds, value: Str) {
  @erase(channel, time, time)
  @rows.push(Row { time, channel, value })
}

// Each change is a channel, a time and the value that it reads then.
pub fn changed(take draft: Draft, changes: [(Str, Seconds, Str)]) -> Draft {
  for (channel, time, value) in changes { draft.set(channel, time, value) }
  draft
}

pub fn Draft.erase(edit self, channel: Str, from: Seconds, to: Seconds) {
  @rows.retain(row => not (row.channel == channel and from <= row.time <= to))
}

pub fn Draft.convert(edit self, channel: Str, convert: fn(F64) -> F64) {
  for edit row in @rows {
    if row.channel == channel { row.value = "{convert(row.number())}" }
  }
}

// The channel repeats its last value in its readings after `from` and before `to`.
pub fn Draft.freeze(edit self, channel: Str, from: Seconds, to: Seconds) {
  before = @rows.filter(row => row.channel == channel and row.time <= from)
  value = before.max_by(row => row.time)?.value else return
  for edit row in @rows {
    if row.channel == channel and from < row.time < to { row.value = value }
  }
}

pub fn Draft.part(self, from: Seconds, to: Seconds) -> Draft {
  Draft { rows: @rows.filter(row => row.channel == "setup" or from <= row.time <= to) }
}

pub fn Draft.delayed(self, delay: Seconds) -> Draft {
  Draft { rows: @rows.map(row => Row { ..row, time: row.time + delay }) }
}

pub fn Draft.text(self) -> Text {
  lines = @rows.sorted_by(row => row.time).map(row => "{row.time},{row.channel},{row.value}\n")
  "time,channel,value\n" + lines.join("")
}

pub type FineSeconds = Decimal(9)

// The text from a logger that writes nanoseconds, and is late with each row by up to 1 µs. Then
// `shift` is added to every time.
pub fn Draft.fine_text(self, shift: FineSeconds = 0) -> Text {
  var text = "time,channel,value\n"
  for row in @rows.sorted_by(row => row.time) {
    millis = (F64(row.time) * 1000.0).round().to_int() else panic("a draft's times are small")
    late = ((millis + 1) * (millis + 7 * row.channel.size)).floor_mod(997)
    text.add("{FineSeconds.units(millis * 1_000_000 + late) + shift},{row.channel},{row.value}\n")
  }

  text
}

// Returns a log's text with only the readings whose time passes the test. Its setup rows all stay.
pub fn keep_times(text: Str, is_kept: fn(F64) -> Bool) -> Text {
  rows = text.lines().filter(row => {
    row.contains(",setup,") or not (row.cut(',').0.to_float() is some(time) and not is_kept(time))
  })

  rows.join("\n")
}

pub fn Draft.log(self) -> TestLog { straight.log(@text()) }

// The fix is in metres from the origin on the equator.
pub fn Draft.set_fix(edit self, time: Seconds, east: F64, north: F64) {
  (latitude, longitude) = equator.degrees(east, north)
  @set("latitude", time, "{latitude}")
  @set("longitude", time, "{longitude}")
}

// Each position becomes a fix that's as many metres north.
pub fn Draft.with_fixes(self) -> Draft {
  var draft = Draft { rows: @rows.filter(row => row.channel != "position") }
  for row in @rows {
    if row.channel == "position" { draft.set_fix(row.time, 0.0, row.number()) }
  }

  draft
}

pub fn Draft.log_on(self, mapped: Road) -> TestLog {
  var log = logs.parse(@text(), straight.setups())
  log.place_fixes(route_along(mapped))
  log
}
