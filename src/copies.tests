import ./channel { Seconds }
import ./criteria { Criteria }
import ./fixtures { Draft, FineSeconds, flat_road, straight }
import ./strip

// Gaps are allowed, so that a draft is still one coast when it has lost rows.
fn coast_of(text: Str) -> Coast {
  stretches = coasts.find(straight.log(text), flat_road(), Criteria { max_gap: 10 })
  [coast] = stretches.filter_map(stretch => stretch.coast()) else panic("expected one coast")
  coast
}

// The answer mustn't depend on which log is given first.
fn texts_are_copies(a: Str, b: Str) -> Bool {
  (first, second) = (coast_of(a), coast_of(b))
  expect are_copies(first, second) == are_copies(second, first)
  are_copies(first, second)
}

fn drafts_are_copies(a: Draft, b: Draft) -> Bool { texts_are_copies(a.text(), b.text()) }

fn part(from: Seconds, to: Seconds) -> Draft { Draft().part(from, to) }

test "two parts of a run are copies if they share even one reading" {
  starts: [Seconds] = [0, 5, 20, 29, 30, 31, 45]
  (from, to) = (each(starts), each<Seconds>(57, 60))
  expect drafts_are_copies(part(3, 30), part(from, to)) == (from <= 30)
}

test "a copy that lost some rows, or names another setup, is still a copy" {
  var other = part(2, 58)
  other.erase("speed", 10.5, 11)
  other.erase("speed", 40, 40)
  other.set("position", 20.25, "484.5")
  other.set("setup", 0, "faired")
  expect drafts_are_copies(Draft(), other)
}

test "parts of a run with different clocks are copies if they share ten seconds" {
  starts: [Seconds] = [0, 3, 5, 20, 21, 45]
  from = each(starts)
  other = part(from, 60).delayed(each<Seconds>(-7, 0.25, 1000))
  expect drafts_are_copies(part(3, 30), other) == (from <= 20)
}

test "a copy with a new clock is found, though its times were rounded to the second" {
  rounded = strip.draft([strip.outbound(0, 30, 22.0, 50.0)])
  var original = copy rounded
  for edit row in original.rows { row.time += Seconds.units(row.time.units % 7 * 10_000) }
  expect drafts_are_copies(original, rounded.part(each<Seconds>(0, 15), 30).delayed(1000))
}

test "another run by any clock isn't a copy, even if many of its readings are the same" {
  var other = Draft().delayed(each<Seconds>(0, 1000))
  match each("faster", "further on") {
    "faster" => other.convert("speed", speed => if speed < 16.0 { speed + 0.1 } else { speed })
    else => other.convert("position", position => position + 1.0)
  }

  expect not drafts_are_copies(Draft(), other)
}

type Trim = Int where 0 <= it <= 10
type Stride = Int where 1 <= it <= 3
type Tick = Int where 0 <= it <= 120
type Delay = Seconds where -1_000_000 <= it <= 1_000_000

// All that may happen to a copy, short of changing its values. A tick is half a second.
data Damage {
  head: Trim,
  tail: Trim,
  lost_speeds: [Tick; 4],
  lost_positions: [Tick; 2],
  delay: Delay,
}

// The speed is kept only at every `stride`th tick.
fn damaged(damage: Damage, stride: Stride = 1) -> Draft {
  rows = part(Seconds(damage.head), Seconds(60 - damage.tail)).rows.filter(row => {
    tick = (F64(row.time) * 2.0).to_int() else panic("a draft lasts a minute")
    match row.channel {
      "speed" => tick % stride == 0 and not damage.lost_speeds.any(lost => lost == tick)
      "position" => not damage.lost_positions.any(lost => lost == tick)
      else => true
    }
  })

  Draft { rows }.delayed(damage.delay)
}

test "two copies are found, however each was trimmed, lost rows or had its clock restarted" (
  first: Damage,
  second: Damage,
  stride: Stride,
) {
  expect drafts_are_copies(damaged(first), damaged(second, stride))
}

type Second = Int where 0 <= it <= 60
type Nanos = Int where 0 <= it < 1000

// A clock may be at Unix time, where a float has little room for the nanoseconds.
data FineClock { is_unix: Bool, seconds: Second, nanos: Nanos }

fn FineClock.text(self, draft: Draft) -> Text {
  epoch = if @is_unix { 1_800_000_000 } else { 0 }
  draft.fine_text(FineSeconds(epoch - @seconds) + FineSeconds.units(@nanos))
}

test "however finely two clocks are set, copies are found, and runs a millimetre apart are kept" (
  damages: [Damage; 2],
  clocks: [FineClock; 2],
  stride: Stride,
) {
  first = damaged(Damage { ..damages[0], delay: 0 })
  second = damaged(Damage { ..damages[1], delay: 0 }, stride)
  expect texts_are_copies(clocks[0].text(first), clocks[1].text(second))

  var other = Draft()
  other.convert("position", position => position + 0.001)
  expect not texts_are_copies(clocks[0].text(Draft()), clocks[1].text(other))
}

test "ten shared seconds make a copy, whichever way their ends are rounded" {
  other = part(20, 60).fine_text(FineSeconds.units(each(0..10) * 100) + 7)
  expect texts_are_copies(part(3, 30).fine_text(), other)
}

test "a copy is still one if it lost some of the speeds that were stamped in a burst" {
  var original = Draft()
  original.set("speed", 30.000001, "17.01")
  original.set("speed", 30.000002, "17.02")
  var other = copy original
  lost = each<Seconds>(30, 30.000001, 30.000002)
  other.erase("speed", lost, lost)
  expect drafts_are_copies(original, other.delayed(1000))
}

test "by different clocks, equal speeds make a copy only if most positions are equal too" {
  // A moved position changes the point before it too, so this leaves 61 or 59 of the 121 alike.
  (last_kept, is_copy) = each((655.0, true), (650.0, false))
  var other = Draft().delayed(1000)
  other.convert("position", position => if position > last_kept {
    position + 1.0
  } else {
    position
  })

  expect drafts_are_copies(Draft(), other) == is_copy
}

test "an inbound copy with a new clock and a lost row is a copy too" {
  var back = Draft()
  back.convert("position", position => 2000.0 - position)
  var other = back.delayed(1000)
  other.erase("speed", 1000, 1002)
  other.erase("speed", 1020, 1020)
  expect drafts_are_copies(back, other)
}

test "runs with the same speeds and clock aren't copies for meeting at a few positions" (
  meetings: [Second; 3],
) {
  var other = Draft()
  other.convert("position", position => position + 1.0)
  for row in Draft().rows {
    if row.channel == "position" and meetings.any(second => Seconds(second) == row.time) {
      other.set("position", row.time, row.value)
    }
  }

  expect not drafts_are_copies(Draft(), other)
}

test "one position that differs tells two coasts apart, if both logs read it during both" {
  // The coasts share the time from 25 to 30, which is too short for the tests that ignore clocks.
  var first = part(3, 32), second = part(23, 60)
  first.set("brake", 30.5, "1")
  second.set("brake", 24.5, "1")
  time = Seconds(each(24, 25, 27, 30, 31))
  second.set("position", time, "600")
  expect drafts_are_copies(first, second) == (time < 25 or time > 30)
}
