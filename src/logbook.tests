import ./channel { Seconds }
import ./criteria { Criteria }
import ./fixtures { Draft, flat_road }

fn session_of(draft: Draft) -> Session { Session("log", draft.log(), flat_road(), Criteria {}) }

fn without_spikes(draft: Draft) -> Session {
  Session.without_spikes("log", draft.log(), flat_road(), Criteria {})
}

// Whichever is added second is refused.
fn expect_copies(a: Session, b: Session) {
  for (first, second) in [(a, b), (b, a)] {
    var logbook = Logbook()
    logbook.add(first)
    expect logbook.add(second) fails Repeat { .. }
  }
}

type Second = Int where 0 <= it <= 12

// A longer freeze would end in a jump in speed, which cuts a log and its copy alike.
type Freeze = Int where 0 <= it <= 11

test "wherever the speed froze, a copy is refused, though it's trimmed and lost a row" (
  frozen_from: Second,
  frozen_for: Freeze,
  head: Second,
  tail: Second,
  lost: Second,
  has_new_clock: Bool,
) {
  var original = Draft().part(0, 24)
  original.freeze("speed", Seconds(frozen_from), Seconds(frozen_from + frozen_for))
  var other = original.part(Seconds(head), Seconds(head + 12 + tail))
  other.erase("speed", Seconds(head + lost), Seconds(head + lost))
  if has_new_clock { other = other.delayed(-Seconds(head)) }

  expect_copies(session_of(original), session_of(other))
}

test "a copy is refused, though a tap or a leap leaves its original only scraps" {
  // The original is cut at about 8 s and 16 s. A copy that lost those rows is one coast.
  var original = Draft().part(0, 24)
  (whole, is_leap) = (Draft().part(0, 24), each(true, false))
  for time in [Seconds(8), Seconds(16)] {
    if is_leap {
      original.set("position", time + 0.5, "1500")
    } else {
      original.set("speed", time + 0.1, "{20.3 - F64(time) / 10.0}")
      original.set("speed", time + 0.3, "{19.6 - F64(time) / 10.0}")
    }
  }

  expect session_of(original).coasts.is_empty()
  other = (if each(true, false) { whole } else { copy original }).delayed(each<Seconds>(0, 1000))
  expect_copies(session_of(original), session_of(other))
}

test "a copy is refused, though a hold hides a tap, or a leap hides a hold" {
  // There's a coast only if both are allowed, but the report gives just the first as its reason.
  var draft = Draft().part(0, 18)
  if each(true, false) {
    draft.set("speed", 9.1, "19.1")
    draft.set("speed", 9.3, "19")
    draft.convert("speed", speed => if speed > 19.09 { 19.6 } else { 18.9 })
  } else {
    draft.freeze("speed", 6, 12)
    for second in [7, 9, 11] { draft.set("position", Seconds(second), "1500") }
  }

  expect session_of(draft).coasts.is_empty()
  expect_copies(session_of(draft), session_of(draft.delayed(1000)))
}

test "a copy is still refused if dropping a spike joins its coast to a bad stretch" {
  var draft = Draft()
  draft.set("speed", 15, "0")
  draft.convert("position", position => position + max(position - 400.0, 0.0) / 2.0)
  expect without_spikes(draft).coasts.is_empty()
  expect_copies(without_spikes(draft), without_spikes(draft.part(0, 14)))
}

test "a copy is refused though it drops just the speeds that its original keeps" {
  // Every other speed is 1.5 m/s higher, so the first reading decides which half are spikes.
  var draft = Draft()
  for second in 0..60 {
    draft.set("speed", Seconds(second) + 0.5, "{21.45 - F64(second) / 10.0}")
  }

  other = draft.part(0.5, 60).delayed(each<Seconds>(0, 1000))
  expect_copies(without_spikes(draft), without_spikes(other))
}
