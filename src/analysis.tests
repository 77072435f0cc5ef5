import ./channel { Seconds }
import ./fixtures { Draft, flat_road }

fn session_of(draft: Draft) -> Session { Session("log", draft.log(), flat_road(), Criteria {}) }

type Second = Int where 0 <= it <= 12

// A longer freeze would end in a jump in speed, which cuts a log and its copy alike.
type Freeze = Int where 0 <= it <= 11

test "wherever the speed froze, a copy is refused, though it's trimmed and lost a row" (
  frozen_from: Second,
  frozen_for: Freeze,
  head: Second,
  tail: Second,
  lost: Second,
  has_new_clock: Bool,
) {
  var original = Draft().part(0, 24)
  original.freeze("speed", Seconds(frozen_from), Seconds(frozen_from + frozen_for))
  var other = original.part(Seconds(head), Seconds(head + 12 + tail))
  other.erase("speed", Seconds(head + lost), Seconds(head + lost))
  if has_new_clock { other = other.delayed(-Seconds(head)) }

  for (first, second) in [(original, other), (other, original)] {
    var logbook = Logbook()
    logbook.add(session_of(first))
    expect logbook.add(session_of(second)) fails Repeat { .. }
  }
}
