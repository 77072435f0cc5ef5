// Says which of a log's coasts are compared with other logs', to find copies.
//
// Those in the report aren't enough. A copy that was trimmed or lost a row may lack the hold, tap,
// leap or spike that shapes its original's coasts, and so be cut differently. So a log is also
// compared by its alternatives, which serve no other purpose:
// 1. The coasts that it has if holds are allowed, or taps and leaps, or all three.
// 2. If spikes were dropped, the coasts that it has as it was read, with and without those rules.
//    Dropping a spike can join a coast to a bad stretch, and lose it.
// 3. If spikes were dropped, the report's coasts with their speeds put back. Where every other
//    speed stands out, a trimmed copy may keep just those that its original drops.
import ./channel { longest_span }
import ./coasts { Coast, Stretch }
import ./criteria { Criteria }
import ./logs { TestLog }
import ./road { Section }

// Returns the criteria with one rule lifted, for each rule that may have cut these stretches.
fn loosened(criteria: Criteria, stretches: [Stretch]) -> List<Criteria> {
  var looser = List<Criteria>()
  if stretches.any(stretch => stretch is :rejected(_, :blocked(:stuck_speed))) {
    looser.push(Criteria { ..criteria, max_hold: longest_span })
  }

  if stretches.any(stretch => stretch is :rejected(_, :blocked(:unread_tap | :position_jump))) {
    looser.push(Criteria { ..criteria, max_drift: F64.infinity(), top_speed: F64.infinity() })
  }

  looser
}

// Cuts the log again for each set of rules that it's worth lifting. A stretch gives only its first
// reason, so one cut may show that another is needed.
fn lenient_coasts(
  stretches: [Stretch],
  log: TestLog,
  sections: [Section],
  criteria: Criteria,
) -> List<Coast> {
  claim every coast in result { coast.is_in_order() }

  var found = List<Coast>(), cuts = loosened(criteria, stretches), done = 0
  while done < cuts.size {
    recut = coasts.find(log, sections, cuts[done])
    for looser in loosened(cuts[done], recut) { cuts.push_unique(looser) }
    found.append(coasts.accepted(recut))
    done += 1
  }

  found
}

// `stretches` are the report's, for `log`. If spikes were looked for, `as_read` still has them.
pub fn find(
  stretches: [Stretch],
  log: TestLog,
  as_read: read TestLog?,
  sections: [Section],
  criteria: Criteria,
) -> List<Coast> {
  proved require every stretch in stretches {
    if stretch is :accepted(coast) and as_read is some(whole) { coast.has_ends_in(whole) }
  }

  claim every coast in result { coast.is_in_order() }

  var others = lenient_coasts(stretches, log, sections, criteria)
  if as_read is some(whole) and whole.reading_count() > log.reading_count() {
    spiky = coasts.find(whole, sections, criteria)
    others.append(coasts.accepted(spiky))
    others.append(lenient_coasts(spiky, whole, sections, criteria))
    for stretch in stretches {
      invariant every other in others { other.is_in_order() }

      if stretch is :accepted(coast) { others.push(coast.as_read(whole, sections)) }
    }
  }

  // Each is compared with every coast of every other log, so those that add nothing are left out.
  var found = List<Coast>()
  for other in take others {
    is_reported = stretches.any(stretch => stretch is :accepted(coast) and coast == other)
    if not is_reported { found.push_unique(other) }
  }

  found
}
