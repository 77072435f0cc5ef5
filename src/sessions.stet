// What's worked out from one log: its stretches, its coasts and their pairs.
import ./channel { Span, is_quiet, longest_span }
import ./coasts { Coast, Stretch }
import ./criteria { Criteria, StrictCriteria }
import ./logs { TestLog, has_setup }
import ./pairs {
  Miss, Pair, are_allowed, are_disjoint, are_opposite_runs, leave_no_match, span_no_bend,
}
import ./road { Section }
import ./spikes

// Each log has its own clock, so coasts are never paired between sessions.
pub type Session {
  pub readonly name: Text,
  pub readonly stretches: List<Stretch>,
  pub readonly coasts: List<Coast>,
  pub readonly pairs: List<Pair>,
  pub readonly misses: Map<Size, Miss>,      // for each coast that's in no pair
  pub readonly spikes_dropped: Int? = none,  // It's none unless they were looked for.

  // Coasts with holds, taps or leaps allowed, or no spikes dropped. They serve only to find copies.
  pub readonly alternatives: List<Coast>,
}
  // The report numbers the coasts as it goes through the stretches.
  claim identical(@coasts, @stretches.filter_map(stretch => stretch.coast()))
  claim every coast in @coasts { coast.is_in_order() }
  claim every coast in @alternatives { coast.is_in_order() }

  // No two coasts overlap in time, and no coast is in two pairs.
  claim every j in 0..@coasts.size {
    every i in 0..j { @coasts[i].span.to <= @coasts[j].span.from }
  }
  claim are_disjoint(@pairs)
  claim every pair in @pairs {
    pair.first < pair.second < @coasts.size
      and are_opposite_runs(@coasts[pair.first], @coasts[pair.second])
  }

// Returns the sections whose bends count. A log of positions doesn't go by the road's coordinates.
fn mapped(log: TestLog, sections: [Section]) -> [Section] {
  if log.fixes.is_empty() { sections[..0] } else { sections }
}

pub fn Session.new(
  name: Str,
  log: TestLog,
  sections: [Section],
  criteria: StrictCriteria,
) -> Session {
  claim identical(result.stretches, coasts.find(log, sections, criteria))
  claim every coast in result.coasts { coast.is_true_to(log, sections, criteria) }
  claim are_allowed(result.pairs, result.coasts, mapped(log, sections), criteria)
  claim leave_no_match(result.pairs, result.coasts, mapped(log, sections), criteria)

  // No pair in a log of fixes spans a bend, whatever `mapped` does.
  claim log.fixes.is_empty() or every pair in result.pairs {
    span_no_bend(result.coasts[pair.first], result.coasts[pair.second], sections, criteria)
  }

  // The harm, said of the log and not of the coasts' fields: a pair's coasts never have different
  // setups, or go the same way, or miss each other on the road.
  claim every pair in result.pairs {
    (a, b) = (result.coasts[pair.first].span, result.coasts[pair.second].span)
    has_setup(log.fittings, a, result.coasts[pair.first].setup)
      and has_setup(log.fittings, b, result.coasts[pair.first].setup)
      and pass_each_other(log, a, b)
  }

  stretches = coasts.find(log, sections, criteria)
  accepted = coasts.accepted(stretches)
  chosen = pairs.choose(accepted, mapped(log, sections), criteria).sorted_by(pair => pair.first)
  var misses = Map<Size, Miss>()
  for coast in 0..accepted.size {
    if chosen.any(pair => pair.has(coast)) { continue }
    misses[coast] = pairs.nearest_miss(accepted, coast, mapped(log, sections), criteria)
  }

  alternatives = uncut_coasts(stretches, log, sections, criteria)
  Session { name, stretches, coasts: accepted, pairs: chosen, misses, alternatives }
}

// A copy that was trimmed or lost a row may lack the hold, tap or leap that cuts a coast here. So
// this returns the other coasts that the log has if holds are allowed, or taps and leaps, or both.
fn uncut_coasts(
  stretches: [Stretch],
  log: TestLog,
  sections: [Section],
  criteria: Criteria,
) -> List<Coast> {
  claim every coast in result { coast.is_in_order() }

  var others = thawed(stretches, log, sections, criteria)
  if has_tap_or_jump(stretches) or has_tap_or_jump(others) {
    lifted = Criteria { ..criteria, top_speed: F64.infinity(), max_drift: F64.infinity() }
    lenient = coasts.find(log, sections, lifted)
    others.append(thawed(lenient, log, sections, lifted))
    others.append(lenient)
  }

  var found = List<Coast>()
  for other in take others {
    :accepted(whole) = take other else continue
    is_known = stretches.any(stretch => stretch is :accepted(coast) and coast.span == whole.span)
      or found.any(coast => coast.span == whole.span)
    if not is_known { found.push(whole) }
  }

  found
}

fn has_tap_or_jump(stretches: [Stretch]) -> Bool {
  stretches.any(stretch => stretch is :rejected(_, :blocked(:unread_tap | :position_jump)))
}

// Cuts the log again with any hold allowed, if a hold was among these stretches.
fn thawed(
  stretches: [Stretch],
  log: TestLog,
  sections: [Section],
  criteria: Criteria,
) -> List<Stretch> {
  claim every stretch in result {
    if stretch is :accepted(coast) { coast.is_in_order() }
  }

  if not stretches.any(stretch => stretch is :rejected(_, :blocked(:stuck_speed))) { return [] }
  coasts.find(log, sections, Criteria { ..criteria, max_hold: longest_span })
}

pub fn Session.without_spikes(
  name: Str,
  log: TestLog,
  sections: [Section],
  criteria: StrictCriteria,
) -> Session {
  claim identical(
    result.stretches,
    coasts.find(spikes.drop(log, sections, criteria), sections, criteria),
  )
  claim are_allowed(result.pairs, result.coasts, mapped(log, sections), criteria)
  claim leave_no_match(result.pairs, result.coasts, mapped(log, sections), criteria)
  claim log.fixes.is_empty() or every pair in result.pairs {
    span_no_bend(result.coasts[pair.first], result.coasts[pair.second], sections, criteria)
  }

  // The harm: whatever was dropped, no reading taken during a coast showed power or braking.
  claim every coast in result.coasts {
    (every power in log.power.readings {
      if coast.span.from <= power.time <= coast.span.to {
        power.value.abs() <= criteria.power_noise
      }
    })
      and every brake in log.brake.readings {
        if coast.span.from <= brake.time <= coast.span.to { brake.value == 0.0 }
      }
  }

  cleaned = spikes.drop(log, sections, criteria)
  var session = Session(name, cleaned, sections, criteria)
  prove every coast in session.coasts {
    log.speed.reads_at(coast.span.from) and log.speed.reads_at(coast.span.to)
  }

  prove every coast in session.coasts {
    is_quiet(log.power.readings, coast.span, criteria.power_noise)
      and is_quiet(log.brake.readings, coast.span, 0.0)
  }

  session.spikes_dropped = log.reading_count() - cleaned.reading_count()

  // Dropping a spike can join a coast to a bad stretch, and that mustn't let a copy through.
  as_read = Session(name, log, sections, criteria)
  session.add_alternatives(as_read.coasts + as_read.alternatives)

  // Where every other speed stands out, a trimmed copy may keep just those that its original drops.
  session.add_alternatives(session.coasts.map(coast => coast.as_read(log, sections)))
  session
}

// Each is compared with every coast of every other log, so those that add nothing are left out.
fn Session.add_alternatives(edit self, others: [Coast]) {
  proved require every coast in others { coast.is_in_order() }

  for other in others {
    if not @coasts.has(other) { @alternatives.push(other) }
  }
}

// One went up the road and the other down, and some of the road is in both.
spec fn pass_each_other(log: TestLog, a: Span, b: Span) -> Bool {
  log.position.value_at(a.from) is some(a_from)
    and log.position.value_at(a.to) is some(a_to)
    and log.position.value_at(b.from) is some(b_from)
    and log.position.value_at(b.to) is some(b_to)
    and ((a_from < a_to and b_to < b_from and a_from < b_from and b_to < a_to)
      or (a_to < a_from and b_from < b_to and b_from < a_from and a_to < b_to))
}
