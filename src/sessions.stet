// What's worked out from one log: its stretches, its coasts and their pairs.
import ./alternatives
import ./channel { Span, is_quiet }
import ./coasts { Coast, Stretch }
import ./criteria { StrictCriteria }
import ./logs { TestLog, has_setup }
import ./pairs {
  Miss, Pair, Terms, are_allowed, are_disjoint, are_opposite_runs, leave_no_match, span_no_bend,
}
import ./road { Section }
import ./spikes

// Each log has its own clock, so coasts are never paired between sessions.
pub type Session {
  pub readonly name: Text,
  pub readonly stretches: List<Stretch>,
  pub readonly coasts: List<Coast>,
  pub readonly pairs: List<Pair>,
  pub readonly misses: Map<Size, Miss>,    // for each coast that's in no pair
  pub readonly spikes_dropped: Int?,       // It's none unless they were looked for.
  pub readonly alternatives: List<Coast>,  // which serve only to find copies
}
  // The report numbers the coasts as it goes through the stretches.
  claim identical(@coasts, @stretches.filter_map(stretch => stretch.coast()))
  claim every coast in @coasts { coast.is_in_order() }
  claim every coast in @alternatives { coast.is_in_order() }

  // No two coasts overlap in time, and no coast is in two pairs.
  claim every j in 0..@coasts.size {
    every i in 0..j { @coasts[i].span.to <= @coasts[j].span.from }
  }
  claim are_disjoint(@pairs)
  claim every pair in @pairs {
    pair.first < pair.second < @coasts.size
      and are_opposite_runs(@coasts[pair.first], @coasts[pair.second])
  }

// In a log of fixes, no pair spans a bend.
spec fn Session.spans_no_bend(self, log: TestLog, max_bend: F64) -> Bool {
  log.fixes.is_empty() or every pair in @pairs {
    log.route is some(route)
      and span_no_bend(@coasts[pair.first], @coasts[pair.second], route, max_bend)
  }
}

// If spikes were looked for, `log` is what's left, and `as_read` is the whole.
pub fn Session.new(
  name: Str,
  log: TestLog,
  sections: [Section],
  criteria: StrictCriteria,
  as_read: read TestLog? = none,
) -> Session {
  proved require if as_read is some(whole) {
    identical(log.position, whole.position)
      and every reading in log.speed.readings { whole.speed.readings.has(reading) }
  }

  claim identical(result.stretches, coasts.find(log, sections, criteria))
  claim every coast in result.coasts { coast.is_true_to(log, sections, criteria) }
  claim are_allowed(result.pairs, result.coasts, Terms { criteria, route: log.route })
  claim leave_no_match(result.pairs, result.coasts, Terms { criteria, route: log.route })
  claim result.spans_no_bend(log, criteria.max_bend)

  // The harm, said of the log and not of the coasts' fields: a pair's coasts never have different
  // setups, or go the same way, or miss each other on the road.
  claim every pair in result.pairs {
    (a, b) = (result.coasts[pair.first].span, result.coasts[pair.second].span)
    has_setup(log.fittings, a, result.coasts[pair.first].setup)
      and has_setup(log.fittings, b, result.coasts[pair.first].setup)
      and pass_each_other(log, a, b)
  }

  stretches = coasts.find(log, sections, criteria)
  accepted = coasts.accepted(stretches)
  terms = Terms { criteria, route: log.route }
  chosen = pairs.choose(accepted, terms).sorted_by(pair => pair.first)
  var misses = Map<Size, Miss>()
  for coast in 0..accepted.size {
    if chosen.any(pair => pair.has(coast)) { continue }
    misses[coast] = pairs.nearest_miss(accepted, coast, terms)
  }

  Session {
    name,
    spikes_dropped: as_read.map(whole => whole.reading_count() - log.reading_count()),
    alternatives: alternatives.find(stretches, log, as_read, sections, criteria),
    stretches,
    coasts: accepted,
    pairs: chosen,
    misses,
  }
}

pub fn Session.without_spikes(
  name: Str,
  log: TestLog,
  sections: [Section],
  criteria: StrictCriteria,
) -> Session {
  claim identical(
    result.stretches,
    coasts.find(spikes.drop(log, sections, criteria), sections, criteria),
  )
  claim are_allowed(result.pairs, result.coasts, Terms { criteria, route: log.route })
  claim leave_no_match(result.pairs, result.coasts, Terms { criteria, route: log.route })
  claim result.spans_no_bend(log, criteria.max_bend)

  // The harm: whatever was dropped, no reading taken during a coast showed power or braking.
  claim every coast in result.coasts {
    (every power in log.power.readings {
      if coast.span.from <= power.time <= coast.span.to {
        power.value.abs() <= criteria.power_noise
      }
    })
      and every brake in log.brake.readings {
        if coast.span.from <= brake.time <= coast.span.to { brake.value == 0.0 }
      }
  }

  cleaned = spikes.drop(log, sections, criteria)
  session = Session(name, cleaned, sections, criteria, as_read: log)
  prove every coast in session.coasts {
    is_quiet(log.power.readings, coast.span, criteria.power_noise)
      and is_quiet(log.brake.readings, coast.span, 0.0)
  }

  session
}

// One went up the road and the other down, and some of the road is in both.
spec fn pass_each_other(log: TestLog, a: Span, b: Span) -> Bool {
  log.position.value_at(a.from) is some(a_from)
    and log.position.value_at(a.to) is some(a_to)
    and log.position.value_at(b.from) is some(b_from)
    and log.position.value_at(b.to) is some(b_to)
    and ((a_from < a_to and b_to < b_from and a_from < b_from and b_to < a_to)
      or (a_to < a_from and b_from < b_to and b_from < a_from and a_to < b_to))
}
