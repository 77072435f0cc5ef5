// Everything that's worked out from the logs, ready to be reported.
import ./channel { Span, is_quiet, longest_span }
import ./coasts { Coast, Direction, Stretch }
import ./copies { share_readings }
import ./criteria { Criteria, StrictCriteria }
import ./estimates { Outcome }
import ./forces { Measurement }
import ./logs { TestLog, has_setup }
import ./pairs {
  Miss, Pair, are_allowed, are_disjoint, are_opposite_runs, leave_no_match, span_no_bend,
}
import ./road { Section }
import ./runs { are_in_one_run }
import ./setups { Setup }
import ./spikes

// One log. Each has its own clock, so coasts are never paired between sessions.
pub type Session {
  pub readonly name: Text,
  pub readonly stretches: List<Stretch>,
  pub readonly coasts: List<Coast>,
  pub readonly pairs: List<Pair>,
  pub readonly misses: Map<Size, Miss>,      // for each coast that's in no pair
  pub readonly spikes_dropped: Int? = none,  // It's none unless they were looked for.

  // Coasts with holds, taps or leaps allowed, or no spikes dropped. They serve only to find copies.
  alternatives: List<Coast>,
}
  // The report numbers the coasts as it goes through the stretches.
  claim identical(@coasts, @stretches.filter_map(stretch => stretch.coast()))
  claim every coast in @coasts { coast.is_in_order() }
  claim every coast in @alternatives { coast.is_in_order() }

  // No two coasts overlap in time, and no coast is in two pairs.
  claim every j in 0..@coasts.size {
    every i in 0..j { @coasts[i].span.to <= @coasts[j].span.from }
  }
  claim are_disjoint(@pairs)
  claim every pair in @pairs {
    pair.first < pair.second < @coasts.size
      and are_opposite_runs(@coasts[pair.first], @coasts[pair.second])
  }

// Returns the sections whose bends count. A log of positions doesn't go by the road's coordinates.
fn mapped(log: TestLog, sections: [Section]) -> [Section] {
  if log.fixes.is_empty() { sections[..0] } else { sections }
}

pub fn Session.new(
  name: Str,
  log: TestLog,
  sections: [Section],
  criteria: StrictCriteria,
) -> Session {
  claim identical(result.stretches, coasts.find(log, sections, criteria))
  claim every coast in result.coasts { coast.is_true_to(log, sections, criteria) }
  claim are_allowed(result.pairs, result.coasts, mapped(log, sections), criteria)
  claim leave_no_match(result.pairs, result.coasts, mapped(log, sections), criteria)

  // No pair in a log of fixes spans a bend, whatever `mapped` does.
  claim log.fixes.is_empty() or every pair in result.pairs {
    span_no_bend(result.coasts[pair.first], result.coasts[pair.second], sections, criteria)
  }

  // The harm, said of the log and not of the coasts' fields: a pair's coasts never have different
  // setups, or go the same way, or miss each other on the road.
  claim every pair in result.pairs {
    (a, b) = (result.coasts[pair.first].span, result.coasts[pair.second].span)
    has_setup(log.fittings, a, result.coasts[pair.first].setup)
      and has_setup(log.fittings, b, result.coasts[pair.first].setup)
      and pass_each_other(log, a, b)
  }

  stretches = coasts.find(log, sections, criteria)
  accepted = coasts.accepted(stretches)
  chosen = pairs.choose(accepted, mapped(log, sections), criteria).sorted_by(pair => pair.first)
  var misses = Map<Size, Miss>()
  for coast in 0..accepted.size {
    if chosen.any(pair => pair.has(coast)) { continue }
    misses[coast] = pairs.nearest_miss(accepted, coast, mapped(log, sections), criteria)
  }

  alternatives = uncut_coasts(stretches, log, sections, criteria)
  Session { name, stretches, coasts: accepted, pairs: chosen, misses, alternatives }
}

// A copy that was trimmed or lost a row may lack the hold, tap or leap that cuts a coast here. So
// this returns the other coasts that the log has if holds are allowed, or taps and leaps, or both.
fn uncut_coasts(
  stretches: [Stretch],
  log: TestLog,
  sections: [Section],
  criteria: Criteria,
) -> List<Coast> {
  claim every coast in result { coast.is_in_order() }

  var others = thawed(stretches, log, sections, criteria)
  if has_tap_or_jump(stretches) or has_tap_or_jump(others) {
    lifted = Criteria { ..criteria, top_speed: F64.infinity(), max_drift: F64.infinity() }
    lenient = coasts.find(log, sections, lifted)
    others.append(thawed(lenient, log, sections, lifted))
    others.append(lenient)
  }

  var found = List<Coast>()
  for other in take others {
    :accepted(whole) = take other else continue
    is_known = stretches.any(stretch => stretch is :accepted(coast) and coast.span == whole.span)
      or found.any(coast => coast.span == whole.span)
    if not is_known { found.push(whole) }
  }

  found
}

fn has_tap_or_jump(stretches: [Stretch]) -> Bool {
  stretches.any(stretch => stretch is :rejected(_, :blocked(:unread_tap | :position_jump)))
}

// Cuts the log again with any hold allowed, if a hold was among these stretches.
fn thawed(
  stretches: [Stretch],
  log: TestLog,
  sections: [Section],
  criteria: Criteria,
) -> List<Stretch> {
  claim every stretch in result {
    if stretch is :accepted(coast) { coast.is_in_order() }
  }

  if not stretches.any(stretch => stretch is :rejected(_, :blocked(:stuck_speed))) { return [] }
  coasts.find(log, sections, Criteria { ..criteria, max_hold: longest_span })
}

pub fn Session.without_spikes(
  name: Str,
  log: TestLog,
  sections: [Section],
  criteria: StrictCriteria,
) -> Session {
  claim identical(
    result.stretches,
    coasts.find(spikes.drop(log, sections, criteria), sections, criteria),
  )
  claim are_allowed(result.pairs, result.coasts, mapped(log, sections), criteria)
  claim leave_no_match(result.pairs, result.coasts, mapped(log, sections), criteria)
  claim log.fixes.is_empty() or every pair in result.pairs {
    span_no_bend(result.coasts[pair.first], result.coasts[pair.second], sections, criteria)
  }

  // The harm: whatever was dropped, no reading taken during a coast showed power or braking.
  claim every coast in result.coasts {
    (every power in log.power.readings {
      if coast.span.from <= power.time <= coast.span.to {
        power.value.abs() <= criteria.power_noise
      }
    })
      and every brake in log.brake.readings {
        if coast.span.from <= brake.time <= coast.span.to { brake.value == 0.0 }
      }
  }

  cleaned = spikes.drop(log, sections, criteria)
  var session = Session(name, cleaned, sections, criteria)
  prove every coast in session.coasts {
    log.speed.reads_at(coast.span.from) and log.speed.reads_at(coast.span.to)
  }

  prove every coast in session.coasts {
    is_quiet(log.power.readings, coast.span, criteria.power_noise)
      and is_quiet(log.brake.readings, coast.span, 0.0)
  }

  session.spikes_dropped = log.reading_count() - cleaned.reading_count()

  // Dropping a spike can join a coast to a bad stretch, and that mustn't let a copy through.
  as_read = Session(name, log, sections, criteria)
  session.add_alternatives(as_read.coasts + as_read.alternatives)

  // Where every other speed stands out, a trimmed copy may keep just those that its original drops.
  session.add_alternatives(session.coasts.map(coast => coast.as_read(log, sections)))
  session
}

// Each is compared with every coast of every other log, so those that add nothing are left out.
fn Session.add_alternatives(edit self, others: [Coast]) {
  proved require every coast in others { coast.is_in_order() }

  for other in others {
    if not @coasts.has(other) { @alternatives.push(other) }
  }
}

// One went up the road and the other down, and some of the road is in both.
spec fn pass_each_other(log: TestLog, a: Span, b: Span) -> Bool {
  log.position.value_at(a.from) is some(a_from)
    and log.position.value_at(a.to) is some(a_to)
    and log.position.value_at(b.from) is some(b_from)
    and log.position.value_at(b.to) is some(b_to)
    and ((a_from < a_to and b_to < b_from and a_from < b_from and b_to < a_to)
      or (a_to < a_from and b_from < b_to and b_from < a_from and a_to < b_to))
}

spec fn are_separate(a: Session, b: Session) -> Bool {
  every coast in a.coasts {
    every other in b.coasts { not share_readings(coast, other) }
  }
}

fn Session.has_a_copy_of(self, originals: [Coast]) -> Bool {
  proved require every coast in originals { coast.is_in_order() }

  originals.any(coast => {
    @coasts.any(twin => copies.are_copies(coast, twin))
      or @alternatives.any(twin => copies.are_copies(coast, twin))
  })
}

// True of a log and a copy of it, or of a part of it, whose coasts would otherwise count twice.
// Trimming or a lost row can shorten a hold, so what's frozen in one may be a coast in the other.
fn Session.is_copied_in(self, other: Session) -> Bool {
  claim result or are_separate(self, other)

  other.has_a_copy_of(@coasts) or other.has_a_copy_of(@alternatives)
}

// The sessions whose pairs are pooled.
pub type Logbook { pub readonly sessions: List<Session> = [] }
  claim every j in 0..@sessions.size {
    every i in 0..j { are_separate(@sessions[i], @sessions[j]) }
  }

// `original` is the name of the earlier session.
pub data Repeat { original: Text }

pub fn Logbook.new() -> Logbook { Logbook {} }

pub fn Logbook.add(edit self, take session: Session) {
  claim fails == any other in old @sessions { other.is_copied_in(old session) }
  claim identical(@sessions, if fails { old @sessions } else { old @sessions + [old session] })

  if @sessions.first_where(other => other.is_copied_in(session)) is some(original) {
    fail Repeat { original: original.name }
  }

  @sessions.push(session)
}

// A pair, with where to find it. `session` is an index into the logbook's sessions.
pub data Evidence { session: Size, section: Text, pair: Pair, measurement: Measurement }

// `runs` is for the direction that has fewer. An estimate's winds are in the evidence's order.
pub data Finding { setup: Text, evidence: List<Evidence>, runs: Size, outcome: Outcome }

spec fn Evidence.is_in(self, sessions: [Session]) -> Bool {
  @session < sessions.size and sessions[@session].pairs.has(@pair)
}

// It's one of the logbook's pairs, and both of its coasts have this setup.
spec fn Evidence.is_of(self, setup: Str, sessions: [Session]) -> Bool {
  @is_in(sessions) and every index in [@pair.first, @pair.second] {
    sessions[@session].coasts.get(index) is some(coast)
      and coast.setup == setup
      and coast.section == @section
  }
}

spec fn Evidence.shares_a_coast(self, other: Evidence) -> Bool {
  @session == other.session and (@pair.has(other.pair.first) or @pair.has(other.pair.second))
}

// Both have a coast from one run that went this way.
spec fn Evidence.shares_a_run(
  self,
  other: Evidence,
  direction: Direction,
  sessions: [Session],
) -> Bool {
  @session == other.session
    and sessions.get(@session) is some(session)
    and any ours in [@pair.first, @pair.second] {
      session.coasts.get(ours)?.direction == direction
        and any theirs in [other.pair.first, other.pair.second] {
          are_in_one_run(session.coasts, ours, theirs)
        }
    }
}

// Each run is counted at the first pair that has a coast from it.
spec fn run_count(evidence: [Evidence], direction: Direction, sessions: [Session]) -> Int {
  range_list(0, evidence.size).count(j => is_new_run(evidence, j, direction, sessions))
}

spec fn is_new_run(
  evidence: [Evidence],
  at: Int,
  direction: Direction,
  sessions: [Session],
) -> Bool {
  0 <= at < evidence.size and every i in 0..at {
    not evidence[i].shares_a_run(evidence[at], direction, sessions)
  }
}

// The evidence is the setup's own pairs, all of them, and has no coast twice.
pub spec fn Finding.has_own_pairs(self, sessions: [Session]) -> Bool {
  (every item in @evidence { item.is_of(@setup, sessions) })
    and (every at, session in sessions {
      every pair in session.pairs {
        if session.coasts[pair.first].setup == @setup {
          any item in @evidence { item.session == at and item.pair == pair }
        }
      }
    })
    and every j in 0..@evidence.size {
      every i in 0..j { not @evidence[i].shares_a_coast(@evidence[j]) }
    }
}

// There are enough pairs, from enough runs each way, and their shared speeds span enough.
pub spec fn Finding.has_enough(self, sessions: [Session], criteria: Criteria) -> Bool {
  @evidence.size >= criteria.min_pairs
    and run_count(@evidence, :outbound, sessions) >= criteria.min_pairs
    and run_count(@evidence, :inbound, sessions) >= criteria.min_pairs
    and any fast in @evidence {
      any slow in @evidence {
        fast.measurement.speeds.high - slow.measurement.speeds.low >= criteria.min_span
      }
    }
}

// Returns the session, and the first coast of the run, of the pair's coast that went this way.
fn Evidence.run(self, direction: Direction, sessions: [Session]) -> (Size, Size) {
  proved require @is_in(sessions)

  found = sessions[@session].coasts
  coast = if found[@pair.first].direction == direction { @pair.first } else { @pair.second }
  (@session, runs.start_of(found, coast))
}

proof fn same_run(a: Evidence, b: Evidence, direction: Direction, sessions: [Session]) {
  require a.is_in(sessions), b.is_in(sessions)
  claim a.shares_a_run(b, direction, sessions)
    == (a.run(direction, sessions) == b.run(direction, sessions))

  if a.session == b.session {
    found = sessions[a.session].coasts
    runs.same_start(found, a.pair.first, b.pair.first)
    runs.same_start(found, a.pair.first, b.pair.second)
    runs.same_start(found, a.pair.second, b.pair.first)
    runs.same_start(found, a.pair.second, b.pair.second)
  }
}

fn count_runs(evidence: [Evidence], direction: Direction, sessions: [Session]) -> Size {
  proved require every item in evidence { item.is_in(sessions) }
  claim result == run_count(evidence, direction, sessions)

  keys = evidence.map(item => item.run(direction, sessions))
  var count = 0
  for at, key in keys {
    prove every i in 0..at {
      evidence[i].shares_a_run(evidence[at], direction, sessions) == (keys[i] == key)
    } by {
      same_run(evidence[i], evidence[at], direction, sessions)
    }

    if not keys[..at].has(key) { count += 1 }
  }

  count
}

pub fn assess(setup: Setup, logbook: Logbook, criteria: Criteria) -> Finding {
  claim result.setup == setup.name and result.has_own_pairs(logbook.sessions)
  claim if result.outcome is :estimated(_) { result.has_enough(logbook.sessions, criteria) }
  claim result.runs == min(
    run_count(result.evidence, :outbound, logbook.sessions),
    run_count(result.evidence, :inbound, logbook.sessions),
  )

  // Each measurement is of its own pair, and nothing but those goes into the estimate.
  claim every item in result.evidence {
    found = logbook.sessions[item.session].coasts
    identical(
      item.measurement,
      forces.measure(found[item.pair.first], found[item.pair.second], setup),
    )
  }

  claim identical(
    result.outcome,
    estimates.estimate(result.evidence.map(item => item.measurement), result.runs, setup, criteria),
  )

  var evidence = List<Evidence>()
  for at, session in logbook.sessions {
    invariant every item in evidence { item.session < at }

    for pair in session.pairs {
      first = session.coasts[pair.first]
      if first.setup != setup.name { continue }
      measurement = forces.measure(first, session.coasts[pair.second], setup)
      evidence.push(Evidence { session: at, section: first.section, pair, measurement })
    }
  }

  fewer = min(
    count_runs(evidence, :outbound, logbook.sessions),
    count_runs(evidence, :inbound, logbook.sessions),
  )
  outcome = estimates.estimate(evidence.map(item => item.measurement), fewer, setup, criteria)
  Finding { setup: setup.name, evidence, runs: fewer, outcome }
}
