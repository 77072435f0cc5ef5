// Gathers a setup's pairs from all the logs, counts their runs, and asks for its estimate.
import ./coasts { Direction }
import ./criteria { Criteria }
import ./estimates { Outcome }
import ./forces { Measurement }
import ./logbook { Logbook }
import ./pairs { Pair }
import ./runs { are_in_one_run }
import ./sessions { Session }
import ./setups { Setup }

// A pair, with where to find it. `session` is an index into the logbook's sessions.
pub data Evidence { session: Size, section: Text, pair: Pair, measurement: Measurement }

// `runs` is for the direction that has fewer. An estimate's winds are in the evidence's order.
pub data Finding { setup: Text, evidence: List<Evidence>, runs: Size, outcome: Outcome }

spec fn Evidence.is_in(self, sessions: [Session]) -> Bool {
  @session < sessions.size and sessions[@session].pairs.has(@pair)
}

// It's one of the logbook's pairs, and both of its coasts have this setup.
spec fn Evidence.is_of(self, setup: Str, sessions: [Session]) -> Bool {
  @is_in(sessions) and every index in [@pair.first, @pair.second] {
    sessions[@session].coasts.get(index) is some(coast)
      and coast.setup == setup
      and coast.section == @section
  }
}

spec fn Evidence.shares_a_coast(self, other: Evidence) -> Bool {
  @session == other.session and (@pair.has(other.pair.first) or @pair.has(other.pair.second))
}

// Both have a coast from one run that went this way.
spec fn Evidence.shares_a_run(
  self,
  other: Evidence,
  direction: Direction,
  sessions: [Session],
) -> Bool {
  @session == other.session
    and sessions.get(@session) is some(session)
    and any ours in [@pair.first, @pair.second] {
      session.coasts.get(ours)?.direction == direction
        and any theirs in [other.pair.first, other.pair.second] {
          are_in_one_run(session.coasts, ours, theirs)
        }
    }
}

// Each run is counted at the first pair that has a coast from it.
spec fn run_count(evidence: [Evidence], direction: Direction, sessions: [Session]) -> Int {
  range_list(0, evidence.size).count(j => is_new_run(evidence, j, direction, sessions))
}

spec fn is_new_run(
  evidence: [Evidence],
  at: Int,
  direction: Direction,
  sessions: [Session],
) -> Bool {
  0 <= at < evidence.size and every i in 0..at {
    not evidence[i].shares_a_run(evidence[at], direction, sessions)
  }
}

// The evidence is the setup's own pairs, all of them, and has no coast twice.
pub spec fn Finding.has_own_pairs(self, sessions: [Session]) -> Bool {
  (every item in @evidence { item.is_of(@setup, sessions) })
    and (every at, session in sessions {
      every pair in session.pairs {
        if session.coasts[pair.first].setup == @setup {
          any item in @evidence { item.session == at and item.pair == pair }
        }
      }
    })
    and every j in 0..@evidence.size {
      every i in 0..j { not @evidence[i].shares_a_coast(@evidence[j]) }
    }
}

// There are enough pairs, from enough runs each way, and their shared speeds span enough.
pub spec fn Finding.has_enough(self, sessions: [Session], criteria: Criteria) -> Bool {
  @evidence.size >= criteria.min_pairs
    and run_count(@evidence, :outbound, sessions) >= criteria.min_pairs
    and run_count(@evidence, :inbound, sessions) >= criteria.min_pairs
    and any fast in @evidence {
      any slow in @evidence {
        fast.measurement.speeds.high - slow.measurement.speeds.low >= criteria.min_span
      }
    }
}

// Returns the session, and the first coast of the run, of the pair's coast that went this way.
fn Evidence.run(self, direction: Direction, sessions: [Session]) -> (Size, Size) {
  proved require @is_in(sessions)

  found = sessions[@session].coasts
  coast = if found[@pair.first].direction == direction { @pair.first } else { @pair.second }
  (@session, runs.start_of(found, coast))
}

proof fn same_run(a: Evidence, b: Evidence, direction: Direction, sessions: [Session]) {
  require a.is_in(sessions), b.is_in(sessions)
  claim a.shares_a_run(b, direction, sessions)
    == (a.run(direction, sessions) == b.run(direction, sessions))

  if a.session == b.session {
    found = sessions[a.session].coasts
    runs.same_start(found, a.pair.first, b.pair.first)
    runs.same_start(found, a.pair.first, b.pair.second)
    runs.same_start(found, a.pair.second, b.pair.first)
    runs.same_start(found, a.pair.second, b.pair.second)
  }
}

fn count_runs(evidence: [Evidence], direction: Direction, sessions: [Session]) -> Size {
  proved require every item in evidence { item.is_in(sessions) }
  claim result == run_count(evidence, direction, sessions)

  keys = evidence.map(item => item.run(direction, sessions))
  var count = 0
  for at, key in keys {
    prove every i in 0..at {
      evidence[i].shares_a_run(evidence[at], direction, sessions) == (keys[i] == key)
    } by {
      same_run(evidence[i], evidence[at], direction, sessions)
    }

    if not keys[..at].has(key) { count += 1 }
  }

  count
}

pub fn assess(setup: Setup, logbook: Logbook, criteria: Criteria) -> Finding {
  claim result.setup == setup.name and result.has_own_pairs(logbook.sessions)
  claim if result.outcome is :estimated(_) { result.has_enough(logbook.sessions, criteria) }
  claim result.runs == min(
    run_count(result.evidence, :outbound, logbook.sessions),
    run_count(result.evidence, :inbound, logbook.sessions),
  )

  // Each measurement is of its own pair, and nothing but those goes into the estimate.
  claim every item in result.evidence {
    found = logbook.sessions[item.session].coasts
    identical(
      item.measurement,
      forces.measure(found[item.pair.first], found[item.pair.second], setup),
    )
  }

  claim identical(
    result.outcome,
    estimates.estimate(result.evidence.map(item => item.measurement), result.runs, setup, criteria),
  )

  var evidence = List<Evidence>()
  for at, session in logbook.sessions {
    invariant every item in evidence { item.session < at }

    for done, pair in session.pairs {
      invariant every item in evidence {
        item.session < at or (item.session == at and session.pairs[..done].has(item.pair))
      }

      first = session.coasts[pair.first]
      if first.setup != setup.name { continue }
      measurement = forces.measure(first, session.coasts[pair.second], setup)
      evidence.push(Evidence { session: at, section: first.section, pair, measurement })
    }
  }

  fewer = min(
    count_runs(evidence, :outbound, logbook.sessions),
    count_runs(evidence, :inbound, logbook.sessions),
  )
  outcome = estimates.estimate(evidence.map(item => item.measurement), fewer, setup, criteria)
  Finding { setup: setup.name, evidence, runs: fewer, outcome }
}
