// Everything that's worked out from the logs, ready to be reported.
import ./coasts { Coast, Stretch }
import ./copies
import ./criteria { Criteria }
import ./estimates { Outcome }
import ./forces { Measurement }
import ./logs { TestLog }
import ./pairs { Pair }
import ./road { Section }
import ./setups { Setup }

// One log. Each has its own clock, so coasts are never paired between sessions.
pub data Session { name: Text, stretches: List<Stretch>, coasts: List<Coast>, pairs: List<Pair> }

pub fn Session.new(name: Str, log: TestLog, sections: [Section], criteria: Criteria) -> Session {
  stretches = coasts.find(log, sections, criteria)
  accepted = stretches.filter_map(stretch => if stretch is :accepted(coast) { coast } else { none })
  chosen = pairs.choose(accepted, criteria).sorted_by(pair => pair.first)
  Session { name, stretches, coasts: accepted, pairs: chosen }
}

// True of a log and a copy of it, or of a part of it, whose coasts would otherwise count twice.
pub fn Session.shares_a_coast(self, other: Session) -> Bool {
  @coasts.any(coast => other.coasts.any(twin => copies.are_one_run(coast, twin)))
}

// A pair, with where to find it in the logs.
pub data Evidence { log: Text, section: Text, pair: Pair, measurement: Measurement }

// An estimate's winds are in the same order as the evidence.
pub data Finding { setup: Text, evidence: List<Evidence>, outcome: Outcome }

pub fn assess(setup: Setup, sessions: [Session], criteria: Criteria) -> Finding {
  var evidence = List<Evidence>()
  for session in sessions {
    for pair in session.pairs {
      first = session.coasts[pair.first]
      if first.setup != setup.name { continue }
      measurement = forces.measure(first, session.coasts[pair.second], setup)
      evidence.push(Evidence { log: session.name, section: first.section, pair, measurement })
    }
  }

  outcome = estimates.estimate(evidence.map(item => item.measurement), setup, criteria)
  Finding { setup: setup.name, evidence, outcome }
}
