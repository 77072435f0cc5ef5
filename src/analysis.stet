// Everything that's worked out from the logs, ready to be reported.
import ./coasts { Stretch }
import ./criteria { Criteria }
import ./logs { TestLog }
import ./road { Section }

// One log. Each has its own clock, so times are never compared between sessions.
pub data Session { name: Text, stretches: List<Stretch> }

pub fn Session.new(name: Str, log: TestLog, sections: [Section], criteria: Criteria) -> Session {
  Session { name, stretches: coasts.find(log, sections, criteria) }
}
