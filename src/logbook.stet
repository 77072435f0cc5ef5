// Pools the logs, and refuses one that's a copy of another.
import ./coasts { Coast }
import ./copies { share_readings }
import ./sessions { Session }

spec fn are_separate(a: Session, b: Session) -> Bool {
  every coast in a.coasts {
    every other in b.coasts { not share_readings(coast, other) }
  }
}

fn has_a_copy_of(session: Session, originals: [Coast]) -> Bool {
  proved require every coast in originals { coast.is_in_order() }

  originals.any(coast => {
    session.coasts.any(twin => copies.are_copies(coast, twin))
      or session.alternatives.any(twin => copies.are_copies(coast, twin))
  })
}

// True of a log and a copy of it, or of a part of it, whose coasts would otherwise count twice.
fn is_copy(session: Session, original: Session) -> Bool {
  claim result or are_separate(original, session)

  has_a_copy_of(session, original.coasts) or has_a_copy_of(session, original.alternatives)
}

// The sessions whose pairs are pooled.
pub type Logbook { pub readonly sessions: List<Session> = [] }
  claim every j in 0..@sessions.size {
    every i in 0..j { are_separate(@sessions[i], @sessions[j]) }
  }

// `original` is the name of the earlier session.
pub data Repeat { original: Text }

pub fn Logbook.new() -> Logbook { Logbook {} }

pub fn Logbook.add(edit self, take session: Session) {
  claim fails == any other in old @sessions { is_copy(old session, other) }
  claim identical(@sessions, if fails { old @sessions } else { old @sessions + [old session] })

  if @sessions.first_where(other => is_copy(session, other)) is some(original) {
    fail Repeat { original: original.name }
  }

  @sessions.push(session)
}
