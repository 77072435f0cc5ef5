// A twitch or a gap can cut one run down the road into several coasts, which are no more evidence
// than the whole would have been.
import ./channel { Seconds }
import ./coasts { Coast }

// The longest time from one of a run's coasts to the next.
const max_break: Seconds = 30

// `a` and `b` are indexes into all of a log's coasts, in order of time. The limit is written out,
// so that a slip in `max_break` can't change the claims too.
pub spec fn are_in_one_run(coasts: [Coast], a: Int, b: Int) -> Bool {
  0 <= min(a, b) and max(a, b) < coasts.size and every i in min(a, b)..max(a, b) {
    coasts[i].setup == coasts[i + 1].setup
      and coasts[i].direction == coasts[i + 1].direction
      and coasts[i + 1].span.from <= coasts[i].span.to + 30
  }
}

fn continues(before: Coast, coast: Coast) -> Bool {
  coast.setup == before.setup
    and coast.direction == before.direction
    and coast.span.from - before.span.to <= max_break
}

// Returns the index of the coast that begins this one's run.
pub fn start_of(coasts: [Coast], coast: Size) -> Size {
  require coast < coasts.size
  claim result <= coast and are_in_one_run(coasts, result, coast)
  claim not are_in_one_run(coasts, result - 1, result)

  var first = coast
  while first > 0 and continues(coasts[first - 1], coasts[first]) { first -= 1 }
  first
}

pub proof fn same_start(coasts: [Coast], a: Size, b: Size) {
  require a < coasts.size, b < coasts.size
  decreases a + b
  claim are_in_one_run(coasts, a, b) == (start_of(coasts, a) == start_of(coasts, b))
  claim if are_in_one_run(coasts, a, b) { coasts[a].direction == coasts[b].direction }

  if a < b { same_start(coasts, a, b - 1) }
  if b < a { same_start(coasts, a - 1, b) }
}
