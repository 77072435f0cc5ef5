// A twitch or a gap can cut one run down the road into several coasts, which are no more evidence
// than the whole would have been.
import ./channel { Seconds }
import ./coasts { Coast }

// The longest time from one of a run's coasts to the next.
const max_break: Seconds = 30

// `a` and `b` are indexes into all of a log's coasts, in order of time.
pub spec fn are_in_one_run(coasts: [Coast], a: Int, b: Int) -> Bool {
  0 <= min(a, b) and max(a, b) < coasts.size and every i in min(a, b)..max(a, b) {
    coasts[i].setup == coasts[i + 1].setup
      and coasts[i].direction == coasts[i + 1].direction
      and coasts[i + 1].span.from <= coasts[i].span.to + max_break
  }
}
