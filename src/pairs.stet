// Pairs coasts that went opposite ways, so that one's headwind is the other's tailwind.
import ./coasts { Coast, Range }
import ./criteria { Criteria }
import ./route { Route }

// What a log's pairs are judged by. On a bend, a wind can be against both coasts at one speed, and
// behind both at another. But only a log of fixes has a route, on which to measure bends.
pub data Terms { criteria: Criteria, route: Frozen<Route>? = none }

// Indexes into a session's coasts, which are in order of time.
pub data Pair { first: Size, second: Size }

pub fn Pair.has(self, coast: Size) -> Bool {
  claim result == [@first, @second].has(coast)

  @first == coast or @second == coast
}

// Why a coast has no partner. A later case is a nearer miss.
pub type Miss = no_opposite | other_road | other_speeds | too_long_apart | bend | partners_taken

// The ranges share more than a single value.
spec fn meet(a: Range, b: Range) -> Bool {
  a.low < a.high and a.low < b.high and b.low < a.high and b.low < b.high
}

// What SPEC.md asks of a pair, whatever the criteria are.
pub spec fn are_opposite_runs(a: Coast, b: Coast) -> Bool {
  a.setup == b.setup
    and a.section == b.section
    and a.direction != b.direction
    and meet(a.positions, b.positions)
    and meet(a.speeds, b.speeds)
}

// From the higher of the two bottoms to the lower of the two tops.
spec fn shared_width(a: Range, b: Range) -> F64 { min(a.high, b.high) - max(a.low, b.low) }

// The road is straight enough, from the lowest position that either coast covers to the highest.
pub spec fn span_no_bend(a: Coast, b: Coast, route: Route, max_bend: F64) -> Bool {
  (low, high) = (min(a.positions.low, b.positions.low), max(a.positions.high, b.positions.high))
  route.courses.first_where(course => course.section.name == a.section) is some(course)
    and course.bend_between(low, high) <= max_bend
}

// All that a pair has to be, with `first` the earlier coast. It calls none of the code that pairs.
pub spec fn are_a_match(first: Coast, second: Coast, terms: Terms) -> Bool {
  are_opposite_runs(first, second)
    and shared_width(first.speeds, second.speeds) >= terms.criteria.min_overlap
    and second.span.from <= first.span.to + terms.criteria.max_wait
    and if terms.route is some(route) {
      span_no_bend(first, second, route, terms.criteria.max_bend)
    }
}

fn shared_speed(a: Coast, b: Coast) -> F64 { a.speeds.overlap(b.speeds).width() }

// Returns the degrees by which the road bends, over all that either coast covers.
fn bend_of(a: Coast, b: Coast, route: Route) -> F64 {
  course = route.courses.first_where(course => course.section.name == a.section)
    else panic("a coast is on one of the sections")
  covered = a.positions.hull(b.positions)
  course.bend_between(covered.low, covered.high)
}

fn mismatch(first: Coast, second: Coast, terms: Terms) -> Miss? {
  if first.direction == second.direction or first.setup != second.setup { return :no_opposite }
  shares_road =
    first.section == second.section and first.positions.overlap(second.positions).width() > 0.0
  if not shares_road { return :other_road }
  if not (shared_speed(first, second) >= terms.criteria.min_overlap) { return :other_speeds }
  if second.span.from - first.span.to > terms.criteria.max_wait { return :too_long_apart }
  if terms.route is some(route) and not (bend_of(first, second, route) <= terms.criteria.max_bend) {
    return :bend
  }

  none
}

fn can_pair(first: Coast, second: Coast, terms: Terms) -> Bool {
  claim result == are_a_match(first, second, terms)

  mismatch(first, second, terms) is none
}

// Returns, for each coast, the widest range of speeds that it shares with any possible partner.
fn best_overlaps(coasts: [Coast], terms: Terms) -> List<F64> {
  var best = List.filled(coasts.size, 0.0)
  for second in 0..coasts.size {
    for first in 0..second {
      if not can_pair(coasts[first], coasts[second], terms) { continue }
      shared = shared_speed(coasts[first], coasts[second])
      best[first] = max(best[first], shared)
      best[second] = max(best[second], shared)
    }
  }

  best
}

// No coast is in two of the pairs.
pub spec fn are_disjoint(pairs: [Pair]) -> Bool {
  every j in 0..pairs.size {
    every i in 0..j {
      not pairs[i].has(pairs[j].first) and not pairs[i].has(pairs[j].second)
    }
  }
}

// No two coasts are left over that could have been a pair.
pub spec fn leave_no_match(pairs: [Pair], coasts: [Coast], terms: Terms) -> Bool {
  every second in 0..coasts.size {
    every first in 0..second {
      if are_a_match(coasts[first], coasts[second], terms) {
        any pair in pairs { pair.has(first) or pair.has(second) }
      }
    }
  }
}

type Pairing { pairs: List<Pair>, is_used: List<Bool> }
  claim every pair in @pairs { pair.first < pair.second < @is_used.size }
  claim every coast in 0..@is_used.size {
    @is_used[coast] == any pair in @pairs { pair.has(coast) }
  }
  claim every j in 0..@pairs.size {
    every i in 0..j {
      not @pairs[i].has(@pairs[j].first) and not @pairs[i].has(@pairs[j].second)
    }
  }

fn Pairing.add(edit self, pair: Pair) {
  require pair.first < pair.second < @is_used.size
  require not @is_used[pair.first], not @is_used[pair.second]

  @pairs.push(pair)
  @is_used[pair.first] = true
  @is_used[pair.second] = true
}

pub spec fn are_allowed(pairs: [Pair], coasts: [Coast], terms: Terms) -> Bool {
  every pair in pairs {
    pair.first < pair.second < coasts.size
      and are_a_match(coasts[pair.first], coasts[pair.second], terms)
  }
}

// No two free coasts that are fewer than `distance` places apart could be a pair.
spec fn Pairing.is_settled(self, coasts: [Coast], terms: Terms, distance: Int) -> Bool {
  coasts.size == @is_used.size and every b in 0..coasts.size {
    every a in 0..b {
      b - a >= distance
        or @is_used[a]
        or @is_used[b]
        or not are_a_match(coasts[a], coasts[b], terms)
    }
  }
}

// Pairs neighbours first, then coasts with one between them, and so on, since the wind changes with
// time. Going by places and not by seconds keeps a series of runs in its natural twos.
// If `wanted` is given, it has the least range of speeds that each coast will settle for sharing.
fn Pairing.match_up(edit self, coasts: [Coast], terms: Terms, wanted: [F64]?) {
  require @is_used.size == coasts.size
  proved require are_allowed(@pairs, coasts, terms)
  claim are_allowed(@pairs, coasts, terms) and @is_used.size == coasts.size
  claim wanted is not none or @is_settled(coasts, terms, coasts.size)

  for distance in 1..coasts.size {
    invariant are_allowed(@pairs, coasts, terms)

    // A coast never becomes free again, so a distance that's been settled stays settled.
    invariant wanted is not none or @is_settled(coasts, terms, distance)

    for second in distance..coasts.size {
      invariant wanted is not none or every b in distance..second {
        @is_used[b - distance]
          or @is_used[b]
          or not are_a_match(coasts[b - distance], coasts[b], terms)
      }

      first = second - distance
      if @is_used[first] or @is_used[second] { continue }
      if not can_pair(coasts[first], coasts[second], terms) { continue }
      shared = shared_speed(coasts[first], coasts[second])
      if wanted is some(least) and shared < max(least[first], least[second]) { continue }
      @add(Pair { first, second })
    }
  }
}

// At first, a coast holds out for half of the best overlap that it could get. Otherwise a fast run
// that lost its partner would take the next, slower run's for the sake of a sliver of shared speed,
// and so on down the whole series. Then the coasts that are left take what they can.
pub fn choose(coasts: [Coast], terms: Terms) -> List<Pair> {
  claim are_allowed(result, coasts, terms)
  claim every pair in result { are_opposite_runs(coasts[pair.first], coasts[pair.second]) }
  claim are_disjoint(result)
  claim leave_no_match(result, coasts, terms)

  var pairing = Pairing { pairs: [], is_used: List.filled(coasts.size, false) }
  pairing.match_up(coasts, terms, best_overlaps(coasts, terms).map(best => best / 2.0))
  pairing.match_up(coasts, terms, none)
  pairing.pairs
}

// Explains a coast that `choose` left over, by the other coast that came nearest to suiting it.
pub fn nearest_miss(coasts: [Coast], lone: Size, terms: Terms) -> Miss {
  var nearest = Miss.no_opposite
  for other in 0..coasts.size {
    miss = mismatch(coasts[min(lone, other)], coasts[max(lone, other)], terms) else :partners_taken
    if Int(miss) > Int(nearest) { nearest = miss }
  }

  nearest
}
