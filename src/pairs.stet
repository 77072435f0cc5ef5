// Pairs coasts that went opposite ways, so that one's headwind is the other's tailwind.
import ./coasts { Coast, Range }
import ./criteria { Criteria }

// Indexes into a session's coasts, which are in order of time.
pub data Pair { first: Size, second: Size }

pub fn Pair.has(self, coast: Size) -> Bool { @first == coast or @second == coast }

// Why a coast has no partner. A later case is a nearer miss.
pub type Miss = no_opposite | other_road | other_speeds | too_long_apart | partners_taken

fn mismatch(first: Coast, second: Coast, criteria: Criteria) -> Miss? {
  if first.direction == second.direction or first.setup != second.setup { return :no_opposite }
  shares_road =
    first.section == second.section and first.positions.overlap(second.positions).width() > 0.0
  if not shares_road { return :other_road }
  shares_speeds = first.speeds.overlap(second.speeds).width() >= criteria.min_overlap
  if not shares_speeds { return :other_speeds }
  if second.span.from - first.span.to > criteria.max_wait { return :too_long_apart }
  none
}

fn can_pair(first: Coast, second: Coast, criteria: Criteria) -> Bool {
  mismatch(first, second, criteria) is none
}

// Two coasts that were meant as a pair share most of their speeds.
fn is_well_matched(first: Coast, second: Coast) -> Bool {
  first.speeds.overlap(second.speeds).width() >= first.speeds.hull(second.speeds).width() / 2.0
}

spec fn meet(a: Range, b: Range) -> Bool { a.low < b.high and b.low < a.high }

// What SPEC.md asks of a pair, whatever the criteria are.
spec fn are_opposite_runs(a: Coast, b: Coast) -> Bool {
  a.setup == b.setup
    and a.section == b.section
    and a.direction != b.direction
    and meet(a.positions, b.positions)
    and meet(a.speeds, b.speeds)
}

type Pairing { pairs: List<Pair>, is_used: List<Bool> }
  claim every pair in @pairs { pair.first < pair.second < @is_used.size }
  claim every coast in 0..@is_used.size {
    @is_used[coast] == any pair in @pairs { pair.has(coast) }
  }
  claim every j in 0..@pairs.size {
    every i in 0..j {
      not @pairs[i].has(@pairs[j].first) and not @pairs[i].has(@pairs[j].second)
    }
  }

fn Pairing.add(edit self, pair: Pair) {
  require pair.first < pair.second < @is_used.size
  require not @is_used[pair.first], not @is_used[pair.second]

  @pairs.push(pair)
  @is_used[pair.first] = true
  @is_used[pair.second] = true
}

spec fn are_allowed(pairs: [Pair], coasts: [Coast], criteria: Criteria) -> Bool {
  every pair in pairs {
    pair.first < pair.second < coasts.size
      and can_pair(coasts[pair.first], coasts[pair.second], criteria)
  }
}

// None of the first `count` coasts is free and has a free partner after it.
spec fn Pairing.is_settled(self, coasts: [Coast], criteria: Criteria, count: Int) -> Bool {
  count <= coasts.size == @is_used.size and every a in 0..count {
    every b in a + 1..coasts.size {
      @is_used[a] or @is_used[b] or not can_pair(coasts[a], coasts[b], criteria)
    }
  }
}

// Gives each free coast the earliest free partner after it, since the wind changes with time.
fn Pairing.match_up(edit self, coasts: [Coast], criteria: Criteria, must_match_well: Bool) {
  require @is_used.size == coasts.size
  proved require are_allowed(@pairs, coasts, criteria)
  claim are_allowed(@pairs, coasts, criteria) and @is_used.size == coasts.size
  claim must_match_well or @is_settled(coasts, criteria, coasts.size)

  for first in 0..coasts.size {
    invariant are_allowed(@pairs, coasts, criteria)
    invariant must_match_well or @is_settled(coasts, criteria, first)

    if @is_used[first] { continue }
    for second in first + 1..coasts.size {
      if @is_used[second] or not can_pair(coasts[first], coasts[second], criteria) { continue }
      if must_match_well and not is_well_matched(coasts[first], coasts[second]) { continue }
      @add(Pair { first, second })
      break
    }
  }
}

// Well-matched coasts go first. Otherwise a fast run that lost its partner would take the next,
// slower run's for the sake of a sliver of shared speed, and so on down the whole series.
pub fn choose(coasts: [Coast], criteria: Criteria) -> List<Pair> {
  claim are_allowed(result, coasts, criteria)
  claim every pair in result { are_opposite_runs(coasts[pair.first], coasts[pair.second]) }

  // No coast is used twice.
  claim every j in 0..result.size {
    every i in 0..j {
      not result[i].has(result[j].first) and not result[i].has(result[j].second)
    }
  }

  // No two coasts are left over that could have been a pair.
  claim every second in 0..coasts.size {
    every first in 0..second {
      if can_pair(coasts[first], coasts[second], criteria) {
        any pair in result { pair.has(first) or pair.has(second) }
      }
    }
  }

  var pairing = Pairing { pairs: [], is_used: List.filled(coasts.size, false) }
  pairing.match_up(coasts, criteria, must_match_well: true)
  pairing.match_up(coasts, criteria, must_match_well: false)
  pairing.pairs
}

// Explains a coast that `choose` left over, by the other coast that came nearest to suiting it.
pub fn nearest_miss(coasts: [Coast], lone: Size, criteria: Criteria) -> Miss {
  var nearest = Miss.no_opposite
  for other in 0..coasts.size {
    miss =
      mismatch(coasts[min(lone, other)], coasts[max(lone, other)], criteria) else :partners_taken
    if Int(miss) > Int(nearest) { nearest = miss }
  }

  nearest
}
