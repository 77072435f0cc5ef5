import ./channel { Seconds, Span }
import ./coasts { Direction }
import ./maps { mapped_road, route_along }

// A coast that lasts for the given minute.
fn coast(minute: Int, direction: Direction, high: F64 = 20.0, low: F64 = 14.0) -> Coast {
  Coast {
    span: Span { from: Seconds(minute * 60), to: Seconds(minute * 60 + 60) },
    setup: "plain",
    section: "straight",
    direction,
    speeds: Range { low, high },
    positions: Range { low: 0.0, high: 1000.0 },
    points: [],
    position_readings: [],
  }
}

const unmapped = Terms { criteria: Criteria {} }

fn chosen(coasts: [Coast]) -> List<(Int, Int)> {
  choose(coasts, unmapped).map(pair => (Int(pair.first), Int(pair.second))).sorted()
}

expect chosen([]).is_empty()

test "identical runs back and forth are paired in order, and the odd one is left" {
  directions: [Direction] = [:outbound, :inbound, :outbound, :inbound, :outbound]
  expect chosen(List.filled_by(5, i => coast(i * 2, directions[i]))) == [(0, 1), (2, 3)]
}

test "any one difference keeps two coasts apart, and is given as the reason" {
  back = coast(2, :inbound)
  (other, miss) = each(
    (coast(2, :outbound), Miss.no_opposite),
    (Coast { ..back, setup: "faired" }, Miss.no_opposite),
    (Coast { ..back, section: "bridge" }, Miss.other_road),
    (Coast { ..back, positions: Range { low: 1000.0, high: 2000.0 } }, Miss.other_road),
    (coast(2, :inbound, 14.9, 9.0), Miss.other_speeds),
    (coast(2, :inbound, 12.0, 6.0), Miss.other_speeds),
    (coast(12, :inbound), Miss.too_long_apart),
  )
  runs = [coast(0, :outbound), other]
  expect chosen(runs).is_empty()
  expect nearest_miss(runs, each(0, 1), unmapped) == miss
}

test "a coast whose only partner is used says so" {
  runs = [coast(0, :outbound), coast(2, :inbound), coast(4, :outbound), coast(30, :inbound)]
  expect chosen(runs) == [(0, 1)]
  expect nearest_miss(runs, 2, unmapped) == :partners_taken
}

test "coasts are paired right at the limits" {
  expect chosen([coast(0, :outbound), coast(11, :inbound, 15.0, 9.0)]) == [(0, 1)]
}

test "a run that lost its partner doesn't break up the pairs after it" {
  runs = [
    coast(0, :inbound, 25.0, 18.0),
    coast(2, :outbound, 20.0, 13.0),
    coast(4, :inbound, 20.0, 13.0),
    coast(6, :outbound, 15.0, 9.0),
    coast(8, :inbound, 15.0, 9.0),
  ]
  expect chosen(runs) == [(1, 2), (3, 4)]
}

test "a scrap of an earlier run doesn't take a partner from its neighbour" {
  runs = [
    coast(0, :outbound, 12.7, 10.0),
    coast(5, :outbound, 13.0, 3.0),
    coast(7, :inbound, 13.0, 10.8),
  ]
  expect chosen(runs) == [(1, 2)]
}

test "when a run is cut in two, the larger part is paired" {
  runs = [
    coast(0, :outbound, 20.0, 16.0),
    coast(1, :outbound, 15.5, 14.0),
    coast(3, :inbound, 20.0, 14.0),
  ]
  expect chosen(runs) == [(0, 2)]
}

// The road runs north for a kilometre, and then north-east.
fn kinked(criteria: Criteria) -> Terms {
  mapped = mapped_road([
    ("straight", 0.0, 0.0, 0.0),
    ("straight", 1000.0, 0.0, 1000.0),
    ("straight", 2000.0, 707.0, 1707.0),
  ])
  Terms { criteria, route: route_along(mapped) }
}

fn Coast.up_to(self, high: F64) -> Coast { Coast { ..self, positions: Range { low: 0.0, high } } }

test "a bend that either coast covers keeps them apart, unless it's allowed" {
  (out, back) = each((2000.0, 1000.0), (1000.0, 2000.0))
  runs = [coast(0, :outbound).up_to(out), coast(2, :inbound).up_to(back)]
  expect choose(runs, kinked(Criteria { max_bend: 44.99 })).is_empty()
  expect choose(runs, kinked(Criteria { max_bend: 45.01 })).size == 1
}

test "a bend is a nearer miss than a long wait, and a partner that's taken is nearer still" {
  (bent, late) = (coast(2, :inbound).up_to(2000.0), coast(30, :inbound).up_to(2000.0))
  (others, miss) = each<(List<Coast>, Miss)>(
    ([late], :too_long_apart),
    ([bent, late], :bend),
    ([bent, coast(4, :inbound), late], :partners_taken),
  )
  expect nearest_miss([coast(0, :outbound)] + others, 0, kinked(Criteria {})) == miss
}

test "a coast passes over a neighbour that spans a bend, for one that doesn't" {
  runs = [coast(0, :outbound), coast(2, :inbound).up_to(2000.0), coast(4, :inbound, 15.5)]
  expect choose(runs, kinked(Criteria { max_bend: 0.0 })) == [Pair { first: 0, second: 2 }]
}
