// Tells whether coasts in two logs are records of one run, which would otherwise count twice.
//
// Being at the same time isn't enough, since many loggers start each file's clock at 0. Nor is one
// equal reading, which coarse sensors give by chance.
import ./coasts { Coast, Point }

fn are_alike(a: Point, b: Point) -> Bool { a.speed == b.speed and a.position == b.position }

// Both coasts have some one point, and they agree on the speed at every time that both have read.
// So either may have been cut short, or have lost rows. Positions needn't agree throughout, since a
// lost row changes those that are interpolated from it.
pub fn are_one_run(a: Coast, b: Coast) -> Bool {
  if a.span.to < b.span.from or b.span.to < a.span.from { return false }

  var shares_a_point = false
  for point in a.points {
    at = b.points.partition_point(other => other.time < point.time)
    twin = b.points.get(at) else continue
    if twin.time != point.time { continue }
    if twin.speed != point.speed { return false }
    if are_alike(point, twin) { shares_a_point = true }
  }

  shares_a_point
}
