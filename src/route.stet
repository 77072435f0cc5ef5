// The road's line on the ground, and where a logger's fixes fall on it.
import ./channel { Finite }
import ./globe { Arc, Place }
import ./road { Course, Road }

// m. Distances that differ by less than this are a tie, which rounding would otherwise decide.
const tie_margin = 1e-6

// m. A fix that's level with a section's end may seem this far beyond it, as the Earth curves.
const end_margin = 1e-3

// About the square root of a long road's count of rows, which makes for the least searching.
const cluster_size = 32

// The road between two neighbouring rows of a section, whose positions are `low` and `high`.
data Piece { arc: Arc, section: Size, low: F64, high: F64, is_first: Bool, is_last: Bool }

// Pieces that can be ruled out together. The centre is on one, and all are within `reach` m of it.
data Cluster { pieces: List<Piece>, centre: Place, reach: F64 }

// The pieces are in order of position, and then of section.
pub type Route { pub readonly courses: List<Course>, clusters: List<Cluster> }

// A fix, and its nearest point on the road.
pub data Placement {
  fix: Place,
  section: Size,     // an index into the sections
  position: Finite,  // m along the road
  offset: F64,       // m from the fix
  is_beyond: Bool,   // whether the fix is past the section's first or last row
}

fn Cluster.new(pieces: [Piece]) -> Cluster {
  centre = pieces[pieces.size / 2].arc.from
  var reach = 0.0
  for piece in pieces {
    reach = max(reach, centre.chord_to(piece.arc.from) + piece.arc.length())
  }

  Cluster { pieces, centre, reach }
}

// Returns none if the road has no coordinates, or no sections. Fails if its coordinates are bad.
pub fn Route.new(road: Road) -> Route? {
  courses = try road.courses()
  var pieces = List<Piece>()
  for index, course in courses {
    marks = course.section.marks
    for i in 1..marks.size {
      pieces.push(Piece {
        arc: Arc(course.places[i - 1], course.places[i]),
        section: index,
        low: marks[i - 1].position,
        high: marks[i].position,
        is_first: i == 1,
        is_last: i == marks.size - 1,
      })
    }
  }

  if pieces.is_empty() { return none }
  Route { courses, clusters: pieces.chunks(cluster_size).map(chunk => Cluster(chunk)) }
}

fn Piece.chord_to(self, fix: Place) -> F64 { fix.chord_to(@arc.nearest_to(fix)) }

fn Piece.place(self, fix: Place) -> Placement {
  nearest = @arc.nearest_to(fix)
  share = @arc.from.distance_to(nearest) / @arc.length()
  Placement {
    fix,
    section: @section,
    // Rounding mustn't take it past either row.
    position: (@low * (1.0 - share) + @high * share).clamp(@low, @high),
    offset: fix.distance_to(nearest),
    is_beyond: (@is_first and @arc.lead(fix, @arc.from) < -end_margin)
      or (@is_last and @arc.lead(fix, @arc.to) > end_margin),
  }
}

// No part of the cluster is nearer to the fix than this.
fn Cluster.least_chord_to(self, fix: Place) -> F64 { fix.chord_to(@centre) - @reach }

// Returns the length of the chord from the fix to the road's nearest point.
fn Route.chord_to(self, fix: Place) -> F64 {
  var bound = F64.infinity(), least = F64.infinity()
  for cluster in @clusters { bound = min(bound, fix.chord_to(cluster.centre)) }
  for cluster in @clusters {
    if cluster.least_chord_to(fix) > min(bound, least) { continue }
    for piece in cluster.pieces { least = min(least, piece.chord_to(fix)) }
  }

  least
}

// The answer depends on this fix alone, so a copy of a log gets the same positions as the log.
pub fn Route.place(self, fix: Place) -> Placement {
  limit = @chord_to(fix) + tie_margin
  for cluster in @clusters {
    if cluster.least_chord_to(fix) > limit { continue }
    if cluster.pieces.first_where(piece => piece.chord_to(fix) <= limit) is some(piece) {
      return piece.place(fix)
    }
  }

  panic("some piece of the road is the nearest")
}
