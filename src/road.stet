// The surveyed test sections of the road. A position is a distance along the road, in metres.
import ./globe { Arc, Coordinate, Place }
import ./sheet { Mistake, Sheet }

// `place` is none unless the road's coordinates were needed.
pub data Mark { position: F64, elevation: F64, place: Place? }

// A section runs from its first mark to its last, and the road is straight between marks.
pub type Section { pub readonly name: Text, pub readonly marks: List<Mark> } where marks.size >= 2

pub fn Section.start(self) -> F64 { @marks[0].position }

pub fn Section.end(self) -> F64 { @marks[@marks.size - 1].position }

// The position is between the first and last of the section's surveyed marks.
pub spec fn Section.spans(self, position: F64) -> Bool {
  @marks[0].position <= position and position <= @marks[@marks.size - 1].position
}

pub fn Section.contains(self, position: F64) -> Bool {
  claim result == @spans(position)

  @start() <= position <= @end()
}

// Returns the index of the mark that begins this position's piece of road. The last mark begins
// none.
fn Section.piece_at(self, position: F64) -> Size {
  @marks[1..@marks.size - 1].partition_point(mark => mark.position <= position)
}

fn Section.grade_of(self, piece: Size) -> F64 {
  (before, after) = (@marks[piece], @marks[piece + 1])
  (after.elevation - before.elevation) / (after.position - before.position)
}

fn Section.elevation_at(self, position: F64) -> F64 {
  piece = @piece_at(position)
  @marks[piece].elevation + @grade_of(piece) * (position - @marks[piece].position)
}

// Returns the mean climb for each metre between two positions, heading for the higher one.
pub fn Section.grade_between(self, a: F64, b: F64) -> F64 {
  piece = @piece_at(a)
  if piece == @piece_at(b) { return @grade_of(piece) }
  (@elevation_at(b) - @elevation_at(a)) / (b - a)
}

fn Section.place_at(self, position: F64) -> Place {
  piece = @piece_at(position)
  (before, after) = (@marks[piece], @marks[piece + 1])
  (some(from), some(to)) = (before.place, after.place) else panic("the road has coordinates")
  if position == after.position { return to }
  Arc(from, to).place_at((position - before.position) / (after.position - before.position))
}

// Returns the degrees between the straight lines to and from the point halfway. They're rounded, so
// that a straight road has no bend at all. The road's coordinates have to have been read.
pub fn Section.bend_between(self, low: F64, high: F64) -> F64 {
  middle = @place_at(low / 2.0 + high / 2.0)
  Arc(@place_at(low), middle).turn_into(Arc(middle, @place_at(high))).round_to(6)
}

fn read_place(row: Sheet) -> Place {
  (latitude, longitude) = (row.number("latitude"), row.number("longitude"))
  Coordinate.latitude.check(latitude, row)
  Coordinate.longitude.check(longitude, row)
  Place(latitude, longitude)
}

// Measures a row's position from the row before it in the file, whatever that one's section.
fn measure_position(place: Place?, previous: Mark?) -> F64 {
  before = previous else return 0.0
  (some(from), some(to)) = (before.place, place) else panic("a road with no positions has places")
  before.position + from.distance_to(to)
}

fn read_marks(text: Str, needs_places: Bool) -> Map<Text, List<Mark>> {
  var rows = Sheet(text, ["section", "elevation"], optional: ["position"])
  has_positions = rows.has("position")
  has_places = Coordinate.all.all(coordinate => rows.has(coordinate.name))
  if not has_positions and not has_places {
    message = "the first row has no column named position, nor both latitude and longitude"
    fail Mistake { line: none, message }
  }

  reads_places = has_places and (needs_places or not has_positions)
  var surveys = Map<Text, List<Mark>>(), previous: Mark? = none
  while rows.next() {
    place: Place? = if reads_places { read_place(rows) } else { none }
    position = if has_positions {
      rows.number("position")
    } else {
      measure_position(place, previous)
    }

    mark = Mark { position, elevation: rows.number("elevation"), place }
    edit marks = surveys.get_or_insert(rows.name("section"), [])
    if marks.last() is some(last) {
      if (last.place, place) is (some(from), some(to)) and from.distance_to(to) == 0.0 {
        fail rows.mistake("the row is at the same place as its section's row before")
      }

      if mark.position <= last.position { fail rows.mistake("a section's positions have to rise") }
      if (mark.elevation - last.elevation).abs() >= mark.position - last.position {
        fail rows.mistake("the elevation changes by as much as the position, or more")
      }
    }

    marks.push(mark)
    previous = mark
  }

  surveys
}

// Returns the sections in order along the road. They may touch, but not overlap. A road that has
// positions has its coordinates read, and checked, only if `needs_places` is set.
pub fn parse(text: Str, needs_places: Bool = false) -> List<Section> {
  // Coasts name their section, so a name has to mean one piece of road.
  claim if succeeds { result.all_distinct(section => section.name) }

  var sections = List<Section>()
  for name, marks in read_marks(text, needs_places) {
    if marks.size < 2 {
      fail Mistake { line: none, message: "the section \"{name}\" needs at least two rows" }
    }

    sections.push(Section { name, marks })
  }

  sections.sort_by(section => section.start())
  for i in 1..sections.size {
    (first, second) = (sections[i - 1], sections[i])
    if second.start() < first.end() {
      message = "the sections \"{first.name}\" and \"{second.name}\" overlap"
      fail Mistake { line: none, message }
    }
  }

  sections
}
