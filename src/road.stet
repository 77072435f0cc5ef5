// The surveyed test sections of the road. A position is a distance along the road, in metres.
import ./globe { Arc, Coordinate, Place }
import ./sheet { Mistake, Sheet }

pub data Mark { position: F64, elevation: F64 }

// A section runs from its first mark to its last, and the road is straight between marks.
pub type Section { pub readonly name: Text, pub readonly marks: List<Mark> } where marks.size >= 2

pub fn Section.start(self) -> F64 { @marks[0].position }

pub fn Section.end(self) -> F64 { @marks[@marks.size - 1].position }

// The position is between the first and last of the section's surveyed marks.
pub spec fn Section.spans(self, position: F64) -> Bool {
  @marks[0].position <= position and position <= @marks[@marks.size - 1].position
}

pub fn Section.contains(self, position: F64) -> Bool {
  claim result == @spans(position)

  @start() <= position <= @end()
}

// Returns the index of the mark that begins this position's piece of road. The last mark begins
// none.
fn Section.piece_at(self, position: F64) -> Size {
  @marks[1..@marks.size - 1].partition_point(mark => mark.position <= position)
}

fn Section.grade_of(self, piece: Size) -> F64 {
  (before, after) = (@marks[piece], @marks[piece + 1])
  (after.elevation - before.elevation) / (after.position - before.position)
}

fn Section.elevation_at(self, position: F64) -> F64 {
  piece = @piece_at(position)
  @marks[piece].elevation + @grade_of(piece) * (position - @marks[piece].position)
}

// Returns the mean climb for each metre between two positions, heading for the higher one.
pub fn Section.grade_between(self, a: F64, b: F64) -> F64 {
  piece = @piece_at(a)
  if piece == @piece_at(b) { return @grade_of(piece) }
  (@elevation_at(b) - @elevation_at(a)) / (b - a)
}

// A section as it lies on the ground, with a place for each of its marks.
pub type Course { pub readonly section: Section, pub readonly places: List<Place> }
  where places.size == section.marks.size

fn Course.place_at(self, position: F64) -> Place {
  piece = @section.piece_at(position)
  (low, high) = (@section.marks[piece].position, @section.marks[piece + 1].position)
  if position == high { return @places[piece + 1] }
  Arc(@places[piece], @places[piece + 1]).place_at((position - low) / (high - low))
}

// Returns the degrees between the straight lines to and from the point halfway. They're rounded, so
// that a straight road has no bend at all.
pub fn Course.bend_between(self, low: F64, high: F64) -> F64 {
  middle = @place_at(low / 2.0 + high / 2.0)
  Arc(@place_at(low), middle).turn_into(Arc(middle, @place_at(high))).round_to(6)
}

fn read_place(row: Sheet) -> Place {
  (latitude, longitude) = (row.number("latitude"), row.number("longitude"))
  Coordinate.latitude.check(latitude, row)
  Coordinate.longitude.check(longitude, row)
  Place(latitude, longitude)
}

// The places of a road's rows so far, by section. `last` is the latest row's, whatever its section,
// and `length` is the distance to it from the first row, by way of all those between.
type Trail { places: Map<Text, List<Place>> = Map(), last: Place? = none, length: F64 = 0.0 }

fn Trail.add(edit self, place: Place, row: Sheet) {
  edit own = @places.get_or_insert(row.name("section"), [])
  if own.last() is some(before) and before.distance_to(place) == 0.0 {
    fail row.mistake("the row is at the same place as its section's row before")
  }

  own.push(place)
  if @last is some(before) { @length += before.distance_to(place) }
  @last = place
}

// For a road with no positions, which is measured along its rows.
fn Trail.read_mark(edit self, row: Sheet) -> Mark {
  (place, elevation) = (read_place(row), row.number("elevation"))
  @add(place, row)
  Mark { position: @length, elevation }
}

fn has_coordinates(rows: Sheet) -> Bool {
  Coordinate.all.all(coordinate => rows.has(coordinate.name))
}

fn read_marks(text: Str) -> Map<Text, List<Mark>> {
  var rows = Sheet(text, ["section", "elevation"], optional: ["position"])
  has_positions = rows.has("position")
  if not has_positions and not has_coordinates(rows) {
    message = "the first row has no column named position, nor both latitude and longitude"
    fail Mistake { line: none, message }
  }

  var surveys = Map<Text, List<Mark>>(), trail = Trail {}
  while rows.next() {
    mark = if has_positions {
      Mark { position: rows.number("position"), elevation: rows.number("elevation") }
    } else {
      trail.read_mark(rows)
    }

    edit marks = surveys.get_or_insert(rows.name("section"), [])
    if marks.last() is some(last) {
      if mark.position <= last.position { fail rows.mistake("a section's positions have to rise") }
      if (mark.elevation - last.elevation).abs() >= mark.position - last.position {
        fail rows.mistake("the elevation changes by as much as the position, or more")
      }
    }

    marks.push(mark)
  }

  surveys
}

// The sections are in order along the road. They may touch, but not overlap.
pub type Road { pub readonly sections: List<Section>, text: Text }

// A road that has positions doesn't have its coordinates read, or checked, until `courses` is
// called.
pub fn parse(text: Str) -> Road {
  // Coasts name their section, so a name has to mean one piece of road.
  claim if succeeds { result.sections.all_distinct(section => section.name) }

  var sections = List<Section>()
  for name, marks in read_marks(text) {
    if marks.size < 2 {
      fail Mistake { line: none, message: "the section \"{name}\" needs at least two rows" }
    }

    sections.push(Section { name, marks })
  }

  sections.sort_by(section => section.start())
  for i in 1..sections.size {
    (first, second) = (sections[i - 1], sections[i])
    if second.start() < first.end() {
      message = "the sections \"{first.name}\" and \"{second.name}\" overlap"
      fail Mistake { line: none, message }
    }
  }

  Road { sections, text }
}

// Returns each section's course, in the same order, or none if the road has no coordinates.
pub fn Road.courses(self) -> List<Course>? {
  var rows = Sheet(@text, ["section"]), trail = Trail {}
  if not has_coordinates(rows) { return none }
  while rows.next() { trail.add(read_place(rows), rows) }

  @sections.map(section => Course { section, places: trail.places[section.name] })
}
