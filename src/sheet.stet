// Reads the rows of a CSV file by column name. Every input file goes through here, so they all
// forgive the same things (spaces around cells, capitals in headings) and fail in the same way.
import csv

// A mistake in an input file. `line` is none if it's about the file as a whole.
pub data Mistake { line: Int?, message: Text }

pub type Sheet { reader: csv.Reader }

fn syntax_mistake(error: csv.ParseError) -> Mistake {
  Mistake { line: error.line, message: "{error.kind.message()}" }
}

fn letters_of(name: Str) -> List<u8> { name.bytes.filter(byte => byte.is_letter()) }

// Fails unless the first row names all of these columns. It may name others too, but not one that
// looks meant for a missing optional column, whose default would then be used unnoticed.
pub fn Sheet.new(text: Str, columns: [Str], optional: [Str] = []) -> Sheet {
  var reader = csv.named_reader(text, ',') catch e { fail syntax_mistake(e) }
  reader.rename_columns(name => name.trim().lower_ascii()) catch e { fail syntax_mistake(e) }
  for column in columns {
    if not reader.names.any(name => name == column) {
      fail Mistake { line: none, message: "the first row has no column named {column}" }
    }
  }

  for column in optional {
    if reader.names.any(name => name == column) { continue }
    wanted = letters_of(column)
    near = reader.names.first_where(name => letters_of(name).contains(wanted)) else continue
    fail Mistake { line: none, message: "the column \"{near}\" has to be named {column}" }
  }

  Sheet { reader }
}

// Moves to the next row, or returns false at the end. A spreadsheet's empty rows are passed over.
pub fn Sheet.next(edit self) -> Bool {
  while @reader.next() catch e { fail syntax_mistake(e) } {
    if not @reader.row.all(cell => cell.is_blank()) { return true }
  }

  false
}

pub fn Sheet.mistake(self, message: Str) -> Mistake { Mistake { line: @reader.line, message } }

pub fn Sheet.has(self, column: Str) -> Bool { @reader.names.any(name => name == column) }

// An optional column that the file leaves out reads as empty.
pub fn Sheet.text(self, column: Str) -> Str { (@reader.get(column) else "").trim() }

pub fn Sheet.name(self, column: Str) -> Str {
  name = @text(column)
  if name.is_empty() { fail @mistake("the {column} has no name") }
  name
}

pub fn Sheet.number(self, column: Str) -> F64 {
  cell = @text(column)
  if cell.to_float() is some(number) and number.is_finite() { return number }
  fail @mistake("the {column} should be a number, but is \"{cell}\"")
}

pub fn Sheet.optional_number(self, column: Str) -> F64? {
  if @text(column).is_empty() { none } else { @number(column) }
}
