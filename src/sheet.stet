// Reads the team's CSV files, and says which line is at fault when one is wrong.

import csv
import time
import unicode
import ./season { Season }

// This is more than all the world's penguins have, so only a slip can exceed it.
pub const max_nests = 100_000_000

pub type Nests = Int where 0 <= it <= max_nests

pub data Mistake { line: Int, message: Text }

pub type Row { pub readonly line: Int, cells: Map<Text, Text> }

// Returns the rows under the header, apart from blank ones. Only the named columns are kept.
pub fn rows(text: Str, required: [Str], optional: [Str] = []) -> List<Row> {
  refuse_dittos(text)
  read_rows(text, required, optional) catch csv.ParseError(e) {
    fail Mistake { line: e.line, message: "{e.kind.message()}" }
  }
}

const cell_ends = ascii_set(",\n")
const blanks = ascii_set(" \t")

// To CSV a ditto mark opens a quoted cell, which swallows all that's before the next. This comes
// before the reader, which may only stumble some lines later, or not at all.
fn refuse_dittos(text: Str) {
  var rest = text.trim_prefix("\u{feff}"), line = 1
  loop {
    if rest.strip_prefix(`"`) is some(opened) {
      cell = opened[..closing_quote(opened)]
      rest = opened[cell.size..]
      if is_opened_by_ditto(cell, rest) {
        fail Mistake {
          line,
          message: "a quote here looks like a ditto mark, and would swallow the next line. Write "
            + "the cell out in full",
        }
      }

      line += cell.count("\n")
    }

    end = rest.find_in(cell_ends) else return
    if rest[end] == '\n' { line += 1 }
    rest = rest[end + 1..]
  }
}

// Where a quoted cell ends, given what follows its opening quote. Two quotes stand for one.
fn closing_quote(opened: Str) -> Int {
  var at = 0
  while opened[at..].find('"') is some(offset) {
    at += offset
    if not opened[at..].starts_with(`""`) { return at }
    at += 2
  }

  opened.size
}

// `cell` is what's between the quotes, and `rest` begins with the closing one.
fn is_opened_by_ditto(cell: Str, rest: Str) -> Bool {
  (_, some(last_line)) = cell.cut_last('\n') else return false
  if begins_with_cell_end(cell) { return true }

  // With a space after it, the quote may open a note, but not if the closing one is a ditto mark
  // too. A note's closing quote follows its words, while a mark begins a cell of a row. So a mark
  // comes after a comma, or else it's first on its line and the row's other cells follow. A quote
  // with a line to itself can't be a row, since every file has several columns, so it ends a note.
  follows_a_cell = last_line.trim().ends_with(",")
  begins_a_row = last_line.is_blank() and rest.starts_with(`",`)
  (follows_a_cell or begins_a_row) and begins_with_cell_end(cell[cell.skip(0, blanks)..])
}

fn begins_with_cell_end(text: Str) -> Bool { [",", "\n", "\r\n"].any(end => text.starts_with(end)) }

fn read_rows(text: Str, required: [Str], optional: [Str]) -> List<Row> {
  var reader = csv.named_reader(text, ',')
  reader.rename_columns(name => name.trim().lower_ascii().replace(" ", "_"))
  for column in required {
    if not reader.names.any(name => name == column) {
      fail Mistake { line: 1, message: "the header has no column called {column}" }
    }
  }

  var found = List<Row>()
  while reader.next() {
    if reader.row.all(cell => cell.is_blank()) { continue }
    var cells = Map<Text, Text>()
    for at, name in reader.names {
      if required.has(name) or optional.has(name) { cells[name] = unicode.trim(reader.row[at]) }
    }

    found.push(Row { line: reader.line, cells })
  }

  found
}

pub fn Row.mistake(self, message: Str) -> Mistake { Mistake { line: @line, message } }

// An optional column that the file doesn't have is blank in every row.
pub fn Row.text(self, column: Str) -> Text { @cells.get(column) else "" }

pub fn Row.name(self, column: Str) -> Text {
  name = @text(column)
  if name.is_empty() { fail @mistake("{column} is blank") }
  if name.chars.any(c => c.is_unsafe_to_print()) {
    fail @mistake("{column} has a line break or another control character")
  }

  name
}

pub fn Row.reject_reason(self) -> Text? {
  reason = @text("reject_reason")
  if reason.is_empty() { none } else { reason }
}

pub fn Row.date(self) -> time.Date {
  text = @name("date")
  time.Date.read(text) else fail @mistake("\"{text}\" isn't a date such as 2024-12-03")
}

pub fn Row.season(self) -> Season {
  text = @name("season")
  season.parse(text) else fail @mistake("\"{text}\" isn't a season such as 2024 or 2024/25")
}

// A blank is refused, since reading it as 0 would turn a missed visit into empty ground.
pub fn Row.nests(self) -> Nests {
  if @text("nests").is_empty() {
    fail @mistake("nests is blank. Write 0 if there were none, or remove the row if nobody counted")
  }

  text = @name("nests")
  if text.parse_digits(10) is some(number) and Nests.of(number) is some(nests) { return nests }
  fail @mistake("nests must be a whole number from 0 to {max_nests}, not \"{text}\"")
}
