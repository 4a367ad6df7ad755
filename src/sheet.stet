// Reads the team's CSV files, and says which line is at fault when one is wrong.

import csv
import time
import unicode
import ./season { Season }

// This is more than all the world's penguins have, so only a slip can exceed it.
pub const max_nests = 100_000_000

pub type Nests = Int where 0 <= it <= max_nests

pub data Mistake { line: Int, message: Text }

pub type Row { pub readonly line: Int, cells: Map<Text, Text> }

// Returns the rows under the header, apart from blank ones. Only the named columns are kept.
pub fn rows(text: Str, required: [Str], optional: [Str] = []) -> List<Row> {
  read_rows(text, required, optional) catch csv.ParseError(e) {
    fail Mistake { line: e.line, message: "{e.kind.message()}" }
  }
}

fn read_rows(text: Str, required: [Str], optional: [Str]) -> List<Row> {
  var reader = csv.named_reader(text, ',')
  reader.rename_columns(name => name.trim().lower_ascii().replace(" ", "_"))
  for column in required {
    if not reader.names.any(name => name == column) {
      fail Mistake { line: 1, message: "the header has no column called {column}" }
    }
  }

  var found = List<Row>()
  while reader.next() {
    if reader.row.all(cell => cell.is_blank()) { continue }
    var cells = Map<Text, Text>()
    for at, name in reader.names {
      if required.has(name) or optional.has(name) { cells[name] = unicode.trim(reader.row[at]) }
    }

    found.push(Row { line: reader.line, cells })
  }

  found
}

pub fn Row.mistake(self, message: Str) -> Mistake { Mistake { line: @line, message } }

// An optional column that the file doesn't have is blank in every row.
pub fn Row.text(self, column: Str) -> Text { @cells.get(column) else "" }

pub fn Row.name(self, column: Str) -> Text {
  name = @text(column)
  if name.is_empty() { fail @mistake("{column} is blank") }
  if name.chars.any(c => c.is_unsafe_to_print()) {
    fail @mistake("{column} has a line break or another control character")
  }

  name
}

pub fn Row.reject_reason(self) -> Text? {
  reason = @text("reject_reason")
  if reason.is_empty() { none } else { reason }
}

pub fn Row.date(self) -> time.Date {
  text = @name("date")
  time.Date.read(text) else fail @mistake("\"{text}\" isn't a date such as 2024-12-03")
}

pub fn Row.season(self) -> Season {
  text = @name("season")
  season.parse(text) else fail @mistake("\"{text}\" isn't a season such as 2024 or 2024/25")
}

// A blank is refused, since reading it as 0 would turn a missed visit into empty ground.
pub fn Row.nests(self) -> Nests {
  if @text("nests").is_empty() {
    fail @mistake("nests is blank. Write 0 if there were none, or remove the row if nobody counted")
  }

  text = @name("nests")
  if text.parse_digits(10) is some(number) and Nests.of(number) is some(nests) { return nests }
  fail @mistake("nests must be a whole number from 0 to {max_nests}, not \"{text}\"")
}
