// Finds things in the report on a made-up colony.
import ../season { Season }
import ./colonies { mask_in }

pub fn label(season: Season) -> Text { "{season}/{(season + 1) % 100}" }

// The lines from a heading to the next.
pub fn section(text: Str, title: Str) -> List<Text> {
  lines = text.lines()
  start = (lines.find(title) else panic("no such section")) + 2
  size = lines[start..].find_where(line => line.starts_with("==")) else lines.size - start
  lines[start..start + size - 1].map(line => "{line}")
}

pub fn first_words(line: Str, count: Int) -> Text {
  line.words().list().first_items(count).join(" ")
}

pub fn total_line(text: Str, season: Season) -> Text {
  section(text, "Colony totals").first_where(line => line.starts_with(label(season)))
    else panic("no total")
}

// The cells of a season's row in a table of totals.
pub fn cells_for(season: Season, rows: [Text]) -> List<Text> {
  row = rows.first_where(line => line.starts_with(label(season))) else panic("no row")
  row.split_text("  ").map(cell => "{cell.trim()}").filter(cell => not cell.is_empty())
}

pub fn subtotal_rows(text: Str, masks: [Int]) -> List<Text> {
  section(text, "Subtotal of {masks.map(mask => "M{mask}").join(" + ")}")
}

pub fn disputed_mask(text: Str, season: Season) -> Int {
  rows = section(text, "Recounts (tolerance 10%)")
  mask_in(rows.filter(row => row.starts_with(label(season))).join(" "))
}
