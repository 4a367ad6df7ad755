// Lays the census out as text.

import unicode
import ./counts { Count }
import ./season { Calendar }

pub fn render(counts: [Count], calendar: Calendar) -> Text {
  var rows: List<List<Text>> = [["Season", "Patch", "Date", "Raw count"]]
  for count in counts {
    rows.push([calendar.label(count.season), count.patch.name, "{count.date}", "{count.nests}"])
  }

  unicode.format_table(rows, [:left, :left, :left, :right])
}
