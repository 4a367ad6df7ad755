// Lays the census out as text.

import printf
import time
import unicode { Align }
import ./against_total { Shortfall }
import ./census { Census, Comparison, Year }
import ./checks { Remark }
import ./compare { Match }
import ./entry { Entry, Method, pairs_in, range_of }
import ./estimate { Estimate }
import ./figures { Figure }
import ./patches { Ground }
import ./plots { Peak }
import ./recount { Reason, Recount }
import ./season { Calendar, Season }
import ./subtotal { Subtotal }
import ./survey { Percent, Reading, Survey }
import ./tally { Tally }

const legend = """
  Plots: the reference plots' nests on the day / at the peak. ~ marks a check that was interpolated.
  At peak: the raw count, scaled by the plots. Pairs: what goes into the season's total.
  """

pub fn render(census: Census, remarks: [Remark], subtotal: Subtotal? = none) -> Text {
  calendar = census.settings.calendar
  by_season = remarks.group_by(remark => remark.check.season)
  var sections: List<Text> = [totals(census, by_season)]
  if subtotal is some(chosen) { sections.push(subtotals(chosen, census, by_season)) }
  sections.push(recounts(census.years, calendar, census.settings.tolerance))
  for comparison in census.comparisons { sections.push(comparison_section(comparison, calendar)) }
  for year in census.years {
    sections.push(season_section(year, by_season.get(year.season) else [], census))
  }

  if rejected_elsewhere(remarks, census.years) is some(section) { sections.push(section) }
  sections.push("{legend}\n")
  sections.join("\n")
}

fn heading(title: Str) -> Text { "{title}\n{"=".repeat(unicode.display_width(title))}\n" }

fn notes(parts: [Text]) -> Text { parts.filter(part => not part.is_empty()).join("; ") }

fn range_text(entries: [Entry]) -> Text {
  (low, high) = range_of(entries)
  "{low.with_commas()} to {high.with_commas()}"
}

// ## Colony totals and subtotals

fn totals(census: Census, remarks: Map<Season, List<Remark>>) -> Text {
  rows = census.years.map(
    year => total_cells(year.tally, not year.recounts.is_empty(), year, remarks, census)
  )
  totals_table("Colony totals", rows)
}

fn subtotals(subtotal: Subtotal, census: Census, remarks: Map<Season, List<Remark>>) -> Text {
  var rows = List<List<Text>>()
  for year in census.years {
    tally = subtotal.tallies.get(year.season) else continue
    rows.push(total_cells(tally, year.disputes_a_count_in(tally), year, remarks, census))
  }

  totals_table("Subtotal of {subtotal.names.join(" + ")}", rows)
}

fn totals_table(title: Str, rows: [List<Text>]) -> Text {
  header: List<Text> = ["Season", "Breeding pairs", "95% range", "Notes"]
  heading(title) + unicode.format_table([header] + rows, [:left, :right, :right])
}

// `tally` is the year's total or its subtotal.
fn total_cells(
  tally: Tally,
  needs_recount: Bool,
  year: Year,
  remarks: Map<Season, List<Remark>>,
  census: Census,
) -> List<Text> {
  (pairs, range) = total_text(tally)
  note = total_notes(tally, needs_recount, year, remarks.get(year.season) else [], census)
  [census.settings.calendar.label(year.season), pairs, range, note]
}

// An incomplete total never appears as a bare number, and has no upper limit.
fn total_text(tally: Tally) -> (Text, Text) {
  total = tally.total()
  if tally.is_complete() {
    return (total.pairs.with_commas(), range_text(tally.entries))
  }

  if tally.entries.is_empty() { return ("unknown", "") }
  ("{total.pairs.with_commas()} + unknown", "{range_of(tally.entries).0.with_commas()} or more")
}

fn total_notes(
  tally: Tally,
  needs_recount: Bool,
  year: Year,
  remarks: [Remark],
  census: Census,
) -> Text {
  var parts = List<Text>()
  if not tally.is_complete() { parts.push("INCOMPLETE") }
  filled = tally.entries.filter(entry => entry.basis is :filled(_))
  if not filled.is_empty() {
    from_area = pairs_in(filled.filter(entry => is_from_area(entry))).pairs
    share = if from_area > 0 { " ({from_area.with_commas()} from area)" } else { "" }
    parts.push("includes {pairs_in(filled).pairs.with_commas()} on uncounted ground{share}")
  }

  if needs_recount { parts.push("recount needed") }
  if year.peak is some(peak) and peak.may_be_missed() { parts.push("peak may be missed") }
  if remarks.any(remark => remark.finding is :doubtful(_, _)) { parts.push("doubtful plot check") }
  if filled.any(entry => census.is_disputed(entry, year)) {
    parts.push("estimate uses a disputed count")
  }

  notes(parts)
}

fn is_from_area(entry: Entry) -> Bool { entry.basis is :filled(:from_area(_)) }

// ## Recounts

fn recounts(years: [Year], calendar: Calendar, tolerance: Percent) -> Text {
  var rows: List<List<Text>> = [["Season", "Patch", "Gap", "Counts"]]
  for year in years {
    for flag in year.recounts {
      (gap, counts) = reason_text(flag.reason)
      rows.push([calendar.label(year.season), flag.patch, "{(100.0 * gap).to_fixed(1)}%", counts])
    }
  }

  heading("Recounts (tolerance {tolerance.text().without_trailing_zeros()}%)")
    + if rows.size == 1 {
      "No repeat counts disagree.\n"
    } else {
      unicode.format_table(rows, [:left, :left, :right])
    }
}

fn reason_text(reason: Reason) -> (F64, Text) {
  match reason {
    :repeats(repeat) => {
      (first_date, first) = repeat.first
      (second_date, second) = repeat.second
      text = if first_date == second_date {
        "{first.pairs} and {second.pairs} nests, both on {first_date}"
      } else {
        "at peak, {figure_text(first)} from {first_date} and {figure_text(second)} from {second_date}"
      }

      (figures.gap(first, second), text)
    }
    :parts(breakdown) => {
      (whole, sum) = breakdown.sides()
      parts = breakdown.parts.entries.map(entry => entry.name).join(" + ")
      text =
        "{when(breakdown.day)}, {figure_text(whole)} as a whole and {figure_text(sum)} in {parts}"
      (figures.gap(whole, sum), text)
    }
    :layouts(layouts) => {
      (high, low) = layouts.sides()
      text = "{when(layouts.day)}, {figure_text(high)} in {names(layouts.higher.entries)} and "
        + "{figure_text(low)} in {names(layouts.lower.entries)}"
      (figures.gap(high, low), text)
    }
    :total(shortfall) => shortfall_text(shortfall, "")
    :group(group, shortfall) => shortfall_text(shortfall, " in {names(group.entries)}")
    :estimates(surplus) => {
      own = Figure { pairs: surplus.pairs }
      sum = Figure { pairs: pairs_in(surplus.inside).pairs }
      text = "at peak, {figure_text(own)}, but the total has {figure_text(sum)} for "
        + names(surplus.inside)
      (figures.gap(own, sum), text)
    }
  }
}

fn shortfall_text(shortfall: Shortfall, place: Str) -> (F64, Text) {
  least = Figure { pairs: shortfall.least, is_minimum: true }
  allowed = Figure { pairs: shortfall.cover.total().pairs }
  text = "at peak, {figure_text(least)}{place}, but the total has {figure_text(allowed)} for "
    + names(shortfall.cover.entries)
  (figures.gap(least, allowed), text)
}

fn when(day: time.Date?) -> Text {
  if day is some(date) { "on {date}" } else { "at peak" }
}

fn figure_text(figure: Figure) -> Text {
  figure.pairs.with_commas() + if figure.is_minimum { " or more" } else { "" }
}

// ## Comparisons

fn comparison_section(comparison: Comparison, calendar: Calendar) -> Text {
  (earlier, later) = (calendar.label(comparison.earlier), calendar.label(comparison.later))
  var text = heading("Equivalent ground, {earlier} to {later}")
  if comparison.matches.is_empty() { return text + "No ground has adjusted counts in both.\n" }

  var rows = comparison.matches
    .map(one => change_row(match_name(one), pairs_in(one.ours), pairs_in(one.theirs)))
    .sorted()
  (before, after) = compare.totals(comparison.matches)
  rows.insert(0, ["Ground", earlier, later, "Change", "95% range"])
  rows.push(change_row("All of this ground", before, after))
  text.add(unicode.format_table(rows, [:left, :right, :right, :right, :right]))
  disputed = comparison.matches.filter(one => comparison.is_disputed(one))
  if not disputed.is_empty() {
    text.add("Uses disputed counts: {disputed.map(one => match_name(one)).sorted().join(", ")}\n")
  }

  if not comparison.left_out.is_empty() {
    left_out = comparison.left_out.map(area => area.name).sorted().join(", ")
    text.add("Left out, for lack of matching counts in both: {left_out}\n")
  }

  text
}

fn match_name(one: Match) -> Text {
  (old_name, new_name) = (names(one.ours), names(one.theirs))
  if old_name == new_name { new_name } else { "{old_name} -> {new_name}" }
}

fn names(entries: [Entry]) -> Text { entries.map(entry => entry.name).sorted().join(" + ") }

fn change_row(name: Str, before: Estimate, after: Estimate) -> List<Text> {
  var row: List<Text> = [name, before.pairs.with_commas(), after.pairs.with_commas()]
  if compare.change(before, after) is some(change) {
    row.push(percent_change(change.ratio))
    if change.range is some((low, high)) {
      row.push("{percent_change(low)} to {percent_change(high)}")
    }
  } else {
    row.push(if after.pairs == 0 { "still empty" } else { "was empty" })
  }

  row
}

fn percent_change(ratio: F64) -> Text {
  size = (100.0 * (ratio - 1.0)).abs().to_fixed(1)
  if size == "0.0" { "0.0%" } else if ratio > 1.0 { "+{size}%" } else { "-{size}%" }
}

// ## One season

// A row of a season's table.
type Line {
  patch: Text = "",
  date: Text = "",
  raw: Text = "",
  plots: Text = "",
  at_peak: Text = "",
  pairs: Text = "",
  range: Text = "",
  note: Text = "",
}

const line_alignments: List<Align> = [:left, :left, :right, :right, :right, :right, :right]

fn Line.cells(self) -> List<Text> {
  [@patch, @date, @raw, @plots, @at_peak, @pairs, @range, @note]
}

fn season_section(year: Year, remarks: [Remark], census: Census) -> Text {
  calendar = census.settings.calendar
  var lines = year.surveys.flat_map(found => survey_lines(found, year.tally, year.recounts))
  from_counts = year.tally.entries.filter(entry => entry.basis is :filled(:from_counts(_)))
  from_area = year.tally.entries.filter(entry => is_from_area(entry))
  for entry in from_counts + from_area.sorted_by(one => one.name[..]) {
    :filled(method) = entry.basis else continue
    mark = if census.is_disputed(entry, year) { " (disputed)" } else { "" }
    lines.push(Line {
      patch: entry.name,
      date: why_uncounted(entry.ground, year),
      pairs: entry.estimate.pairs.with_commas(),
      range: range_text([entry]),
      note: "estimated from {source_text(method, calendar)}{mark}",
    })
  }

  for area in year.unknown {
    lines.push(Line { patch: area.name, date: why_uncounted(area.ground, year), pairs: "unknown" })
  }

  (pairs, range) = total_text(year.tally)
  lines.push(Line { patch: "Total", pairs, range })

  header: List<Text> = [
    "Patch", "Date", "Raw count", "Plots", "At peak", "Pairs", "95% range", "Notes",
  ]
  rows = unicode.format_table([header] + lines.map(line => line.cells()), line_alignments)
  heading("Season {calendar.label(year.season)}")
    + "{peak_text(year.peak)}\n{remarks_text(remarks)}\n{rows}"
}

type Hundredths = Decimal(2)

fn source_text(method: Method, calendar: Calendar) -> Text {
  match method {
    :from_counts(from) => calendar.label(from.season)
    :from_area(from) => {
      density = Hundredths.from_ratio(from.density.pairs, from.density.area, :half_up)
        else panic("an estimate is limited to max_nests")
      "{from.area.with_commas()} m² in {calendar.label(from.season)}, at {density} pairs per m²"
    }
  }
}

fn peak_text(found: Peak?) -> Text {
  peak = found else return "No reference plot was checked, so no count could be adjusted."
  var text = "The peak was on {peak.date}, with {peak.nests.with_noun("nest", "nests")} in "
    + "{peak.plots_used.with_noun("reference plot", "reference plots")}."
  if peak.plots_used < peak.plots_checked {
    text.add(
      "\nPlots left out, since their checks don't span that day: {peak.plots_checked - peak.plots_used}."
    )
  }

  if peak.lacks_rise_or_fall {
    text.add("\nThe checks don't show both a rise and a fall, so the estimates may be too low.")
  }

  for gap in peak.long_gaps {
    text.add(
      "\nThe plots weren't checked between {gap.from} and {gap.to}, so the estimates may be too low."
    )
  }

  text
}

// A season with no counts has no section, but a check may have been rejected for its wrong year.
fn rejected_elsewhere(remarks: [Remark], years: [Year]) -> Text? {
  shown = Set.of(years.map(year => year.season))
  others =
    remarks.filter(remark => remark.finding is :rejected(_) and not shown.has(remark.check.season))
  if others.is_empty() { return none }
  heading("Seasons with no counts") + remarks_text(others)
}

fn remarks_text(remarks: [Remark]) -> Text { remarks.map(remark => remark_line(remark)).join("") }

fn remark_line(remark: Remark) -> Text {
  check = "{remark.check.plot} on {remark.check.date}, {remark.check.nests}"
  match remark.finding {
    :doubtful(before, after) => "Doubtful check: {check} between {before} and {after}\n"
    :rejected(reason) => "Rejected check: {check} ({printf.replace_control_chars(reason)})\n"
  }
}

fn why_uncounted(ground: Ground, year: Year) -> Text {
  if year.surveys.any(found => found.patch.ground.has_any(ground)) {
    "no usable count"
  } else {
    "not visited"
  }
}

// There's a line for each count. The patch's estimate goes beside the first that it rests on.
fn survey_lines(found: Survey, tally: Tally, flags: [Recount]) -> List<Line> {
  claim result.size == found.readings.size
  claim every at, reading in found.readings { result[at].shows(reading) }

  var lines = found.readings.map(reading => reading_line(reading))
  at = found.readings.find_where(reading => reading.adjustment is :adjusted(_, _))
    else found.readings.find_where(reading => reading.adjustment is :unadjusted(_))
    else 0
  edit first = lines[at]
  if flags.any(flag => flag.patch == found.patch.name) {
    first.note = notes(["RECOUNT", first.note])
  }

  counted = tally.overlapping(found.patch.ground).filter(entry => entry.basis is not :filled(_))
  if counted.first_where(entry => entry.name == found.patch.name) is some(used) {
    if used.basis is :unadjusted {
      first.pairs = "{used.estimate.pairs.with_commas()} or more"
    } else {
      first.pairs = used.estimate.pairs.with_commas()
      first.range = range_text([used])
    }
  } else if not counted.is_empty() {
    others = counted.map(other => other.name).join(", ")
    first.note = notes([first.note, "left out: overlaps {others}"])
  }

  lines
}

spec fn Line.shows(self, reading: Reading) -> Bool {
  @patch == reading.count.patch.name and @raw == "{reading.count.nests}"
}

fn reading_line(reading: Reading) -> Line {
  claim result.shows(reading)

  count = reading.count
  var line = Line { patch: count.patch.name, date: "{count.date}", raw: "{count.nests}" }
  match reading.adjustment {
    :adjusted(pairs, correction) => {
      mark = if correction.is_interpolated { "~" } else { "" }
      line.plots = "{mark}{correction.on_day}/{correction.at_peak}"
      line.at_peak = pairs.with_commas()
    }
    :unadjusted(obstacle) => line.note = "not adjusted: {obstacle.message}"
    :rejected(reason) => line.note = "rejected: {reason}"
  }

  line
}
