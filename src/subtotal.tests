import ./census { Settings }
import ./counts
import ./fixtures { timings_of }
import ./season { Calendar }

// Each letter of a name is a piece of the patch's ground, and Old is another name for AB.
const patches_file = """
  season,patch,ground
  2022,A,
  2022,B,
  2022,C,
  2022,D,
  2022,Old,A + B
  2023,AB,A + B
  2023,BC,B + C
  2023,CD,C + D
  2023,ABC,A + B + C
  2023,ABCD,A + B + C + D
  """

const plots_file = "date,plot,nests\n2023-12-02,P,100\n2024-12-02,P,100\n"

// Describes 2024's subtotal, as in "A 10 + B 20 + unknown". A count is a row without its date. It's
// from 2024's peak, unless it begins with "late" or "earlier".
fn subtotal_of(names: Str, count_rows: [Str]) -> Text {
  rows = count_rows.map(row => match row.cut(' ') {
    ("late", some(rest)) => "2024-12-20,{rest}"
    ("earlier", some(rest)) => "2023-12-02,{rest}"
    else => "2024-12-02,{row}"
  })

  atlas = patches.read_atlas(patches_file)
  all_counts = counts.read_counts("date,patch,nests\n{rows.join("\n")}", atlas, Calendar {})
  years = census.take_census(atlas, all_counts, timings_of(plots_file), [], Settings {}).years
  tally = find_subtotal(names.words().map(name => "{name}"), atlas, years).tallies[2024]
  var parts = tally.entries.map(entry => "{entry.name} {entry.estimate.pairs}").sorted()
  if not tally.is_complete() { parts.push("unknown") }
  parts.join(" + ")
}

test "a patch with an adjusted count gives its own pairs, even if the total left it out" {
  expect subtotal_of("A C", ["AB,31", "A,10", "C,40"]) == "A 10 + C 40"
  expect subtotal_of("A", ["AB,31", "A,0"]) == "A 0"
  expect subtotal_of("Old", ["AB,31", "Old,30"]) == "Old 30"
}

test "any other patch gives the total's figures that lie wholly inside it" {
  expect subtotal_of("AB", ["A,10", "B,20", "C,40"]) == "A 10 + B 20"
  expect subtotal_of("AB", ["A,10", "B,20", "late AB,29"]) == "A 10 + B 20"
  expect subtotal_of("AB", ["Old,30"]) == "Old 30"
  expect subtotal_of("AB", ["A,10", "earlier A,20", "earlier B,40"]) == "A 10 + B 20"
}

test "the rest of its ground is unknown" {
  expect subtotal_of("AB", ["A,10", "BC,60", "B,20"]) == "A 10 + unknown"
  expect subtotal_of("A B", ["AB,30"]) == "unknown"
  expect subtotal_of("A", ["AB,30", "late A,9"]) == "unknown"
}

test "a count that can't be adjusted is only a minimum" {
  expect subtotal_of("A B", ["late A,9", "B,20"]) == "A 9 + B 20 + unknown"
}

// ## Patches that share ground

test "a patch inside another that's named isn't counted twice" {
  names = each("AB A", "A AB")
  expect subtotal_of(names, ["AB,31", "A,10"]) == "AB 31"
  expect subtotal_of(names, ["A,10", "B,20"]) == "A 10 + B 20"
  expect subtotal_of(names, ["ABC,70", "A,10"]) == "A 10 + unknown"
  expect subtotal_of(each("AB Old", "Old AB"), ["AB,31", "Old,30"]) == "AB 31"
}

test "a left-out count doesn't break up the figures that the total preferred to it" {
  expect subtotal_of(each("BC ABCD", "ABCD BC"), ["AB,30", "BC,60", "CD,120"]) == "AB 30 + CD 120"
}

test "of two counts that cross, one is used, and the total's figures stand in for the other" {
  names = each("AB BC", "BC AB")
  expect subtotal_of(names, ["AB,30", "BC,60"]) == "AB 30 + unknown"
  expect subtotal_of(names, ["AB,30", "BC,60", "C,40"]) == "AB 30 + C 40"
}

test "a count comes before an estimate that overlaps it" {
  rows = ["AB,30", "BC,60", "earlier AB,30", "earlier C,40"]
  expect subtotal_of("C", rows) == "C 40"
  expect subtotal_of(each("C BC", "BC C"), rows) == "BC 60"
}
