import random

fn nests_in(cell: Str) -> Nests { rows("patch,nests\nA,{cell}\n", ["nests"])[0].nests() }

test "columns are found by name, however a spreadsheet saved them" {
  text = "\u{feff}Weather, Nests ,Reject Reason\r\nfog, 12 ,\"wet, cold\"\r\n,,\r\nsun,0,\r\n"
  found = rows(text, ["nests"], ["reject_reason", "observer"])
  expect found.map(row => (row.line, row.nests())) == [(2, 12), (4, 0)]
  expect found[0].text("reject_reason") == "wet, cold"
  expect found[0].text("observer") == ""
}

test "a blank is never read as no nests" {
  expect nests_in(each("", " ")) fails Mistake { line: 2, .. }
}

test "nests are whole numbers" {
  expect nests_in("100000000") == max_nests
  expect nests_in(each("-1", "1.5", "NA", "100000001", "99999999999999999999")) fails Mistake {
    line: 2,
    ..,
  }
}

test "a damaged file is refused with its line" {
  expect rows(each("", "patch\nA\n", "nests,Nests\n1,2\n"), ["nests"]) fails Mistake { line: 1, .. }
  expect rows("nests\n1\n2,3\n", ["nests"]) fails Mistake { line: 3, .. }
}

test "dates and names are checked" {
  expect rows("date\n2024-02-30\n", ["date"])[0].date() fails Mistake { line: 2, .. }
  expect rows("patch\n\"a\nb\"\n", ["patch"])[0].name("patch") fails Mistake { line: 2, .. }
  expect rows("patch,nests\n ,1\n", ["patch"])[0].name("patch") fails Mistake { line: 2, .. }
}

// ## Ditto marks

// Cells as they're typed, and as they're read.
const typed_cells: List<(Text, Text)> = [
  ("AB", "AB"),
  ("", ""),
  (`""`, ""),
  (`""""`, `"`),
  (`", wet"`, ", wet"),
  ("\"windy,\nbut clear\"", "windy,\nbut clear"),
  ("\"windy,\n\"\",\n\"", "windy,\n\","),
  ("\"\"\",\nwet\"", "\",\nwet"),
  ("\" , windy\nbut clear\"", ", windy\nbut clear"),
]

test "a file's rows are all read as they were typed, unless it's refused for a ditto mark" (
  seed: u32,
) {
  var rng = random.new(seed)
  ending = ["\n", "\r\n"][rng.below(2)]
  var text = "a,b,c", expected = List<(Int, List<Text>)>(), marks = List<Int>()
  for number in 0..2 + rng.below(4) {
    text.add(ending)
    line = text.count("\n") + 1
    var cells = List<Text>()
    for column in 0..3 {
      if column > 0 { text.add(",") }
      (typed, read) = typed_cells[if rng.below(2) == 0 { 0 } else { rng.below(typed_cells.size) }]
      if number > 0 and rng.below(5) == 0 {
        marks.push(text.size)
        text.add([`"`, `"`, `" `, ` "`][rng.below(4)])
      } else {
        text.add(typed)
        cells.push(read)
      }
    }

    if cells.any(cell => not cell.is_empty()) { expected.push((line, cells)) }
  }

  if rng.below(2) == 0 { text.add(ending) }
  first = marks.first() else {
    found = rows(text, ["a", "b", "c"])
    expect found.map(row => (row.line, ["a", "b", "c"].map(name => row.text(name)))) == expected
    return
  }

  expect rows(text, ["a"]) fails Mistake { .. }

  // If the first mark is bare and nothing on its line closes it, that's the line to name.
  rest = text[first..].lines()[0]
  if rest.count(`"`) == 1 and (rest == `"` or rest.starts_with(`",`)) {
    expect rows(text, ["a"]) fails Mistake { line, .. } and line == text[..first].count("\n") + 1
  }
}

test "a ditto mark is found in the header, and with a space after it" {
  expect rows("\u{feff}\",nests\n\",1\n2,3\n", ["nests"]) fails Mistake { line: 1, .. }
  expect rows("nests,notes\n1,\" \n2,\"\n", ["nests"]) fails Mistake { line: 2, .. }
  expect rows("notes,nests\n\" ,1\n\",2\n", ["nests"]) fails Mistake { line: 2, .. }
  expect rows("a,b,c\nAB,\" ,AB\n\",\" ,\"", ["a"]) fails Mistake { line: 2, .. }
  expect rows("a,b,c\n\",\",\" \nAB,AB,AB\n\",\",\"\n", ["a"]) fails Mistake { line: 2, .. }
  expect rows("nests,notes\n1,\" \nwet, cold\n\"\n", ["nests"]).size == 1
}
