fn nests_in(cell: Str) -> Nests { rows("patch,nests\nA,{cell}\n", ["nests"])[0].nests() }

test "columns are found by name, however a spreadsheet saved them" {
  text = "\u{feff}Weather, Nests ,Reject Reason\r\nfog, 12 ,\"wet, cold\"\r\n,,\r\nsun,0,\r\n"
  found = rows(text, ["nests"], ["reject_reason", "observer"])
  expect found.map(row => (row.line, row.nests())) == [(2, 12), (4, 0)]
  expect found[0].text("reject_reason") == "wet, cold"
  expect found[0].text("observer") == ""
}

test "a blank is never read as no nests" {
  expect nests_in(each("", " ")) fails Mistake { line: 2, .. }
}

test "nests are whole numbers" {
  expect nests_in("100000000") == max_nests
  expect nests_in(each("-1", "1.5", "NA", "100000001", "99999999999999999999")) fails Mistake {
    line: 2,
    ..,
  }
}

test "a damaged file is refused with its line" {
  expect rows(each("", "patch\nA\n", "nests,Nests\n1,2\n"), ["nests"]) fails Mistake { line: 1, .. }
  expect rows("nests\n1\n2,3\n", ["nests"]) fails Mistake { line: 3, .. }
}

test "dates and names are checked" {
  expect rows("date\n2024-02-30\n", ["date"])[0].date() fails Mistake { line: 2, .. }
  expect rows("patch\n\"a\nb\"\n", ["patch"])[0].name("patch") fails Mistake { line: 2, .. }
  expect rows("patch,nests\n ,1\n", ["patch"])[0].name("patch") fails Mistake { line: 2, .. }
}
