const history = """
  season,patch,ground,new_ground
  2025,East,,
  2023,Beach,,
  2023,Gully,,
  2023,Ridge,East + West,
  2024/25,Beach,beach + GULLY,
  2025,Moraine,,Moraine
  2025,Top,West + Moraine,
  """

fn ground_of(name: Str, season: Season) -> List<Piece>? {
  read_atlas(history).find(name, season).map(patch => patch.ground.keys())
}

fn complaint(rows: Str) -> Text {
  _ = read_atlas("season,patch,ground,new_ground\n2023,A,,\n{rows}") catch e {
    return "{e.line}: {e.message}"
  }

  "accepted"
}

test "a name means the ground that it had in that season" {
  expect ground_of("Beach", 2022) is none
  expect ground_of("Beach", 2023) == ["Beach"]
  expect ground_of(" BEACH", each(2024, 2030)) == ["Beach", "Gully"]
  expect ground_of("East", 2024) is none
  expect ground_of("East", 2025) == ["East"]
}

test "before its first row, a patch has that row's ground, less any that's newer" {
  (name, season, expected): (Str, Season, List<Piece>?) = each(
    ("east", 2023, ["East"]),
    ("Top", 2024, ["West"]),
    ("Top", 2025, ["West", "Moraine"]),
    ("Moraine", 2024, none),
    ("Beach", 2023, ["Beach"]),
    ("Beach", 2024, ["Beach", "Gully"]),
    ("West", 2025, none),  // That's a piece, and no patch.
  )
  expect read_atlas(history).follow(name, season).map(patch => patch.ground.keys()) == expected
}

test "a patch is followed back from its first row, and not from a later one" {
  atlas = read_atlas("season,patch,ground\n2025,TOP,A + B\n2024,Top,A\n2023,A,\n2023,B,\n")
  expect atlas.first_row("top")?.name == "Top"
  expect atlas.follow("top", 2023).map(patch => patch.ground.keys()) == ["A"]
}

test "a patch can still be counted after it has merged or split" {
  expect ground_of("Gully", 2025) == ["Gully"]
  expect ground_of("Ridge", 2025) == ["East", "West"]
  expect read_atlas(history).patches(2024).map(patch => patch.name) == ["Beach", "Gully", "Ridge"]
}

test "the colony keeps its old ground as it spreads" {
  atlas = read_atlas(history)
  expect atlas.colony(2024).keys() == ["Beach", "Gully", "East", "West"]
  expect atlas.colony(2025).keys().sorted() == ["Beach", "East", "Gully", "Moraine", "West"]
}

test "a misspelling or a half-recorded split can't add ground" {
  expect complaint("2024,AB,A + Bb,").starts_with(`3: "Bb" isn't known ground`)
  expect complaint("2024,A east,,").starts_with(`3: "A east" isn't known ground`)
  expect complaint("2024,C,B,\n2025,B,,B").starts_with(`3: "B" isn't known ground`)
  expect complaint("2024,B,,a") == `3: "a" isn't new: an earlier season has it`
}

test "an ambiguous row is refused" {
  expect complaint("2023,a,B,") == `3: "a" already has a row for this season`
  expect complaint("2023,B,A + a,") == `3: "a" is listed twice`
  expect complaint("2023,B,A +,") == "3: ground needs a name on each side of +"
  expect complaint("23,B,,") == `3: "23" isn't a season such as 2024 or 2024/25`
}

test "a patch's name can't pass for a piece of other ground" {
  expect complaint("2023,Ridge,East + West,\n2023,Upper,Ridge + A,")
    .starts_with(`4: "Ridge" is also a patch, with other ground`)
  expect complaint("2023,B,,\n2023,C,,\n2024,A,A + B,\n2025,All,A + C,")
    .starts_with(`6: "A" is also a patch, with other ground`)
  expect complaint("2023,B,,\n2023,C,,\n2024,A,A + B,\n2025,All,A + B + C,") == "accepted"
}

test "a patch can't lose ground without a word" {
  expect complaint("2024,A,,Scree").starts_with(`3: "A" no longer covers the ground "A"`)
  merged = "2023,B,,\n2023,C,,\n2024,A,A + B,\n"
  expect complaint("{merged}2025,A,{each("", "A + C")},")
    .starts_with(`6: "A" no longer covers the ground "B"`)
  expect complaint("{merged}2025,A,,\n2025,B,,") == "accepted"
}

test "a + in a patch's name doesn't divide it into pieces" {
  expect complaint("2023,North 1+2,,") == "3: a patch with + in its name has to list its ground"
  expect complaint("2023,North 1+2,N1 + N2,") == "accepted"
}

test "a patch can take a new name in a later season, but can't have two in one" {
  expect complaint("2024,Strand,A,\n2025,Cove,A,") == "accepted"
  expect complaint("2023,Strand,A,").starts_with(`3: "Strand" has the very same ground as "A"`)
  expect complaint("2024,B,,x + y\n2024,C,Y + X,")
    .starts_with(`4: "C" has the very same ground as "B"`)
}

test "ground is named by its newest patches, and otherwise by piece" {
  patches = read_atlas(history).patches(2025)
  areas = name_areas(Set.of(["Beach", "Gully", "West"]), patches)
  expect areas.map(area => area.name) == ["Beach", "ground West"]
}

// ## Against a plain version

// Each name has a boundary or none in each of three seasons, with a bit for each of three pieces.
type Mask = Int where 0 <= it <= 7

fn pieces_of(mask: Int) -> List<Piece> {
  [0, 1, 2].filter(bit => (mask >> bit) % 2 == 1).map(bit => "g{bit}")
}

// Returns the file, and the colony in each season.
fn written(masks: [[Mask; 3]; 3], is_reversed: Bool) -> (Text, List<Int>) {
  var rows = List<Text>(), known = 0, colonies = List<Int>()
  for age in 0..3 {
    for name, mask in masks[age] {
      if mask == 0 { continue }
      (existing, added) = (pieces_of(mask & known), pieces_of(mask & ~known))
      rows.push("202{age},P{name},{existing.join("+")},{added.join("+")}\n")
    }

    for mask in masks[age] { known |= mask }
    colonies.push(known)

    // This takes up whatever ground the others give up.
    if known != 0 and not masks[age].has(known) {
      rows.push("202{age},All,{pieces_of(known).join("+")},\n")
    }
  }

  if is_reversed { rows.reverse() }
  ("season,patch,ground,new_ground\n{rows.join("")}", colonies)
}

test "a file is refused if and only if two of a season's rows have the same ground" (
  masks: [[Mask; 3]; 3],
  is_reversed: Bool,
) {
  has_twins =
    masks.any(season => season.any(mask => mask != 0 and season.count(other => other == mask) > 1))
  _ = read_atlas(written(masks, is_reversed).0) catch e {
    expect has_twins and e.message.contains("has the very same ground as")
    return
  }

  expect not has_twins
}

test "a patch has its latest boundary, and the colony has all the ground so far" (
  drawn: [[Mask; 3]; 3],
  is_reversed: Bool,
) {
  // A season can't have two rows with the same ground, so the second is dropped.
  var masks = drawn
  for edit season in masks {
    for name in 1..3 {
      if season[..name].has(season[name]) { season[name] = 0 }
    }
  }

  (text, colonies) = written(masks, is_reversed)
  atlas = read_atlas(text)
  for age in 0..3 {
    expect atlas.colony(2020 + age) == Set.of(pieces_of(colonies[age]))
    for name in 0..3 {
      latest = masks[..age + 1].map(season => season[name]).filter(mask => mask != 0).last()
      expect atlas.find("p{name}", 2020 + age)?.ground
        == latest.map(mask => Set.of(pieces_of(mask)))
    }
  }
}

// ## As a team might write it

// One patch takes in another, or else spreads. The team may write that with the patches' names,
// where the file asks for pieces.
type Pick = Int where 0 <= it <= 3
type Wording = pieces | names | blank
data Growth { patch: Pick, other: Pick, is_later: Bool, keeps_name: Bool, wording: Wording }

test "a history of merges is read as it was meant, or else refused" (steps: [Growth; 3]) {
  var current: List<(Text, List<Piece>)> = [
    ("A", ["A"]),
    ("B", ["B"]),
    ("C", ["C"]),
    ("D", ["East", "West"]),
  ]
  var rows = "2020,A,,\n2020,B,,\n2020,C,,\n2020,D,East + West,\n", season = 2020
  for at, step in steps {
    if step.is_later { season += 1 }
    (old_name, own) = current.remove(step.patch % current.size)
    name: Text = if step.is_later and step.keeps_name { old_name } else { "M{at}" }
    if step.other < current.size {
      (other_name, more) = current.remove(step.other)
      listed = if step.wording is :pieces { own + more } else { [old_name, other_name] }
      rows.add("{season},{name},{listed.join("+")},\n")
      current.push((name, own + more))
    } else {
      listed: Text = match step.wording {
        :pieces => own.join("+")
        :blank if name == old_name => ""
        :blank | :names => old_name
      }

      rows.add("{season},{name},{listed},new{at}\n")
      current.push((name, own + ["new{at}"]))
    }
  }

  atlas = read_atlas("season,patch,ground,new_ground\n{rows}") catch _ {
    expect steps.any(step => step.wording is not :pieces)
    return
  }

  expect atlas.colony(season) == Set.of(current.flat_map(((_, pieces)) => pieces))
  for (name, pieces) in current { expect atlas.find(name, season)?.ground == Set.of(pieces) }
}
