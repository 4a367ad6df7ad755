import ./sheet { Mistake }

// Shore is made in 2024, and Beach gives up its sand to Dune in 2025.
const patches_file = """
  season,patch,ground
  2023,Beach,sand + shingle
  2023,Gully,
  2024,Shore,sand + shingle + Gully
  2025,Beach,shingle
  2025,Dune,sand
  """

fn mappings_of(rows: Str) -> List<Mapping> {
  read_mappings("season,patch,area\n{rows}", patches.read_atlas(patches_file), Calendar {})
}

fn described(rows: Str) -> List<Text> {
  mappings_of(rows).flat_map(mapping => mapping.patches.map((name, patch) => {
    "{mapping.season} {name} {patch.area} on {patch.ground.keys().sorted().join(" + ")}"
  }))
}

test "a season's rows are one mapping, with that season's boundaries" {
  rows = "2023,beach,500\n2025/26,Beach,300\n2023,Gully,1\n2025,Dune,100000000"
  expect mappings_of(rows).size == 2
  expect described(rows) == [
    "2023 Beach 500 on sand + shingle",
    "2023 Gully 1 on Gully",
    "2025 Beach 300 on shingle",
    "2025 Dune 100000000 on sand",
  ]
}

test "a header alone has no mappings" { expect mappings_of("").is_empty() }

test "a patch that its season doesn't have is refused" {
  expect mappings_of("2023,Shore,5") fails Mistake {
    line: 2,
    message: `the patches file has no "Shore" in 2023/24`,
  }

  expect mappings_of(each("2022,Beach,5", "2023,sand,5")) fails Mistake { line: 2, .. }
}

test "two rows of one mapping that share ground are refused, and both are named" {
  expect mappings_of("2024,Gully,5\n2025,Dune,5\n2024,shore,9") fails Mistake {
    line: 4,
    message: `"Shore" shares ground with "Gully", which already has an area in 2024/25`,
  }

  expect mappings_of("2023,Gully,5\n2023/24,GULLY,5") fails Mistake { line: 3, .. }
  expect mappings_of("2023,Gully,5\n2024,Shore,9").size == 2
}

test "an area of 0 is refused, with what to record in its place" {
  expect mappings_of("2023,Gully,{each("0", "00")}") fails Mistake {
    line: 2,
    message: "area can't be 0. Empty ground is recorded as a count of 0",
  }
}

test "an area is a whole number within the limit" {
  area = each("", "-1", "1.5", "NA", "100000001", "99999999999999999999")
  expect mappings_of("2023,Gully,{area}") fails Mistake { line: 2, .. }
}
