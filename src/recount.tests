import random
import ./counts { Count }
import ./figures { Figure }
import ./fixtures { count, patch, survey_of }

fn recounts(counts: [Count], tolerance: Percent = 10) -> List<Recount> {
  surveys = counts.group_by(one => one.patch.name).map((_, repeats) => survey_of(repeats))
  find_recounts(surveys, survey.tally_surveys(patch("abcd").ground, surveys), tolerance)
}

fn flagged(counts: [Count]) -> List<Text> { recounts(counts).map(recount => recount.patch) }

test "a gap of exactly the tolerance passes, and one more nest doesn't" {
  expect flagged([count("a", 2, 950), count("a", 2, 1050)]) == []
  expect flagged([count("a", 2, 950), count("a", 2, 1051)]) == ["a"]
  expect flagged([count("a", 2, 0), count("a", 2, 0)]) == []
  expect flagged([count("a", 2, 0), count("a", 2, 1)]) == ["a"]
  expect recounts([count("a", 2, 1000), count("a", 2, 1001)], 0).size == 1
}

test "counts on different days are compared at the peak" {
  expect flagged([count("a", 2, 1000), count("a", 4, 500)]) == []
  expect flagged([count("a", 2, 1000), count("a", 4, 1000)]) == ["a"]
}

test "counts that can't be adjusted are compared as they are on the same day" {
  expect flagged([count("a", 9, 100), count("a", 9, 200)]) == ["a"]
  expect flagged([count("a", 9, 100), count("a", 2, 200)]) == []
}

test "more nests than the estimate allows are flagged, even if they can't be adjusted" {
  expect flagged([count("a", 2, 100), count("a", 9, 200)]) == ["a"]
  expect flagged([count("a", 8, 100), count("a", 9, 200)]) == []
  expect flagged([count("ab", 9, 200), count("a", 2, 50), count("b", 2, 50)]) == ["ab"]
  expect flagged([count("ab", 2, 100), count("a", 9, 200)]) == ["ab"]
  expect flagged([count("ab", 9, 20), count("a", 2, 50), count("b", 2, 50)]) == []
}

test "the widest gap is shown, and rejecting the wrong count clears the flag" {
  good = [count("a", 2, 100), count("a", 2, 104)]
  wrong = count("a", 2, 50)
  expect recounts([good[0], wrong, good[1]])[0].reason is :repeats(repeat)
    and (repeat.first.1.pairs, repeat.second.1.pairs) == (50, 104)
  expect recounts([good[1], wrong, good[0]])[0].reason is :repeats(widest)
    and (widest.first.1.pairs, widest.second.1.pairs) == (104, 50)
  expect flagged([good[0], Count { ..wrong, reject_reason: "fog" }, good[1]]) == []
}

test "a merged patch is checked against the sum of its parts" {
  expect flagged([count("ab", 2, 100), count("a", 2, 40), count("b", 4, 30)]) == []
  expect recounts([count("ab", 2, 100), count("a", 2, 40), count("b", 2, 30)])
      is [Recount { patch: "ab", reason: :parts(breakdown) }]
    and breakdown.sides() == (Figure { pairs: 100 }, Figure { pairs: 70 })
    and breakdown.parts.entries.map(entry => entry.name) == ["a", "b"]
}

test "some of the parts can only show that the whole is too small" {
  expect flagged([count("ab", 2, 100), count("a", 2, 10)]) == []
  expect flagged([count("ab", 2, 100), count("a", 2, 150)]) == ["ab"]
}

test "parts that overlap each other aren't added together" {
  expect flagged([count("abc", 2, 100), count("ab", 2, 70), count("a", 2, 40), count("c", 2, 30)])
    == []
}

test "two names for the same ground are flagged once" {
  expect flagged([count("ab", 2, 100), count("ba", 2, 70)]) == ["ab"]
}

test "a merged patch and its parts are compared as they are on the same day" {
  expect flagged([count("ab", 9, 900), count("a", 9, 400), count("b", 9, 100)]) == ["ab"]
  expect flagged([count("ab", 9, 300), count("a", 9, 400), count("b", 9, 100)]) == ["ab"]
  expect flagged([count("ab", 9, 510), count("a", 9, 400), count("b", 9, 100)]) == []
  expect flagged([count("ab", 9, 900), count("a", 9, 400), count("b", 8, 100)]) == []
  expect flagged([count("ab", 9, 300), count("a", 9, 400)]) == ["ab"]
}

test "counts on other days don't hide a day on which the parts disagreed" {
  expect flagged([
    count("ab", 2, 1000),
    count("ab", 9, 900),
    count("a", 9, 400),
    count("b", 9, 100),
  ]) == ["ab"]
}

test "a day's repeats are averaged, without the rejected ones, before the parts are added up" {
  parts = [
    count("a", 9, 940),
    count("a", 9, 961),
    Count { ..count("a", 9, 7), reject_reason: "fog" },
  ]
  expect flagged(parts + [count("b", 9, 0), count("ab", 9, 1051)]) == []
  expect flagged(parts + [count("b", 9, 0), count("ab", 9, 1052)]) == ["ab"]
}

test "parts that added up on the day aren't flagged for how they round at the peak" {
  expect flagged([count("ab", 3, 2), count("a", 3, 1), count("b", 3, 1)]) == []
  expect recounts([count("ab", 3, 100), count("a", 3, 50), count("b", 3, 50)], 0).is_empty()
  expect flagged([count("ab", 3, 100), count("a", 3, 50), count("b", 4, 50)]) == ["ab"]
}

test "a count of an overlapping part doesn't hide the parts that disagree" {
  pieces = [count("a", 2, 50), count("b", 2, 50), count("c", 2, 50)]
  expect flagged([count("abc", 2, 1000), count("ab", 9, 10)] + pieces) == ["abc"]
  expect flagged([count("abc", 2, 150), count("ab", 9, 10)] + pieces) == []
  expect flagged([count("abc", 2, 100), count("ab", 2, 30), count("bc", 2, 500)]) == ["abc"]
}

test "a count across a boundary is flagged if the total has too few for the ground around it" {
  used = [count("ab", 2, 450), count("cd", 2, 500)]
  expect flagged(used + [count("bc", 9, 1050)]) == []
  expect flagged(used + [count("bc", 9, 1051)]) == ["bc"]
  expect flagged([count("ab", 2, 450), count("c", 2, 500), count("bc", 4, 600)]) == ["bc"]
  expect flagged(used + [count("bc", 2, 1)]) == []
  expect flagged(used + [Count { ..count("bc", 9, 5000), reject_reason: "fog" }]) == []
}

test "a total that's only a minimum for a count's ground can't be too low for it" {
  expect flagged([count("ab", 2, 450), count("bc", 2, 5000)]) == []
  expect flagged([count("ab", 2, 450), count("c", 9, 500), count("bc", 2, 5000)]) == []
}

test "parts are added up largest first, and a later sum is made up with the larger ones" {
  parts = [count("a", 2, 50), count("b", 2, 50), count("ab", 9, 90), count("cd", 2, 50)]
  sums = [100, 1000].map(whole => {
    [Recount { reason: :parts(breakdown), .. }] =
      recounts([count("abcd", 2, whole)] + parts) else return "none"
    breakdown.parts.entries.map(entry => entry.name).join("+")
  })

  expect sums == ["cd+ab", "a+b+cd"]
}

test "counts across a boundary are flagged if they're too many together, though not one by one" {
  used = [count("ab", 2, 500), count("cd", 2, 500), count("ef", 2, 500)]
  expect flagged(used + [count("bc", 2, 1000), count("de", 2, 1000)]) == ["bc"]
  expect flagged(used + [count("bc", 2, 800), count("de", 2, 800)]) == []
}

test "a patch that reaches out of the other layout doesn't hide those inside it" {
  others = [count("ad", 2, 80), count("cd", 2, 80), count("ef", 2, 150)]
  expect flagged(others + [count("aef", 2, 340)]) == ["aef"]
  expect flagged(others + [count("aef", 2, 240)]) == []
}

test "layouts that agreed on the day aren't flagged for how they round at the peak" {
  counts = [count("ab", 3, 100), count("cd", 3, 100), count("ac", 3, 98), count("bd", 3, 102)]
  expect recounts(counts, 0).is_empty()
}

// ## Two layouts, against a plain version

// Deals the pieces a to f into up to three patches. At the peak a piece has 40, 100 or 200 pairs.
fn drawn_layout(days: [Int], is_wrong: Bool, edit rng: random.Rng) -> List<Count> {
  var names: List<Text> = ["", "", ""], pairs = [0, 0, 0]
  for at, piece in ["a", "b", "c", "d", "e", "f"] {
    holder = rng.below(3)
    names[holder].add(piece)
    pairs[holder] += [40, 100, 200][if is_wrong { rng.below(3) } else { at % 3 }]
  }

  [0, 1, 2].filter(at => not names[at].is_empty()).map(at => {
    day = days[rng.below(days.size)]
    count(names[at], day, if day == 4 { pairs[at] / 2 } else { pairs[at] })
  })
}

// The ground and the pairs of each choice of a layout's patches.
fn choices(layout: [Count]) -> List<(Ground, Int)> {
  List.filled_by(1 << layout.size, mask => {
    var ground = Set<Piece>(), pairs = 0
    for at, one in layout {
      if (mask >> at) % 2 == 0 { continue }
      ground.add_all(one.patch.ground)
      pairs += one.nests * if one.date.day == 4 { 2 } else { 1 }
    }

    (ground, pairs)
  })
}

test "however two layouts cut the ground, they're flagged if they disagree on any of it" (
  seed: u32,
) {
  var rng = random.new(seed)

  // They're counted on days with plot checks, or all on one day without.
  days: List<Int> = if rng.below(2) == 0 { [2, 4] } else { [9] }
  is_wrong = rng.below(4) > 0
  (ours, theirs) = (drawn_layout(days, false, edit rng), drawn_layout(days, is_wrong, edit rng))
  disagree = choices(ours).any(((ground, a)) => {
    choices(theirs).any(((other, b)) => ground == other and 20 * (a - b).abs() > a + b)
  })

  is_flagged = not flagged(ours + theirs).is_empty()
  expect is_flagged or not disagree
  expect is_wrong or not is_flagged
}

// ## One ground under several names

test "repeats under two names are listed under the one that a total would use" {
  expect flagged([count("ba", 2, 1000), count("ba", 2, 1100), count("ab", 2, 1150)]) == ["ab"]
  expect flagged([count("ba", 2, 1000), count("ba", 2, 1100), count("ab", 9, 1150)]) == ["ba"]

  rejected = Count { ..count("abc", 9, 7), reject_reason: "fog" }
  expect flagged([rejected, count("cab", 9, 1000), count("cab", 9, 1100), count("bca", 9, 1150)])
    == ["bca"]
}

test "a row for layouts doesn't stand in for repeats under two names, and comes after them" {
  renamed = [count("ba", 2, 1000), count("ba", 2, 1100), count("ab", 2, 1150)]
  others = [count("cd", 2, 1000), count("ac", 2, 500), count("bd", 2, 500)]
  expect recounts(renamed[..] + others).filter(one => one.patch == "ab")
    is [Recount { reason: :repeats(_), .. }, Recount { reason: :layouts(_), .. }]
}

test "counts that are flagged under one name are flagged under any, and by as wide a gap" (
  seed: u32,
) {
  var rng = random.new(seed)
  names = ["abc", "bca", "cab"]
  drawn = List.filled_by(2 + rng.below(4), _ => {
    day = [2, 2, 4, 9][rng.below(4)]
    one = count(names[rng.below(3)], day, (1000 + rng.below(160)) / if day == 4 { 2 } else { 1 })
    Count { ..one, reject_reason: if rng.below(8) == 0 { "fog" } else { none } }
  })

  found = recounts(drawn)
  as_one = recounts(drawn.map(one => Count { ..one, patch: patch("abc") }))
  [Recount { reason: :repeats(worst), .. }] = as_one else {
    expect found.all(one => one.reason is not :repeats(_))
    return
  }

  expect not found.is_empty()

  // A name that's listed for its own repeats or its parts needs no other row.
  own = names.flat_map(name => flagged(drawn.filter(one => one.patch.name == name)))
  repeats = found.filter(one => one.reason is :repeats(_))
  if own.is_empty() and found.all(one => one.reason is not :parts(_)) {
    expect found is [Recount { reason: :repeats(shown), .. }] and shown.gap() == worst.gap()
  } else {
    expect repeats.map(one => one.patch) == own
  }
}
