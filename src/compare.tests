import ./fixtures { count, patch, survey_of, tally_of }
import ./survey

fn names(entries: [Entry]) -> Text { entries.map(entry => entry.name).sorted().join("+") }

fn matched(ours: [Str], theirs: [Str]) -> List<Text> {
  found = blocks(tally_of(ours.map(name => (name, 10))), tally_of(theirs.map(name => (name, 10))))
  matches(found).map(one => "{names(one.ours)}={names(one.theirs)}").sorted()
}

test "merged and split patches are compared with their parts" {
  expect matched(["a", "b", "cd", "e"], ["ab", "c", "d", "e"]) == ["a+b=ab", "cd=c+d", "e=e"]
}

test "a boundary that moved joins the patches on both sides of it" {
  expect matched(["ab", "cd", "e"], ["a", "bc", "de"]) == ["ab+cd+e=a+bc+de"]
}

test "ground that either season missed is left out, with all that was counted together with it" {
  expect matched(["a", "c", "d"], ["ab", "c", "e"]) == ["c=c"]
  expect matched(["a"], []) == []
}

test "a count that wasn't adjusted is never compared" {
  raw = survey.tally_surveys(patch("a").ground, [survey_of([count("a", 9, 10)])])
  expect matches(blocks(raw, tally_of([("a", 10)]))) == []
}

test "a change has a range, unless a side is empty" {
  before = Estimate { pairs: 1000, shared_error: 30.0 }
  after = Estimate { pairs: 500, shared_error: 20.0 }
  expect change(before, after) is some(Change { ratio, range: some((low, high)) })
    and [ratio, low, high].map(x => x.to_fixed(3)) == ["0.500", "0.453", "0.551"]
  expect change(before, Estimate {}) == Change { ratio: 0.0, range: none }
  expect change(Estimate {}, after) is none
}
