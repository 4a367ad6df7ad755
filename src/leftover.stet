// Groups the counts that a total left out, since together they can show more than each does alone.

import unicode
import ./entry { Entry, ground_of, holds, is_among }
import ./estimate { Estimate }
import ./patches { Piece }
import ./regions { region_of }
import ./survey { Survey }
import ./tally { Tally }

// Counts that are linked by overlapping the same figure of the total go in one group. A count that
// overlaps one that the total would prefer is in none, and nor is one that would be alone.
pub fn groups(surveys: [Survey], total: Tally) -> List<Tally> {
  claim every group in result { is_group(group, surveys) }

  counted = total.entries.filter(entry => entry.basis is not :filled(_))
  used = Set.of(counted.map(entry => entry.name))
  left_out = surveys.filter(found => not used.has(found.patch.name))
  taken = Tally.of(total.ground, minimums_by_rank(left_out)).entries
  prove are_minimums(taken, surveys) and tally.can_all_be_taken(taken)
  numbers =
    regions.number(taken.map(entry => entry.ground) + total.entries.map(entry => entry.ground))
  linked = taken.group_by(entry => region_of(entry.ground, numbers))
  var made = List<Tally>()
  for _, counts in linked {
    prove every entry in counts { is_among(entry, taken) }
    if counts.size >= 2 { made.push(group_of(counts)) }
  }

  made
}

fn group_of(counts: [Entry]) -> Tally {
  proved require tally.can_all_be_taken(counts)
  claim identical(result.entries, counts)
  claim every piece: Piece { result.ground.has(piece) == holds(counts, piece) }

  Tally.of(ground_of(counts), counts)
}

fn minimums_by_rank(surveys: [Survey]) -> List<Entry> {
  claim are_minimums(result, surveys)

  surveys.sorted_by(found => found.rank()).filter_map(found => minimum(found))
}

fn minimum(found: Survey) -> Entry? {
  estimate = Estimate { pairs: try found.least_pairs() }
  Entry { name: found.patch.name, ground: found.patch.ground, estimate, basis: :least_pairs }
}

// The alphabetically first of a group's patches, which it's listed under.
pub fn lead(group: Tally) -> Text? {
  claim if result is some(name) { group.entries.any(entry => entry.name == name) }

  group.entries.min_by(entry => unicode.name_key(entry.name))?.name
}

// Whether a group has the least pairs that some patches held, and has no ground but theirs.
pub spec fn is_group(group: Tally, surveys: [Survey]) -> Bool {
  are_minimums(group.entries, surveys)
    and every piece: Piece { group.ground.has(piece) == holds(group.entries, piece) }
}

spec fn are_minimums(entries: [Entry], surveys: [Survey]) -> Bool {
  every entry in entries {
    any found in surveys {
      entry.name == found.patch.name
        and identical(entry.ground, found.patch.ground)
        and found.least_pairs() == entry.estimate.pairs
    }
  }
}
