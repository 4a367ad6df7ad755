// What goes into one season's total. All of it has to pass through `Tally.add`.

import ./estimate { Estimate }
import ./patches { Ground, Piece }
import ./season { Season }

pub type Basis =
  | adjusted        // counted, and scaled to the peak
  | unadjusted      // counted, but only the nests that were seen are known
  | filled(Season)  // not counted, and estimated from that other season

pub data Entry { name: Text, ground: Ground, estimate: Estimate, basis: Basis }

pub type Tally { pub readonly colony: Ground, pub readonly entries: List<Entry>, covered: Ground }
  // No ground is counted twice.
  claim every piece: Piece { @entries.count(entry => entry.ground.has(piece)) <= 1 }
  // Ground that nobody counted is never entered as empty.
  claim every entry in @entries { not is_guessed_empty(entry) }
  claim every piece: Piece {
    @covered.has(piece) == @entries.any(entry => entry.ground.has(piece))
  }

fn is_guessed_empty(entry: Entry) -> Bool {
  entry.basis is :filled(_) and entry.estimate.pairs <= 0
}

pub fn Tally.new(colony: Ground) -> Tally {
  claim result.entries.is_empty() and result.colony == colony

  Tally { colony, entries: [], covered: Set() }
}

// Takes the entries in order, and leaves out each that overlaps one that it has taken.
pub fn Tally.of(colony: Ground, entries: [Entry]) -> Tally {
  var tally = Tally.new(colony)
  for entry in entries { _ = tally.add(entry) }
  tally
}

// Returns false, and adds nothing, if the entry would break one of the rules above.
pub fn Tally.add(edit self, entry: Entry) -> Bool {
  claim result
    == ((entry.basis is not :filled(_) or entry.estimate.pairs > 0)
      and every earlier in old @entries { not earlier.ground.has_any(entry.ground) })
  claim identical(@entries, if result { old @entries + [entry] } else { old @entries })
  claim @colony == old @colony

  if is_guessed_empty(entry) or @covered.has_any(entry.ground) { return false }
  @covered.add_all(entry.ground)
  @entries.push(entry)
  true
}

// The ground whose pairs are missing from the total.
pub fn Tally.unknown(self) -> Ground {
  claim every piece: Piece {
    result.has(piece) == (@colony.has(piece) and not @entries.any(entry => entry.ground.has(piece)))
  }

  @colony.difference(@covered)
}

// Whether the total stands for the whole colony at its peak.
pub fn Tally.is_complete(self) -> Bool {
  claim result
    == ((every piece in @colony { @entries.any(entry => entry.ground.has(piece)) })
      and every entry in @entries { entry.basis is not :unadjusted })

  @covered.has_all(@colony) and @entries.all(entry => entry.basis is not :unadjusted)
}

pub fn Tally.total(self) -> Estimate {
  claim result.pairs == @entries.sum(entry => entry.estimate.pairs)

  estimate.sum(@entries.map(entry => entry.estimate))
}

// The entries that rest on this season's own counts, at the peak.
pub fn Tally.adjusted(self) -> List<Entry> {
  claim every entry in result { entry.basis is :adjusted }

  @entries.filter(entry => entry.basis is :adjusted)
}
