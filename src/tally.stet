// Adds up figures without counting any ground twice. Every figure has to pass through `Tally.add`.

import ./entry { Entry, is_among, pairs_in }
import ./estimate { Estimate }
import ./patches { Ground, Piece }

// Figures that are meant to cover some `ground`. That's the whole colony for a season's total, and
// less for a subtotal or for one side of a recount. The figures may fall short of it, or reach
// beyond it.
pub type Tally {
  pub readonly ground: Ground,
  pub readonly entries: List<Entry>,
  holders: Map<Piece, Size>,  // where in `entries` each piece is
}
  // No ground is counted twice.
  claim every piece: Piece { @entries.count(entry => entry.ground.has(piece)) <= 1 }
  // Ground that nobody counted is never entered as empty.
  claim every entry in @entries { not is_guessed_empty(entry) }
  claim every piece: Piece {
    @holders.has(piece) == @entries.any(entry => entry.ground.has(piece))
  }
  claim every _, at in @holders { at < @entries.size }
  claim every at, entry in @entries {
    every piece: Piece { entry.ground.has(piece) == (@holders.get(piece) == at) }
  }

fn is_guessed_empty(entry: Entry) -> Bool {
  entry.basis is :filled(_) and entry.estimate.pairs <= 0
}

pub fn Tally.new(ground: Ground) -> Tally {
  claim result.entries.is_empty() and identical(result.ground, ground)

  Tally { ground, entries: [], holders: Map() }
}

// Takes the entries in order, and leaves out each that overlaps one that it has taken.
pub fn Tally.of(ground: Ground, entries: [Entry]) -> Tally {
  claim identical(result.ground, ground)
  claim every taken in result.entries { is_among(taken, entries) }
  claim every at in 0..entries.size { is_taken_or_refused(entries, at, result.entries) }
  claim if can_all_be_taken(entries) { identical(result.entries, entries) }

  var tally = Tally.new(ground)
  for done, entry in entries {
    invariant identical(tally.ground, ground)
    invariant every taken in tally.entries { is_among(taken, entries[..done]) }
    invariant every at in 0..done { is_taken_or_refused(entries, at, tally.entries) }

    invariant if can_all_be_taken(entries) { identical(tally.entries, entries[..done]) }

    _ = tally.add(entry)
  }

  tally
}

pub spec fn can_all_be_taken(entries: [Entry]) -> Bool {
  (every entry in entries { not is_guessed_empty(entry) })
    and every piece: Piece { entries.count(entry => entry.ground.has(piece)) <= 1 }
}

// Whether the entry at `at` was taken, or had a reason not to be.
pub spec fn is_taken_or_refused(offered: [Entry], at: Int, taken: [Entry]) -> Bool {
  entry = offered.get(at) else return false
  is_guessed_empty(entry) or is_among(entry, taken) or any earlier in offered[..at] {
    is_among(earlier, taken) and earlier.ground.has_any(entry.ground)
  }
}

// Returns false, and adds nothing, if the entry would break one of the rules above.
pub fn Tally.add(edit self, entry: Entry) -> Bool {
  claim result
    == ((entry.basis is not :filled(_) or entry.estimate.pairs > 0)
      and every earlier in old @entries { not earlier.ground.has_any(entry.ground) })
  claim identical(@entries, if result { old @entries + [entry] } else { old @entries })
  claim identical(@ground, old @ground)

  if is_guessed_empty(entry) or entry.ground.any(piece => @holders.has(piece)) { return false }
  hold(edit @holders, entry.ground, @entries.size)
  @entries.push(entry)
  true
}

fn hold(edit holders: Map<Piece, Size>, ground: Ground, at: Size) {
  claim every piece: Piece {
    holders.get(piece) == if ground.has(piece) { at } else { (old holders).get(piece) }
  }

  for piece in ground { holders[piece] = at }
}

// The entries that have any of this ground.
pub fn Tally.overlapping(self, ground: Ground) -> List<Entry> {
  claim identical(result, @entries.filter(entry => entry.ground.has_any(ground)))

  var is_hit = List.filled(@entries.size, false)
  for piece in ground {
    invariant every at in 0..@entries.size {
      is_hit[at] == any done in ground { not _rest.has(done) and @holders.get(done) == at }
    }

    if @holders.get(piece) is some(at) { is_hit[at] = true }
  }

  prove every at, entry in @entries { is_hit[at] == entry.ground.has_any(ground) }
  var found = List<Entry>()
  for at, entry in @entries {
    invariant identical(found, @entries[..at].filter(one => one.ground.has_any(ground)))

    if is_hit[at] { found.push(entry) }
  }

  found
}

// The entries that lie wholly inside this ground.
pub fn Tally.inside(self, ground: Ground) -> List<Entry> {
  claim identical(
    result,
    @entries
      .filter(entry => entry.ground.has_any(ground))
      .filter(entry => ground.has_all(entry.ground)),
  )
  claim every entry in result { is_among(entry, @entries) and ground.has_all(entry.ground) }
  claim every entry in @entries {
    not ground.has_all(entry.ground) or entry.ground.is_empty() or is_among(entry, result)
  }

  @overlapping(ground).filter(entry => ground.has_all(entry.ground))
}

// The part of its ground that no figure covers.
pub fn Tally.unknown(self) -> Ground {
  claim every piece: Piece {
    result.has(piece) == (@ground.has(piece) and not @entries.any(entry => entry.ground.has(piece)))
  }

  @ground.difference(Set.of(@holders.keys()))
}

// Whether its total stands for all of its ground, and isn't only a minimum.
pub fn Tally.is_complete(self) -> Bool {
  claim result
    == ((every piece in @ground { @entries.any(entry => entry.ground.has(piece)) })
      and every entry in @entries { entry.basis is not :unadjusted | :least_pairs })

  @ground.all(piece => @holders.has(piece)) and @entries.all(entry => not entry.is_minimum())
}

pub fn Tally.total(self) -> Estimate {
  claim result.pairs == @entries.sum(entry => entry.estimate.pairs)

  pairs_in(@entries)
}

// The entries that rest on this season's own counts, at the peak.
pub fn Tally.adjusted(self) -> List<Entry> {
  claim every entry in result { entry.basis is :adjusted(_) }
  claim every entry in @entries { entry.basis is not :adjusted(_) or is_among(entry, result) }

  @entries.filter(entry => entry.basis is :adjusted(_))
}
