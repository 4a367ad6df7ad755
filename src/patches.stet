// Which ground each patch covers in each season.
//
// Patches merge and split, so a name is no guide to whether two counts overlap. Everything else
// works with pieces of ground, which are never divided and keep their names for good.

import unicode
import ./season { Calendar, Season }
import ./sheet { Row }

pub type Piece = Text
pub type Ground = Set<Piece>

// A patch's boundary holds from `since` until a later row gives the same name other ground.
pub data Patch { name: Text, since: Season, ground: Ground }

type Origin { piece: Piece, since: Season }

// Both maps are keyed by `unicode.name_key`, and each patch's boundaries are oldest first.
pub type Atlas { boundaries: Map<Text, List<Patch>> = Map(), origins: Map<Text, Origin> = Map() }
  // A patch covers some of the colony's ground, and no other.
  claim every _, history in @boundaries {
    every patch in history { is_known(patch.ground, patch.since, @origins) }
  }

spec fn is_known(ground: Ground, season: Season, origins: Map<Text, Origin>) -> Bool {
  not ground.is_empty() and every piece in ground {
    any _, origin in origins { origin.piece == piece and origin.since <= season }
  }
}

pub fn read_atlas(text: Str) -> Atlas {
  rows = sheet.rows(text, ["season", "patch", "ground"], ["new_ground"])
  var dated = List<(Season, Row)>()
  for row in take rows { dated.push((row.season(), row)) }
  dated.sort_by(((since, _)) => since)

  var atlas = Atlas {}
  (first_season, _) = dated.first() else return atlas
  for (since, row) in dated {
    for name in listed_names(row, "new_ground") { atlas.add_piece(name, since, row) }
    if since == first_season {
      for name in existing_names(row) { atlas.add_piece(name, since, row) }
    }
  }

  var listed = Map<Season, Ground>()
  for (since, row) in dated {
    listed.get_or_insert(since, Set()).add_all(atlas.add_patch(since, row))
  }

  var owners: Owners = Map()
  for (since, row) in dated {
    patch = atlas.find(row.text("patch"), since) else panic("every row was added")
    atlas.check_names(patch, row)
    atlas.check_lost_ground(patch, listed[since], row)
    check_own_ground(patch, edit owners, row)
  }

  atlas
}

fn listed_names(row: Row, column: Str) -> List<Text> {
  claim if succeeds { result.is_empty() == row.text(column).is_empty() }

  if row.text(column).is_empty() { return [] }
  list = row.name(column)
  names: List<Text> = list.split('+').map(name => "{unicode.trim(name)}")
  if names.any(name => name.is_empty()) {
    fail row.mistake("{column} needs a name on each side of +")
  }

  names
}

// A row that lists no ground at all covers the piece that has the patch's own name.
fn existing_names(row: Row) -> List<Text> {
  lists_nothing = row.text("ground").is_empty() and row.text("new_ground").is_empty()
  if lists_nothing and row.text("patch").has('+') {
    fail row.mistake("a patch with + in its name has to list its ground")
  }

  listed_names(row, if lists_nothing { "patch" } else { "ground" })
}

fn Atlas.add_piece(edit self, name: Str, since: Season, row: Row) {
  origin = @origins.get_or_insert(unicode.name_key(name), Origin { piece: name, since })
  if origin.since < since {
    fail row.mistake("\"{name}\" isn't new: an earlier season has it")
  }
}

// Unknown ground is refused. If a misspelling made new ground, the real ground would look
// unvisited, and its estimate would be added to its own count.
fn Atlas.piece(self, name: Str, season: Season, row: Row) -> Piece {
  if @origins.get(unicode.name_key(name)) is some(origin) and origin.since <= season {
    return origin.piece
  }

  fail row.mistake(
    "\"{name}\" isn't known ground. If it was split from a patch, list it in that patch's ground "
      + "too. If the colony has spread, list it under new_ground"
  )
}

fn Atlas.listed_ground(self, since: Season, row: Row) -> Ground {
  proved require not row.text("patch").is_empty()
  claim if succeeds { is_known(result, since, @origins) }

  names = existing_names(row) + listed_names(row, "new_ground")
  var ground = Set<Piece>()
  for at, listed in names {
    invariant ground.size == at

    if not ground.add(@piece(listed, since, row)) {
      fail row.mistake("\"{listed}\" is listed twice")
    }
  }

  ground
}

// Returns the patch's ground.
fn Atlas.add_patch(edit self, since: Season, row: Row) -> Ground {
  name = row.name("patch")
  ground = @listed_ground(since, row)
  edit history = @boundaries.get_or_insert(unicode.name_key(name), [])
  if history.last()?.since == since {
    fail row.mistake("\"{name}\" already has a row for this season")
  }

  history.push(Patch { name, since, ground })
  ground
}

// A name in a list may have been meant as the piece or as the patch, so both have to come to the
// same ground. Otherwise an overlap could go unseen, and its ground be counted twice.
fn Atlas.check_names(self, patch: Patch, row: Row) {
  for piece in patch.ground {
    namesake = @find(piece, patch.since) else continue
    if not namesake.ground.has(piece) or not patch.ground.has_all(namesake.ground) {
      fail row.mistake(
        "\"{piece}\" is also a patch, with other ground. List that patch's pieces, or give the "
          + "piece another name in every row"
      )
    }
  }
}

// Ground that's dropped by a slip would look unvisited, and its estimate would be added to the
// count that includes it. `listed` is the ground in all of this season's rows.
fn Atlas.check_lost_ground(self, patch: Patch, listed: Ground, row: Row) {
  before = @find(patch.name, patch.since - 1) else return
  for piece in before.ground {
    if not listed.has(piece) {
      fail row.mistake(
        "\"{patch.name}\" no longer covers the ground \"{piece}\". List that here, or in another "
          + "row for this season"
      )
    }
  }
}

// The patch that a season's rows give each list of pieces to. The pieces are sorted.
type Owners = Map<(Season, List<Piece>), Text>

// Two patches on the same ground are two names for it, so a total has only one of them. Within a
// season that's likelier to be a split, which would lose a half.
fn check_own_ground(patch: Patch, edit owners: Owners, row: Row) {
  owner = owners.get_or_insert((patch.since, patch.ground.keys().sorted()), patch.name)
  if owner != patch.name {
    fail row.mistake(
      "\"{patch.name}\" has the very same ground as \"{owner}\". To split a patch, give each new "
        + "patch its own piece of ground, and list all of those pieces in the old patch's rows"
    )
  }
}

pub fn Atlas.find(self, name: Str, season: Season) -> Patch? {
  claim if result is some(patch) { not patch.ground.is_empty() }
  claim if result is some(patch) {
    every piece in patch.ground { @has_ground(piece, season) }
  }

  in_force(try @boundaries.get(unicode.name_key(name)), season)
}

// The patch that a row of another file names, with the boundary that it had in that season.
pub fn Atlas.named_in(self, row: Row, season: Season, calendar: Calendar) -> Patch {
  claim if succeeds {
    @find(row.text("patch"), season) is some(patch) and identical(result, patch)
  }

  name = row.name("patch")
  @find(name, season)
    else fail row.mistake("the patches file has no \"{name}\" in {calendar.label(season)}")
}

// The patch as its earliest row has it.
pub fn Atlas.first_row(self, name: Str) -> Patch? {
  (try @boundaries.get(unicode.name_key(name))).first()
}

// Like `find`, but before a patch's first row it has as much of that row's ground as the colony had
// spread to. This is none if that's no ground at all.
pub fn Atlas.follow(self, name: Str, season: Season) -> Patch? {
  if @find(name, season) is some(patch) { return patch }
  first = try @first_row(name)
  ground = first.ground.filter(piece => @origins[unicode.name_key(piece)].since <= season)
  if ground.is_empty() { none } else { Patch { ..first, ground } }
}

// Every patch that can be counted in a season. These may overlap, since a merged patch's parts
// keep their names.
pub fn Atlas.patches(self, season: Season) -> List<Patch> {
  @boundaries.values().filter_map(history => in_force(history, season))
}

fn in_force(history: [Patch], season: Season) -> Patch? {
  history.last_where(patch => patch.since <= season)
}

// Ground never leaves the colony, so leaving a patch out of a later season can't hide it.
pub fn Atlas.colony(self, season: Season) -> Ground {
  claim every piece: Piece { result.has(piece) == @has_ground(piece, season) }

  Set.of(@origins.values().filter(origin => origin.since <= season).map(origin => origin.piece))
}

pub spec fn Atlas.has_ground(self, piece: Piece, season: Season) -> Bool {
  any _, origin in @origins { origin.piece == piece and origin.since <= season }
}

pub data Area { name: Text, ground: Ground }

// Names some ground as the team would: by the newest patches that fit in it, and then by piece.
pub fn name_areas(ground: Ground, patches: [Patch]) -> List<Area> {
  // The areas have each piece of the ground once, and nothing else.
  claim every piece: Piece {
    result.count(area => area.ground.has(piece)) == Int(ground.has(piece))
  }

  var areas = List<Area>(), named = Set<Piece>()
  inside = patches.filter(patch => ground.has_all(patch.ground))
  for patch in inside.sorted_by(patch => (-patch.since, -patch.ground.size)) {
    invariant ground.has_all(named)
    invariant every piece: Piece {
      areas.count(area => area.ground.has(piece)) == Int(named.has(piece))
    }

    if named.has_any(patch.ground) { continue }
    named.add_all(patch.ground)
    areas.push(Area { name: patch.name, ground: patch.ground })
  }

  unnamed = ground.difference(named)
  for piece in unnamed {
    invariant every other: Piece {
      areas.count(area => area.ground.has(other)) == Int(ground.has(other) and not _rest.has(other))
    }

    areas.push(Area { name: "ground {piece}", ground: Set.of([piece]) })
  }

  areas
}
