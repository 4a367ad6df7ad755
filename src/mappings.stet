// The nesting areas that the team measured.

import ./patches { Atlas, Ground, Piece }
import ./season { Calendar, Season }
import ./sheet { Row }

const max_area = 100_000_000

pub type SquareMetres = Int where 1 <= it <= max_area

pub data MappedPatch { ground: Ground, area: SquareMetres }

// One season's rows, by the name of their patch. No two of them share any ground.
pub data Mapping { season: Season, patches: Map<Text, MappedPatch> = Map() }

pub fn read_mappings(text: Str, atlas: Atlas, calendar: Calendar) -> List<Mapping> {
  var mappings = Map<Season, Mapping>(), holders = Map<(Season, Piece), Text>()
  for row in sheet.rows(text, ["season", "patch", "area"]) {
    season = row.season()
    patch = atlas.named_in(row, season, calendar)
    area = read_area(row)
    for piece in patch.ground {
      if holders.get((season, piece)) is some(other) {
        fail row.mistake(
          "\"{patch.name}\" shares ground with \"{other}\", which already has an area in "
            + calendar.label(season)
        )
      }

      holders[(season, piece)] = patch.name
    }

    edit mapping = mappings.get_or_insert(season, Mapping { season })
    mapping.patches[patch.name] = MappedPatch { ground: patch.ground, area }
  }

  mappings.values()
}

fn read_area(row: Row) -> SquareMetres {
  text = row.name("area")
  if text.parse_digits(10) is some(number) {
    if SquareMetres.of(number) is some(area) { return area }
    if number == 0 {
      fail row.mistake("area can't be 0. Empty ground is recorded as a count of 0")
    }
  }

  fail row.mistake(
    "area must be a whole number of square metres from 1 to {max_area}, not \"{text}\""
  )
}
