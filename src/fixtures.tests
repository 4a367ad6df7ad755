// Helpers that several modules' tests share.
import time
import ./checks { read_checks }
import ./counts { Count }
import ./mappings { MappedPatch, Mapping, SquareMetres }
import ./patches { Patch }
import ./plots { Timing }
import ./season { Calendar, Season }
import ./sheet { Nests }
import ./survey { Survey }
import ./tally { Tally }

// Each letter of the name is a piece of the patch's ground.
pub fn patch(name: Str) -> Patch {
  Patch { name, since: 2024, ground: Set.of(name.char_list().map(letter => "{letter}")) }
}

pub fn count(name: Str, day: Int, nests: Nests) -> Count {
  date = time.Date.of(2024, 12, day) else panic("not a date")
  Count { season: 2024, patch: patch(name), date, nests }
}

// The plot peaks on the 2nd, is down to 80% on the 3rd and 50% on the 4th, and is then not checked.
const plots_file = """
  date,plot,nests
  2024-12-01,P,90
  2024-12-02,P,100
  2024-12-03,P,80
  2024-12-04,P,50
  """

pub fn timings_of(text: Str) -> Map<Season, Timing> {
  plots.find_timings(read_checks(text, Calendar {}))
}

pub fn survey_of(counts: [Count]) -> Survey {
  survey.survey_patch(counts[0].patch, counts, timings_of(plots_file).get(2024), 5)
}

// A season of the colony a to f, whose patches were counted at the peak.
pub fn tally_of(patch_counts: [(Str, Nests)]) -> Tally {
  surveys = patch_counts.map(((name, nests)) => survey_of([count(name, 2, nests)]))
  survey.tally_surveys(patch("abcdef").ground, surveys)
}

pub fn mapping_of(season: Season, areas: [(Str, SquareMetres)]) -> Mapping {
  patches =
    Map.of(areas, ((name, area)) => ("{name}", MappedPatch { ground: patch(name).ground, area }))
  Mapping { season, patches }
}
