// Reads the command line and the files, and prints the report. Nothing else uses a port.

import cli
import io
import system
import ./census
import ./checks
import ./counts { Count }
import ./mappings
import ./patches { Atlas }
import ./plots
import ./report
import ./season { Calendar, Month, Season }
import ./sheet { Mistake }
import ./subtotal
import ./survey { Percent }

// Estimates a penguin colony's breeding pairs from nest counts.
data Options {
  counts: cli.File,          // CSV of date, patch, nests and optionally reject_reason
  patches: cli.File,         // CSV of season, patch, ground and optionally new_ground
  plots: cli.File,           // CSV of date, plot, nests and optionally reject_reason
  areas: cli.File?,          // CSV of season, patch and area, to estimate unreachable ground
  tolerance: Percent = 10,   // how far apart repeat counts may be
  count_error: Percent = 5,  // the standard error of one count
  baseline: Text?,           // compare each season with this one, not with the one before
  season_start: Month = 7,   // the month in which a season starts
  subtotal: List<Text>,      // a patch to put in a subtotal
}

Options is cli.Cli {
  counts as "COUNTS",
  patches as "PATCHES",
  plots as "PLOTS",
  areas as "--areas FILE",
  tolerance as "--tolerance PERCENT",
  count_error as "--count-error PERCENT",
  baseline as "--baseline SEASON",
  season_start as "--season-start MONTH",
  subtotal as "--subtotal PATCH"
}

type Failure { exit_code: u8, message: LogLine }

fn load<T: Owned>(file: cli.File, parse: fn(Str) -> T fails Mistake) -> T {
  text = io.read_text(file.path()) catch e {
    fail Failure { exit_code: 2, message: "{file}: {e.reason}" }
  }

  parse(text) catch e {
    fail Failure {
      exit_code: 1,
      message: "{file}: line {e.line}: {system.unquoted_line(e.message)}",
    }
  }
}

fn find_baseline(text: Str, all_counts: [Count]) -> Season {
  if season.parse(text) is some(baseline) and all_counts.any(count => count.season == baseline) {
    return baseline
  }

  fail Failure { exit_code: 2, message: "--baseline must be a season that has counts, not {text}" }
}

// Spells each name as the patches file does, and drops repeats.
fn find_patches(names: [Text], atlas: Atlas) -> List<Text> {
  var found = List<Text>()
  for name in names {
    patch = atlas.first_row(name)
      else fail Failure { exit_code: 2, message: "--subtotal must be a patch, not {name}" }
    found.push_unique(patch.name)
  }

  found
}

fn run(options: Options) {
  calendar = Calendar { first_month: options.season_start }
  atlas = load(options.patches, text => patches.read_atlas(text))
  all_counts = load(options.counts, text => counts.read_counts(text, atlas, calendar))
  all_checks = load(options.plots, text => checks.read_checks(text, calendar))
  all_mappings = if options.areas is some(file) {
    load(file, text => mappings.read_mappings(text, atlas, calendar))
  } else {
    []
  }

  timings = plots.find_timings(all_checks)
  settings = census.Settings {
    calendar,
    count_error: options.count_error,
    tolerance: options.tolerance,
    baseline: if options.baseline is some(text) { find_baseline(text, all_counts) } else { none },
  }

  names = find_patches(options.subtotal, atlas)

  results = census.take_census(atlas, all_counts, timings, all_mappings, settings)
  chosen = if names.is_empty() { none } else { subtotal.find_subtotal(names, atlas, results.years) }
  io.write_stdout(report.render(results, checks.find_remarks(all_checks), chosen)) catch e {
    fail Failure { exit_code: 3, message: "the report is incomplete: {e.reason}" }
  }
}

fn main() -> u8 {
  options = cli.read<Options>("census") catch e { return cli.report(e) }
  run(options) catch e { return io.report(e.exit_code, "census: {e.message}") }

  0
}
