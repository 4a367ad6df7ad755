// These tests run the real main on a simulated machine.
import server/scenarios { CommandResult, run_command, write_file }

const patches_file = """
  season,patch,ground
  2023,Beach,
  2023,Gully,
  2024,Shore,Beach + Gully
  """

fn with_colony(scene: fn()) {
  files: [(Str, [u8])] = [("patches", patches_file)]
  scenarios.run(main, autostart: false, files: files, scene)
}

fn run_census(count_rows: Str, options: Str = "") -> CommandResult {
  write_file("counts", "date,patch,nests,reject_reason\n{count_rows}")
  run_command("counts patches {options}")
}

// Returns the report's lines, with " | " between columns in place of their padding.
fn report_lines(count_rows: Str, options: Str = "") -> List<Text> {
  outcome = run_census(count_rows, options)
  expect (outcome.exit_code, outcome.stderr) == (0, "")
  outcome.stdout.lines().map(line => {
    line.split_text("  ").map(cell => cell.trim()).filter(cell => not cell.is_empty()).join(" | ")
  })
}

fn refusal(exit_code: u8, message: Str) -> CommandResult {
  CommandResult { exit_code, stderr: "census: {message}\n" }
}

test "raw counts are shown as they were recorded" with scenarios {
  with_colony(() => {
    expect report_lines("2024-01-05,beach,1234,").has("2023/24 | Beach | 2024-01-05 | 1234")
  })
}

test "a mistake names its file and line, and no report is printed" with scenarios {
  with_colony(() => {
    expect run_census("2023-12-01,Beach,1,\n2023-12-01,Shore,1,")
      == refusal(1, `counts: line 3: the patches file has no "Shore" in 2023/24`)
    expect run_census("1/12/23,Beach,1,")
      == refusal(1, `counts: line 2: "1/12/23" isn't a date such as 2024-12-03`)
    expect run_census("") == refusal(1, "counts: line 1: there are no counts")
  })
}

test "a missing file or a bad option exits with 2" with scenarios {
  with_colony(() => {
    expect run_command("none patches") == refusal(2, "none: no such file or folder")
    expect run_census("2023-12-01,Beach,1,", "--season-start 13").exit_code == 2
  })
}
