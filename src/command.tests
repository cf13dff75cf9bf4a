// Helpers that run the real main on a simulated machine, for main.tests and the main_*.tests files.
// Its quote is a file named `quote`, and `options` is the rest of the command line.
import server/scenarios { CommandResult, read_file, run_command }
import ./main
import ./samples

// The example's catalogs are there too. `catalogs` adds to them or replaces them, by file name.
pub fn with_quote(text: Str, catalogs: [(Str, Str)] = [], scene: fn()) {
  files: [(Str, [u8])] = [
    ("quote", text),
    ("catalogs/heritage.csv", samples.heritage_csv),
    ("catalogs/metro.csv", samples.metro_csv),
  ]
  scenarios.run(main.main, autostart: false, files: files, () => {
    for (name, csv) in catalogs { scenarios.write_file("catalogs/{name}", csv) }
    scene()
  })
}

// A dry run prints `after`, and `moved` is all that its summary says about held pieces.
pub fn expect_switch(
  before: Str,
  options: Str,
  after: Str,
  moved: [Str] = [],
  catalogs: [(Str, Str)] = [],
) {
  with_quote(before, catalogs, () => {
    run = run_command("quote {options} --dry-run")
    expect (run.exit_code, run.stdout) == (0, after)
    expect run.stderr.lines().filter(line => line.contains("moved")) == moved
  })
}

// The kitchen can't be fitted.
pub fn expect_misfit(text: Str, options: Str, message: Str) {
  stderr = "switch-range: {message}\nswitch-range: quote is unchanged\n"
  expect_failure(text, options, CommandResult { exit_code: 1, stderr })
}

// A file or an option is wrong.
pub fn expect_refusal(text: Str, options: Str, message: Str, catalogs: [(Str, Str)] = []) {
  stderr = "switch-range: {message}\n"
  expect_failure(text, options, CommandResult { exit_code: 2, stderr }, catalogs)
}

fn expect_failure(text: Str, options: Str, failure: CommandResult, catalogs: [(Str, Str)] = []) {
  with_quote(text, catalogs, () => {
    expect run_command("quote {options}{each("", " --dry-run")}") == failure
    expect read_file("quote") == text
  })
}
