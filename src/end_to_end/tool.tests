// The tests in this folder run the real main on a simulated machine, with a file for each subject.
// This one has what they need to run it, and the answers that several of them expect.
import server/scenarios { CommandResult, run_command }
import /src/main
import ./registers { extract, small, two_regions }

pub fn with_tool(scene: fn()) {
  scenarios.run(
    main.main,
    autostart: false,
    files: [("small.csv", small), ("two.csv", two_regions())],
    scene,
  )
}

pub const any_data = "--csv --min-deaths 1 --min-years 1"

pub fn run_on_extract(command: Str, rows: [Text]) -> CommandResult {
  run_command("{command} - --min-deaths 1 --min-years 1", input: extract(rows))
}

pub fn printed(lines: Str, stderr: Str = "") -> CommandResult {
  CommandResult { stdout: "{lines}\n", stderr }
}

pub fn refused(exit_code: u8, message: Str) -> CommandResult {
  CommandResult { exit_code, stderr: "lifetables: {message}\n" }
}

pub fn two_openings(earliest: Str, latest: Str) -> CommandResult {
  refused(
    2,
    "the resident entries are of more than one year, from {earliest} to {latest}. Correct them, or give --from",
  )
}

pub fn no_december(year: Int) -> CommandResult {
  refused(
    2,
    "no entry is dated in December {year}, so the file may not cover that year. Give --from and --to, with the first and last years that it covers in full",
  )
}

pub fn deaths_jump(change: Str) -> CommandResult {
  refused(
    2,
    "the deaths go from {change}, so the file may be missing some. Give --from and --to, with the first and last years that it covers in full",
  )
}

// Nobody in small.csv dies in its first year.
pub const no_early_deaths = "lifetables: warning: no death is recorded before 2021. If the file leaves out earlier ones, use --from 2021\n"
