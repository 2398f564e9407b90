// The command line, the input and the output. No other module uses a port.
import cli
import io
import system
import time { Year }
import ./bands { AtLeastOne, Minimum }
import ./ledger { Period }
import ./register { Problems, Reader, Register }
import ./reports
import ./request { BadRequest, Group, Request }
import ./sample
import ./study { Study }
import ./tables { Table }

// Turns population register entries into years lived, death rates and life expectancy by region.
// FILE is a CSV file with the columns person, date, event, region and born, or - for standard
// input.
type Command =
  // print each year's population changes
  | changes(file: cli.FileOrDash, Options)
  // print the time lived and the deaths at each age, in each year
  | lived(file: cli.FileOrDash, Options)
  // print each region's life table
  | table(file: cli.FileOrDash, Options, MethodOptions)
  // print each region's life expectancy and age-adjusted death rate
  | compare(file: cli.FileOrDash, Options, MethodOptions, CompareOptions)
  // print a made-up register
  | sample(SampleOptions)

data Options {
  // the first year, if not that of the resident entries, or with none, the first in the file
  from: Year?,
  to: Year?,           // the last year, if not the last in the file
  region: List<Text>,  // print only this region
  group: List<Group>,  // print these regions as one, called NAME
  csv: Bool,           // print CSV
  by_sex: Bool,        // print women, men and both, from the file's sex column
}

data MethodOptions {
  each_year: Bool,              // take each year by itself, and not the years together
  min_deaths: AtLeastOne = 10,  // widen an age band that has fewer deaths
  min_years: AtLeastOne = 20,   // widen an age band that has fewer years lived
}

fn MethodOptions.method(self) -> reports.Method {
  reports.Method {
    minimum: Minimum { deaths: @min_deaths, years: @min_years },
    is_yearly: @each_year,
  }
}

data CompareOptions {
  age_mix: reports.AgeMix = :europe,  // adjust to the European standard, or the register's own ages
}

type People = Size where it >= 1

data SampleOptions {
  people: People = 200_000,  // the opening population
  from: sample.FirstYear = 2020,  // the first year
  to: Year = 2024,  // the last year
  seed: Int = 1,  // the same seed makes the same register
  by_sex: Bool,  // add a sex column, and give men 1.5 times the women's death rates
} where from <= to, "--from is after --to"

Command is cli.Cli
CompareOptions is cli.Cli { age_mix as "--age-mix" }
SampleOptions is cli.Cli { from as "--from YEAR", to as "--to YEAR" }

Options is cli.Cli {
  from as "--from YEAR",
  to as "--to YEAR",
  region as "--region NAME",
  group as "--group NAME=REGION,..."
}

fn read_register(file: cli.FileOrDash, is_by_sex: Bool) -> Register {
  var reader = Reader.new(is_by_sex)
  io.reader_or_stdin(file.path()).each_line(line => reader.add_line(line))
  reader.finish()
}

fn print_report(
  file: cli.FileOrDash,
  options: Options,
  report: fn(Study) -> Table fails BadRequest,
) {
  request = Request {
    from: options.from,
    to: options.to,
    regions: options.region,
    groups: options.group,
  }

  study = Study.of(read_register(file, options.by_sex), request)
  table = report(study)

  for warning in study.warnings { log("warning: {warning}") }
  io.with_stdout(add => add(if options.csv { table.to_csv() } else { table.to_text() }))
}

fn print_sample(options: SampleOptions) {
  years = Period { first: options.from, last: options.to }
  io.with_stdout(add => sample.generate(options.people, years, options.seed, options.by_sex, add))
}

fn run(command: Command) {
  match command {
    :changes(file, options) => print_report(file, options, study => reports.changes(study))
    :lived(file, options) => print_report(file, options, study => reports.lived(study))
    :table(file, options, method) =>
      print_report(file, options, study => reports.life_tables(study, method.method()))
    :compare(file, options, method, compare) => print_report(
      file,
      options,
      study => reports.comparison(study, method.method(), compare.age_mix),
    )
    :sample(options) => print_sample(options)
  }
}

fn log(message: Str) { Log.line("lifetables: {system.unquoted_line(message)}") }

fn log_problems(problems: Problems) {
  for problem in problems.listed { log("line {problem.line}: {problem.message}") }
  unlisted = problems.count - problems.listed.size
  if unlisted > 0 {
    log("and {unlisted.with_noun("more problem", "more problems")}")
  }
}

fn main() -> u8 {
  command = cli.read<Command>("lifetables") catch e { return cli.report(e) }
  run(command) catch e {
    match e {
      Problems(problems) => {
        log_problems(problems)
        return 1
      }
      BadRequest(request) => log(request.message)
      io.Error(reason) => log("{reason}")
    }

    return 2
  }

  0
}
