// stepmatch COMMAND PHRASES FEATURES...
import cli
import cores
import io
import system
import ./inputs { Input, Unusable }
import ./listing
import ./report
import ./shortcuts { Shortcuts }
import ./survey { Survey }

// Matches the steps of Portuguese test scenarios to a team's known phrases.
type Command =
  | check(phrases: cli.File, features: Features)   // report unknown, ambiguous and unused wording
  | expand(phrases: cli.File, features: Features)  // print each scenario and its matches as JSON

type Features = List<cli.File> where it.size > 0

Command is cli.Cli

const exit_passed: u8 = 0
const exit_unmatched: u8 = 1
const exit_unusable: u8 = 2
const exit_output_lost: u8 = 3

fn complain(unusable: Unusable) -> u8 {
  io.report(exit_unusable, "stepmatch: {system.unquoted_line(unusable.message)}")
}

type Outcome = surveyed(Survey) | unusable(Unusable)

fn survey_file(shortcuts: Shortcuts, file: Input) -> Outcome {
  survey = file.with_feature(
    (text, feature) => Survey.of(shortcuts, file.name, text, feature)
  ) catch unusable {
    return :unusable(unusable)
  }

  :surveyed(survey)
}

fn check(phrases: cli.File, features: [cli.File]) -> u8 {
  catalog = inputs.read_catalog(phrases)
  shortcuts = Shortcuts(catalog)
  (survey, unusable_files) = cores.fold(
    inputs.find_features(features),
    :in_order,
    (Survey.empty(catalog), List<Unusable>()),
    file => survey_file(shortcuts, file),
    (edit total, take outcome) => match take outcome {
      :surveyed(part) => total.0.merge(part)
      :unusable(unusable) => total.1.push(unusable)
    },
  )

  var exit_code = if survey.passes() { exit_passed } else { exit_unmatched }
  for unusable in unusable_files { exit_code = complain(unusable) }
  io.with_stdout(add => add(report.text(catalog, phrases.text(), survey, unusable_files.size)))
  exit_code
}

fn expand(phrases: cli.File, features: [cli.File]) -> u8 {
  catalog = inputs.read_catalog(phrases)
  files = inputs.find_features(features)
  var exit_code = exit_passed
  io.with_stdout(
    add => for file in files {
      file.with_feature((text, feature) => {
        listing.each_line(catalog, file.name, text, feature, line => {
          add(line)
          add("\n")
        })
      }) catch Unusable(unusable) {
        exit_code = complain(unusable)
      }
    }
  )

  exit_code
}

fn main() -> u8 {
  command = cli.read<Command>("stepmatch") catch e { return cli.report(e) }
  run(command) catch e {
    match e {
      Unusable(unusable) => complain(unusable)
      io.Error(reason) =>
        io.report(exit_output_lost, "stepmatch: the output is incomplete: {reason}")
    }
  }
}

fn run(command: Command) -> u8 {
  match command {
    :check(phrases, features) => check(phrases, features)
    :expand(phrases, features) => expand(phrases, features)
  }
}
