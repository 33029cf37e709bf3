// stepmatch COMMAND PHRASES FEATURES...
import cli
import cores
import io
import system
import ./inputs { Input, Unusable }
import ./listing
import ./findings { Findings, Tally }
import ./nearest { Finder }
import ./report { Report }
import ./shortcuts { Shortcuts }
import ./survey { Surveyor }

// Matches the steps of Portuguese test scenarios to a team's known phrases.
type Command =
  | check(phrases: cli.File, features: Features)   // report unknown, ambiguous and unused wording
  | expand(phrases: cli.File, features: Features)  // print each scenario and its matches as JSON

type Features = List<cli.File> where it.size > 0

Command is cli.Cli

const exit_passed: u8 = 0
const exit_unmatched: u8 = 1
const exit_unusable: u8 = 2
const exit_output_lost: u8 = 3

fn complain(unusable: Unusable) -> u8 {
  io.report(exit_unusable, "stepmatch: {system.unquoted_line(unusable.message)}")
}

type Outcome = surveyed(Tally, is_used: List<Bool>) | unusable(Unusable)

fn survey_file(shortcuts: Shortcuts, file: Input) -> Outcome {
  var surveyor = Surveyor(shortcuts)
  tally = file.with_feature((text, feature) => surveyor.survey(text, feature)) catch unusable {
    return :unusable(unusable)
  }

  :surveyed(tally, surveyor.is_used)
}

const problems_per_part = 128

fn print(bytes: [u8]) { io.with_stdout(add => add(bytes)) }

fn print_report(report: Report, unusable_files: Int) {
  order = report.order()
  cores.fold(
    order.chunks(problems_per_part).list(),
    :in_order,
    (),
    problems => report.part(problems),
    (edit _nothing, take part) => print(part),
  )

  print(report.ending(unusable_files))
}

fn check(phrases: cli.File, features: [cli.File]) -> u8 {
  shortcuts = Shortcuts(inputs.read_catalog(phrases))
  known = shortcuts.catalog.phrases
  files = inputs.find_features(features)
  (found, unusable_files) = cores.fold(
    files,
    :in_order,
    (Findings(known.size), List<Unusable>()),
    file => survey_file(shortcuts, file),
    (edit total, take outcome) => match take outcome {
      :surveyed(tally, is_used) => {
        total.0.add(total.0.files + total.1.size, tally)
        total.0.mark_used(is_used)
      }
      :unusable(unusable) => total.1.push(unusable)
    },
  )

  var exit_code = if found.problem_count() == 0 { exit_passed } else { exit_unmatched }
  for unusable in unusable_files { exit_code = complain(unusable) }
  (phrase_file, names, finder) = (phrases.text(), files.map(file => file.name), Finder(known))
  print_report(
    Report { phrases: known, phrase_file, files: names, findings: found, finder },
    unusable_files.size,
  )
  exit_code
}

fn expand(phrases: cli.File, features: [cli.File]) -> u8 {
  catalog = inputs.read_catalog(phrases)
  files = inputs.find_features(features)
  var exit_code = exit_passed
  io.with_stdout(
    add => for file in files {
      file.with_feature((text, feature) => {
        listing.each_line(catalog, file.name, text, feature, line => {
          add(line)
          add("\n")
        })
      }) catch Unusable(unusable) {
        exit_code = complain(unusable)
      }
    }
  )

  exit_code
}

fn main() -> u8 {
  command = cli.read<Command>("stepmatch") catch e { return cli.report(e) }
  run(command) catch e {
    match e {
      Unusable(unusable) => complain(unusable)
      io.Error(reason) =>
        io.report(exit_output_lost, "stepmatch: the output is incomplete: {reason}")
    }
  }
}

fn run(command: Command) -> u8 {
  match command {
    :check(phrases, features) => check(phrases, features)
    :expand(phrases, features) => expand(phrases, features)
  }
}
