// stepmatch COMMAND PHRASES [FEATURES...]
import cli
import io
import ./checking
import ./complaints { Unusable }
import ./expanding
import ./feature_files { Files }
import ./file_names
import ./inputs
import ./output { print }
import ./report
import ./shortcuts { Shortcuts }

// Matches the steps of Portuguese test scenarios to a team's known phrases.
//
// A phrase may have choices, as in: [que|] [o|a] cliente paga {inteiro} parcela[|s]
// Taking one option from each gives a form, and a step fits the phrase if it fits any form.
//
// The tag @rascunho above a scenario, Exemplos:, Regra: or Funcionalidade: makes all of it a draft.
// check passes over a draft's unknown steps, but not its ambiguous ones, and counts drafts apart.
// expand ends a draft's line with "draft":true.
type Command =
  | check(phrases: cli.File, features: Features)   // report unknown, ambiguous and unused wording
  | expand(phrases: cli.File, features: Features)  // print each scenario and its matches as JSON
  | forms(phrases: cli.File)                       // print every form of each phrase

type Features = List<cli.File> where it.size > 0

Command is cli.Cli

const exit_passed: u8 = 0
const exit_unmatched: u8 = 1
const exit_unusable: u8 = 2
const exit_output_lost: u8 = 3

fn complain(unusable: Unusable) -> u8 {
  unusable.complain()
  exit_unusable
}

fn check(phrases: cli.File, features: [cli.File]) -> u8 {
  match checking.check(phrases, features) {
    :passed => exit_passed
    :unmatched => exit_unmatched
    :unusable => exit_unusable
  }
}

fn expand(phrases: cli.File, features: [cli.File]) -> u8 {
  shortcuts = Shortcuts(inputs.read_catalog(phrases))
  files = Files(file_names.find(features))
  if expanding.print_scenarios(shortcuts, files) { exit_passed } else { exit_unusable }
}

fn forms(phrases: cli.File) -> u8 {
  print(report.list_forms(inputs.read_phrases(phrases)))
  exit_passed
}

fn main() -> u8 {
  // Once a check has begun, the exit code is 0 only if it passed, and is 1 for an unmatched step.
  claim if result == 0 { not checking.check called or checking.check returned :passed }
  claim if checking.check returned :unmatched { result == 1 }

  command = cli.read<Command>("stepmatch") catch e { return cli.report(e) }
  run(command) catch e {
    match e {
      Unusable(unusable) => complain(unusable)
      io.Error(reason) =>
        io.report(exit_output_lost, "stepmatch: the output is incomplete: {reason}")
    }
  }
}

fn run(command: Command) -> u8 {
  match command {
    :check(phrases, features) => check(phrases, features)
    :expand(phrases, features) => expand(phrases, features)
    :forms(phrases) => forms(phrases)
  }
}
