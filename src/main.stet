// stepmatch COMMAND PHRASES FEATURES...
import cli
import io
import system
import ./inputs { Unusable }
import ./listing

// Matches the steps of Portuguese test scenarios to a team's known phrases.
type Command =
  | expand(phrases: cli.File, features: Features)  // print each scenario and its matches as JSON

type Features = List<cli.File> where it.size > 0

Command is cli.Cli

const exit_unusable: u8 = 2

fn complain(unusable: Unusable) -> u8 {
  io.report(exit_unusable, "stepmatch: {system.unquoted_line(unusable.message)}")
}

fn expand(phrases: cli.File, features: [cli.File]) -> u8 {
  catalog = inputs.read_catalog(phrases)
  files = inputs.find_features(features)
  var exit_code: u8 = 0
  io.with_stdout(
    add => for file in files {
      file.with_feature((source, feature) => {
        listing.each_line(catalog, file.name, source, feature, line => {
          add(line)
          add("\n")
        })
      }) catch Unusable(unusable) {
        exit_code = complain(unusable)
      }
    }
  )

  exit_code
}

fn main() -> u8 {
  command = cli.read<Command>("stepmatch") catch e { return cli.report(e) }
  run(command) catch e {
    match e {
      Unusable(unusable) => complain(unusable)
      io.Error(reason) => io.report(3, "stepmatch: the output is incomplete: {reason}")
    }
  }
}

fn run(command: Command) -> u8 {
  match command {
    :expand(phrases, features) => expand(phrases, features)
  }
}
