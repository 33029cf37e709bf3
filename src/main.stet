// stepmatch COMMAND PHRASES FEATURES...
import cli
import cores
import io
import ./inputs { Files, Reader, Reading, Seen, Unusable }
import ./expanding
import ./findings { Findings, Tally }
import ./nearest { Finder }
import ./report { Report }
import ./shortcuts { Shortcuts }
import ./source { Span }
import ./survey { Surveyor }

// Matches the steps of Portuguese test scenarios to a team's known phrases.
type Command =
  | check(phrases: cli.File, features: Features)   // report unknown, ambiguous and unused wording
  | expand(phrases: cli.File, features: Features)  // print each scenario and its matches as JSON

type Features = List<cli.File> where it.size > 0

Command is cli.Cli

const exit_passed: u8 = 0
const exit_unmatched: u8 = 1
const exit_unusable: u8 = 2
const exit_output_lost: u8 = 3

fn complain(unusable: Unusable) -> u8 {
  unusable.complain()
  exit_unusable
}

const files_per_survey = 64

data Surveyed { files: List<(Size, Reading, Tally)>, is_used: List<Bool> }

fn survey_files(shortcuts: Shortcuts, files: Files, batch: Span) -> Surveyed {
  var reader = Reader(), surveyor = Surveyor(shortcuts), surveyed = List<(Size, Reading, Tally)>()
  for index in batch.start..batch.end {
    reading = reader.read(files, index)
    tally = if reading.unusable is none {
      surveyor.survey(reader.document.bytes, reader.feature)
    } else {
      Tally(0)
    }

    surveyed.push((index, reading, tally))
  }

  Surveyed { files: surveyed, is_used: surveyor.is_used }
}

data Total { found: Findings, unusable_files: List<Unusable> = [], seen: Seen }

fn Total.add(edit self, take batch: Surveyed) {
  @found.mark_used(batch.is_used)
  for (index, reading, tally) in batch.files {
    if not @seen.is_new(reading.identity) { continue }
    if reading.unusable is some(unusable) {
      @unusable_files.push(unusable)
    } else {
      @found.add(index, tally)
    }
  }
}

const problems_per_part = 128

fn print(bytes: [u8]) { io.with_stdout(add => add(bytes)) }

fn print_report(report: Report, unusable_files: Int) {
  order = report.order()
  cores.fold(
    order.chunks(min(1 + order.size / 16, problems_per_part)).list(),
    :in_order,
    (),
    problems => report.part(problems),
    (edit _nothing, take part) => print(part),
  )

  print(report.ending(unusable_files))
}

// Reading the phrases takes about as long as listing the features, so they're done side by side.
type Prepared = known(Shortcuts, Finder) | listed(Files) | unusable(Unusable)

fn prepare(phrases: cli.File, features: [cli.File]) -> (Shortcuts, Finder, Files) {
  var both = cores.map([false, true], is_listing => {
    {
      if is_listing { return Prepared.listed(inputs.find_features(features)) }

      catalog = inputs.read_catalog(phrases)
      finder = Finder(catalog.phrases)
      Prepared.known(Shortcuts(catalog), finder)
    } catch unusable {
      Prepared.unusable(unusable)
    }
  })

  match take (both.remove(0), both.remove(0)) {
    (:known(shortcuts, finder), :listed(files)) => (shortcuts, finder, files)
    (:unusable(unusable), _) => fail unusable
    (_, :unusable(unusable)) => fail unusable
    else => panic("each job returns its own case")
  }
}

fn check(phrases: cli.File, features: [cli.File]) -> u8 {
  (shortcuts, finder, files) = prepare(phrases, features)
  known = shortcuts.catalog.phrases
  Total { found, unusable_files, .. } = cores.fold(
    files.batches(files_per_survey),
    :in_order,
    Total { found: Findings(known.size, files.names.size), seen: Seen(files.names.size) },
    batch => survey_files(shortcuts, files, batch),
    Total.add,
  )

  var exit_code = if found.problem_count() == 0 { exit_passed } else { exit_unmatched }
  for unusable in unusable_files { exit_code = complain(unusable) }
  phrase_file = phrases.text()
  print_report(
    Report { phrases: known, phrase_file, files: files.names, findings: found, finder },
    unusable_files.size,
  )
  exit_code
}

fn expand(phrases: cli.File, features: [cli.File]) -> u8 {
  shortcuts = Shortcuts(inputs.read_catalog(phrases))
  files = inputs.find_features(features)
  if expanding.print_scenarios(shortcuts, files) { exit_passed } else { exit_unusable }
}

fn main() -> u8 {
  command = cli.read<Command>("stepmatch") catch e { return cli.report(e) }
  run(command) catch e {
    match e {
      Unusable(unusable) => complain(unusable)
      io.Error(reason) =>
        io.report(exit_output_lost, "stepmatch: the output is incomplete: {reason}")
    }
  }
}

fn run(command: Command) -> u8 {
  match command {
    :check(phrases, features) => check(phrases, features)
    :expand(phrases, features) => expand(phrases, features)
  }
}
