// Runs `check` on all cores. They survey runs of files, and then write parts of the report.
import cli
import cores
import io
import ./inputs { Files, Reader, Reading, Seen, Unusable }
import ./findings { Findings, Tally }
import ./nearest { Finder }
import ./report { Report }
import ./shortcuts { Shortcuts }
import ./source { Span }
import ./survey { Surveyor }

const files_per_survey = 64

data Surveyed { files: List<(Size, Reading, Tally)>, is_used: List<Bool> }

fn survey_files(shortcuts: Shortcuts, files: Files, batch: Span) -> Surveyed {
  var reader = Reader(), surveyor = Surveyor(shortcuts), surveyed = List<(Size, Reading, Tally)>()
  for index in batch.start..batch.end {
    reading = reader.read(files, index)
    tally = if reading.unusable is none {
      surveyor.survey(reader.document.bytes, reader.feature)
    } else {
      Tally(0)
    }

    surveyed.push((index, reading, tally))
  }

  Surveyed { files: surveyed, is_used: surveyor.is_used }
}

data Total { found: Findings, unusable_files: List<Unusable> = [], seen: Seen }

fn Total.add(edit self, take batch: Surveyed) {
  @found.mark_used(batch.is_used)
  for (index, reading, tally) in batch.files {
    if not @seen.is_new(reading.identity) { continue }
    if reading.unusable is some(unusable) {
      @unusable_files.push(unusable)
    } else {
      @found.add(index, tally)
    }
  }
}

const problems_per_part = 128

fn print(bytes: [u8]) { io.with_stdout(add => add(bytes)) }

fn print_report(report: Report, unusable_files: Int) {
  order = report.order()
  cores.fold(
    order.chunks(min(1 + order.size / 16, problems_per_part)).list(),
    :in_order,
    (),
    problems => report.part(problems),
    (edit _nothing, take part) => print(part),
  )

  print(report.ending(unusable_files))
}

// Reading the phrases takes about as long as listing the features, so they're done side by side.
type Prepared = known(Shortcuts, Finder) | listed(Files) | unusable(Unusable)

fn prepare(phrases: cli.File, features: [cli.File]) -> (Shortcuts, Finder, Files) {
  var both = cores.map([false, true], is_listing => {
    {
      if is_listing { return Prepared.listed(inputs.find_features(features)) }

      catalog = inputs.read_catalog(phrases)
      finder = Finder(catalog.phrases)
      Prepared.known(Shortcuts(catalog), finder)
    } catch unusable {
      Prepared.unusable(unusable)
    }
  })

  match take (both.remove(0), both.remove(0)) {
    (:known(shortcuts, finder), :listed(files)) => (shortcuts, finder, files)
    (:unusable(unusable), _) => fail unusable
    (_, :unusable(unusable)) => fail unusable
    else => panic("each job returns its own case")
  }
}

pub type Outcome = passed | unmatched | unusable

pub fn check(phrases: cli.File, features: [cli.File]) -> Outcome {
  (shortcuts, finder, files) = prepare(phrases, features)
  known = shortcuts.catalog.phrases
  Total { found, unusable_files, .. } = cores.fold(
    files.batches(files_per_survey),
    :in_order,
    Total { found: Findings(known.size, files.names.size), seen: Seen(files.names.size) },
    batch => survey_files(shortcuts, files, batch),
    Total.add,
  )

  for unusable in unusable_files { unusable.complain() }
  phrase_file = phrases.text()
  print_report(
    Report { phrases: known, phrase_file, files: files.names, findings: found, finder },
    unusable_files.size,
  )

  if not unusable_files.is_empty() { return :unusable }
  if found.problem_count() == 0 { :passed } else { :unmatched }
}
