// Runs `check` on all cores. They survey runs of files, and then write parts of the report.
import cli
import cores
import ./complaints { Unusable }
import ./feature_files { Files }
import ./file_names { FileNames }
import ./findings { Findings, Tally }
import ./inputs { Reader }
import ./nearest { Finder }
import ./output { print }
import ./report { Report }
import ./shortcuts { Shortcuts }
import ./source { Span }
import ./survey { Surveyor }

const files_per_survey = 64

type FileResult = checked(Tally) | refused(Unusable)

data SurveyedFile { index: Size, result: FileResult }

data Surveyed { files: List<SurveyedFile>, is_used: List<Bool> }

// Every survey's tally has been kept, and so has every phrase that it marked.
spec fn keeps_surveys(files: [SurveyedFile], is_used: [Bool]) -> Bool {
  every Surveyor.survey(surveyor, _, _) returned tally {
    findings.has_marks(is_used, surveyor.is_used)
      and any file in files { file.result == :checked(tally) }
  }
}

fn survey_files(shortcuts: Shortcuts, files: Files, batch: Span) -> Surveyed {
  claim keeps_surveys(result.files, result.is_used)

  // It has an entry for each file of the batch.
  claim result.files.map(file => Int(file.index)) == range_list(batch.start, batch.end)

  var reader = Reader(), surveyor = Surveyor(shortcuts), surveyed = List<SurveyedFile>()
  for index in batch.start..batch.end {
    file_result: FileResult = match reader.read(shortcuts.catalog, files, index) {
      some(unusable) => :refused(unusable)
      none => :checked(surveyor.survey(reader.document.bytes, reader.feature))
    }

    surveyed.push(SurveyedFile { index, result: file_result })
  }

  Surveyed { files: surveyed, is_used: surveyor.is_used }
}

data Total { found: Findings, unusable_files: List<Unusable> = [] }

spec fn Total.has_file(self, file: SurveyedFile) -> Bool {
  match file.result {
    :checked(tally) => @found.has_problems_of(tally)
    :refused(unusable) => @unusable_files.has(unusable)
  }
}

fn Total.add(edit self, take batch: Surveyed) {
  claim @found.extends(old @found) and @found.has_used(batch.is_used)

  // Every file's problems are kept, or else the complaint about it.
  claim every file in batch.files { @has_file(file) }

  @found.mark_used(batch.is_used)
  for position, file in batch.files {
    // Adding a file loses nothing of the ones before it.
    invariant every done in batch.files[..position] { @has_file(done) }

    match file.result {
      :checked(tally) => @found.add(file.index, tally)
      :refused(unusable) => @unusable_files.push(unusable)
    }
  }
}

const problems_per_part = 128

fn print_report(report: Report, unusable_files: Int) {
  order = report.order()
  cores.fold(
    order.chunks(min(1 + order.size / 16, problems_per_part)).list(),
    :in_order,
    (),
    problems => report.part(problems),
    (edit _nothing, take part) => print(part),
  )

  print(report.ending(unusable_files))
}

// Reading the phrases takes about as long as listing the features, so they're done side by side.
type Prepared = known(Shortcuts, Finder) | listed(FileNames) | unusable(Unusable)

fn prepare(phrases: cli.File, features: [cli.File]) -> (Shortcuts, Finder, Files) {
  var both = cores.map([false, true], is_listing => {
    {
      if is_listing { return Prepared.listed(file_names.find(features)) }

      catalog = inputs.read_catalog(phrases)
      finder = Finder(catalog.phrases.forms)
      Prepared.known(Shortcuts(catalog), finder)
    } catch unusable {
      Prepared.unusable(unusable)
    }
  })

  match take (both.remove(0), both.remove(0)) {
    (:known(shortcuts, finder), :listed(names)) => (shortcuts, finder, Files(names))
    (:unusable(unusable), _) => fail unusable
    (_, :unusable(unusable)) => fail unusable
    else => panic("each job returns its own case")
  }
}

pub type Outcome = passed | unmatched | unusable

pub fn check(phrases: cli.File, features: [cli.File]) -> Outcome {
  // It only passes if the report that it printed has no problem, and no file was left out.
  claim if succeeds {
    any print_report(report, unusable_files) returned _ {
      (result is :passed) == (report.findings.problem_count() == 0 and unusable_files == 0)
    }
  }

  (shortcuts, finder, files) = prepare(phrases, features)
  known = shortcuts.catalog.phrases
  Total { found, unusable_files } = cores.fold(
    file_names.batches(files.count(), files_per_survey),
    :in_order,
    Total { found: Findings(known.list.size, files.count()) },
    batch => survey_files(shortcuts, files, batch),
    Total.add,
  )

  for unusable in unusable_files { unusable.complain() }
  (phrase_file, names) = (phrases.text(), files.names())
  print_report(
    Report { phrases: known, phrase_file, files: names, findings: found, finder },
    unusable_files.size,
  )

  if not unusable_files.is_empty() { return :unusable }
  if found.problem_count() == 0 { :passed } else { :unmatched }
}
