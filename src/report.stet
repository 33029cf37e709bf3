// The `check` command's output, for people to read.
import parallel
import printf
import ./catalog { Catalog, Verdict }
import ./nearest { Finder, Search }
import ./survey { Place, Survey }

type Writer { catalog: read Catalog, phrase_file: Str, out: Text }

pub fn text(catalog: Catalog, phrase_file: Str, survey: Survey, unusable_files: Int) -> Text {
  var writer = Writer { catalog, phrase_file, out: "" }
  writer.add_ambiguous_steps(survey)
  writer.add_unknown_steps(survey)
  writer.add_section("Outlines with no example rows:", survey.outlines_without_rows.map(describe))

  // A phrase may be used only in a file that couldn't be read, and then it mustn't be deleted.
  if unusable_files == 0 {
    writer.add_unused_phrases(survey)
  } else {
    files = unusable_files.with_noun("file", "files")
    writer.add_line("{files} couldn't be checked, so unused phrases aren't listed.")
  }

  writer.add_summary(survey)
  writer.out
}

// Steps and file names come from other people, and mustn't be able to control the terminal.
fn Writer.add_line(edit self, line: Str) { @out.add("{printf.replace_control_chars(line)}\n") }

fn Writer.add_section(edit self, title: Str, lines: [Text]) {
  if lines.is_empty() { return }

  @add_line(title)
  for line in lines { @add_line("  {line}") }
  @add_line("")
}

fn Writer.phrase(self, id: Size) -> Text {
  phrase = @catalog.phrases[id]
  "{@phrase_file}:{phrase.line}: {phrase.text}"
}

fn Writer.add_ambiguous_steps(edit self, survey: Survey) {
  for problem, places in survey.findings {
    if problem.is_unknown() { continue }

    fits = problem.fitting.map(id => "fits {@phrase(id)}")
    @add_section("Ambiguous step: {problem.shape}", fits + places.map(describe))
  }
}

fn Writer.add_unknown_steps(edit self, survey: Survey) {
  unknown = survey.findings.filter((problem, _) => problem.is_unknown()).into_list()
  finder = Finder(@catalog.phrases)
  suggestions = parallel
    .map(unknown.chunks(64).list(), batch => {
      var search = Search(finder)
      batch.map(((problem, _)) => search.nearest(problem.wording, problem.kinds))
    })
    .flatten()

  for index, (problem, places) in unknown {
    var lines = places.map(describe)
    if suggestions[index] is some(id) { lines.insert(0, "nearest {@phrase(id)}") }
    @add_section("Unknown step: {problem.shape}", lines)
  }
}

fn Writer.add_unused_phrases(edit self, survey: Survey) {
  var unused = List<Text>()
  for id, is_used in survey.is_used {
    if not is_used { unused.push(@phrase(id)) }
  }

  @add_section("Unused phrases:", unused)
}

fn Writer.add_summary(edit self, survey: Survey) {
  files = survey.files.with_noun("file", "files")
  scenarios = survey.scenarios.with_noun("scenario", "scenarios")
  steps = [Verdict.matched, :unknown, :ambiguous].map(
    verdict => "{survey.steps(verdict).with_commas()} {verdict.name}"
  )
  @add_line("{scenarios} in {files}. Steps: {steps.join(", ")}.")
}

fn describe(place: Place) -> Text {
  at = "at {place.file}:{place.line}"
  match place.rows {
    [] => at
    [line] => "{at}, with the row on line {line}"
    else => "{at}, with the rows on lines {as_ranges(place.rows)}"
  }
}

fn as_ranges(lines: [Int]) -> Text {
  var ranges = List<Text>(), first = 0
  for index, line in lines {
    if lines.get(index + 1) == line + 1 { continue }

    ranges.push(if index == first { "{line}" } else { "{lines[first]}-{line}" })
    first = index + 1
  }

  ranges.join(", ")
}

expect as_ranges([3, 4, 5, 7, 9, 10]) == "3-5, 7, 9-10"
