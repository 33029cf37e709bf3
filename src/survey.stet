// Matches every step of a feature, and gathers what needs attention.
import ./catalog { Catalog, Verdict }
import ./gherkin { Feature, Step }
import ./source { Source }
import ./tables { Columns, Examples, Table }
import ./templates { Template }
import ./values { Kind, Values }

// An unknown or ambiguous step. Steps with the same problem are reported together.
pub data Problem { wording: List<u8>, kinds: List<Kind>, shape: Text, fitting: List<Size> }

pub fn Problem.is_unknown(self) -> Bool { @fitting.is_empty() }

// `rows` has the lines of the example rows in which the step has the problem.
pub data Place { file: Text, line: Int, rows: List<Int> }

pub type Survey {
  pub readonly files: Int = 0,
  pub readonly scenarios: Int = 0,
  steps_by_verdict: [Int; 3] = [0; 3],
  pub readonly is_used: List<Bool>,  // For each phrase.
  pub readonly findings: Map<Problem, List<Place>> = Map(),
  pub readonly outlines_without_rows: List<Place> = [],
}

pub fn Survey.empty(catalog: Catalog) -> Survey {
  Survey { is_used: List.filled(catalog.phrases.size, false) }
}

pub fn Survey.steps(self, verdict: Verdict) -> Int { @steps_by_verdict[Int(verdict)] }

pub fn Survey.passes(self) -> Bool { @findings.is_empty() }

pub fn Survey.of(catalog: Catalog, file: Str, text: [u8], feature: Feature) -> Survey {
  var surveyor = Surveyor { catalog, file, text, feature, survey: Survey.empty(catalog) }
  surveyor.survey.files = 1

  // A background is the same in every scenario, so it's matched only once.
  for background in feature.backgrounds {
    for step in background.of(feature.steps) { surveyor.match_once(step) }
  }

  for outline in feature.outlines {
    own_tables = outline.tables.of(feature.tables.list)
    scenarios = own_tables.sum(table => table.rows.size())
    surveyor.survey.scenarios += scenarios
    if scenarios == 0 {
      surveyor.survey.outlines_without_rows.push(Place { file, line: outline.line, rows: [] })
    }

    examples = own_tables.map(table => feature.tables.examples(text, table))
    for step in outline.steps.of(feature.steps) {
      for index, table in own_tables { surveyor.match_rows(step, table, examples[index]) }
    }
  }

  surveyor.survey
}

pub fn Survey.merge(edit self, take later: Survey) {
  @files += later.files
  @scenarios += later.scenarios
  for verdict, count in later.steps_by_verdict { @steps_by_verdict[verdict] += count }
  for id, is_used in later.is_used { @is_used[id] |= is_used }
  @outlines_without_rows.append(take later.outlines_without_rows)
  for (problem, places) in (take later.findings).into_list() {
    @findings.get_or_insert(problem, []).append(places)
  }
}

type Surveyor {
  catalog: read Catalog,
  file: Str,
  text: [u8],
  feature: read Feature,
  survey: Survey,
  template: Template = Template(),
  values: Values = Values(),
  fitting: List<Size> = [],
}

fn Surveyor.match_once(edit self, step: Step) {
  source = Source(step.text.text_in(@text))
  @template.reduce(source, source.whole(), Columns.empty())
  @template.fill(source, [], edit @values)
  @judge(step.line, none)
}

// The step is reduced once for the whole table, and each row only fills in its values.
fn Surveyor.match_rows(edit self, step: Step, table: Table, examples: Examples) {
  source = Source(step.text.text_in(@text))
  @template.reduce(source, source.whole(), examples.columns)
  for index in 0..table.rows.size() {
    @template.fill(source, examples.row(index), edit @values)
    row = @feature.tables.rows[table.rows.start + index]
    @judge(step.line, if table.columns.is_empty() { none } else { row.line })
  }
}

fn Surveyor.judge(edit self, line: Int, row_line: Int?) {
  verdict = @catalog.judge(@template.wording, @values, edit @fitting)
  @survey.steps_by_verdict[Int(verdict)] += 1
  for id in @fitting { @survey.is_used[id] = true }
  if verdict is not :matched { @record_problem(line, row_line) }
}

fn Surveyor.record_problem(edit self, line: Int, row_line: Int?) {
  problem = Problem {
    wording: @template.wording,
    kinds: @values.kinds(),
    shape: @template.shape(@values),
    fitting: @fitting,
  }

  edit places = @survey.findings.get_or_insert(problem, [])
  if places.last()?.line != line { places.push(Place { file: @file, line, rows: [] }) }
  if row_line is some(row) { places[places.size - 1].rows.push(row) }
}
