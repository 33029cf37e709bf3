// Matches every step of a feature, and gathers what needs attention.
import ./catalog { Catalog, Verdict }
import ./expansion
import ./gherkin { Feature, Step }
import ./source { Source }
import ./tables { Table }
import ./templates { Template }
import ./values { Kind, Values }

// An unknown or ambiguous step. Steps with the same problem are reported together.
pub data Problem { wording: List<u8>, kinds: List<Kind>, shape: Text, fitting: List<Size> }

pub fn Problem.is_unknown(self) -> Bool { @fitting.is_empty() }

// `rows` has the lines of the example rows in which the step has the problem.
pub data Place { file: Text, line: Int, rows: List<Int> }

pub type Survey {
  pub readonly files: Int = 0,
  pub readonly scenarios: Int = 0,
  steps_by_verdict: [Int; 3] = [0; 3],
  pub readonly is_used: List<Bool>,  // For each phrase.
  pub readonly findings: Map<Problem, List<Place>> = Map(),
  pub readonly outlines_without_rows: List<Place> = [],
}

pub fn Survey.empty(catalog: Catalog) -> Survey {
  Survey { is_used: List.filled(catalog.phrases.size, false) }
}

pub fn Survey.steps(self, verdict: Verdict) -> Int { @steps_by_verdict[Int(verdict)] }

pub fn Survey.passes(self) -> Bool { @findings.is_empty() }

pub fn Survey.of(catalog: Catalog, file: Str, source: Source, feature: Feature) -> Survey {
  var surveyor = Surveyor { catalog, file, source, survey: Survey.empty(catalog) }
  surveyor.survey.files = 1

  // A background is the same in every scenario, so it's matched only once.
  for background in feature.backgrounds {
    for step in background { surveyor.match_rows(step, Table.single_row(step.line)) }
  }

  for outline in feature.outlines {
    scenarios = expansion.scenarios_of(outline).size
    surveyor.survey.scenarios += scenarios
    if scenarios == 0 {
      surveyor.survey.outlines_without_rows.push(Place { file, line: outline.line, rows: [] })
    }

    for step in outline.steps {
      for examples in outline.examples { surveyor.match_rows(step, examples) }
    }
  }

  surveyor.survey
}

pub fn Survey.merge(edit self, take later: Survey) {
  @files += later.files
  @scenarios += later.scenarios
  for verdict, count in later.steps_by_verdict { @steps_by_verdict[verdict] += count }
  for id, is_used in later.is_used { @is_used[id] |= is_used }
  @outlines_without_rows.append(take later.outlines_without_rows)
  for (problem, places) in (take later.findings).into_list() {
    @findings.get_or_insert(problem, []).append(places)
  }
}

type Surveyor {
  catalog: read Catalog,
  file: Str,
  source: read Source,
  survey: Survey,
  template: Template = Template(),
  values: Values = Values(),
  fitting: List<Size> = [],
}

// The step is reduced once for the whole table, and each row only fills in its values.
fn Surveyor.match_rows(edit self, step: Step, examples: Table) {
  @template.reduce(@source, step.text, examples.columns)
  for index, row_line in examples.row_lines {
    @template.fill(@source, examples.row(index), edit @values)
    verdict = @catalog.judge(@template.wording, @values, edit @fitting)
    @survey.steps_by_verdict[Int(verdict)] += 1
    for id in @fitting { @survey.is_used[id] = true }
    if verdict is not :matched {
      @record_problem(step.line, if examples.columns.is_empty() { none } else { row_line })
    }
  }
}

fn Surveyor.record_problem(edit self, line: Int, row_line: Int?) {
  problem = Problem {
    wording: @template.wording,
    kinds: @values.kinds(),
    shape: @template.shape(@values),
    fitting: @fitting,
  }

  edit places = @survey.findings.get_or_insert(problem, [])
  if places.last()?.line != line { places.push(Place { file: @file, line, rows: [] }) }
  if row_line is some(row) { places[places.size - 1].rows.push(row) }
}
