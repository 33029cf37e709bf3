// Matches every step of a feature, and gathers what needs attention.
import ./catalog { Catalog, Verdict }
import ./gherkin { Feature, Step }
import ./shortcuts { Shortcuts }
import ./sketch { Sketch }
import ./source { Source, Span }
import ./tables { Examples, Header, Table }
import ./templates { Template }
import ./values { Kind, Values }

// An unknown or ambiguous step. Steps with the same problem are reported together.
pub data Problem { wording: List<u8>, kinds: List<Kind>, shape: Text, fitting: List<Size> }

pub fn Problem.is_unknown(self) -> Bool { @fitting.is_empty() }

// `rows` has the lines of the example rows in which the step has the problem.
pub data Place { file: Text, line: Int, rows: List<Int> }

pub type Survey {
  pub readonly files: Int = 0,
  pub readonly scenarios: Int = 0,
  steps_by_verdict: [Int; 3] = [0; 3],
  pub readonly is_used: List<Bool>,  // For each phrase.
  pub readonly findings: Map<Problem, List<Place>> = Map(),
  pub readonly outlines_without_rows: List<Place> = [],
}

pub fn Survey.empty(catalog: Catalog) -> Survey {
  Survey { is_used: List.filled(catalog.phrases.size, false) }
}

pub fn Survey.steps(self, verdict: Verdict) -> Int { @steps_by_verdict[Int(verdict)] }

pub fn Survey.passes(self) -> Bool { @findings.is_empty() }

pub fn Survey.of(shortcuts: Shortcuts, file: Str, text: [u8], feature: Feature) -> Survey {
  var surveyor = Surveyor { shortcuts, survey: Survey.empty(shortcuts.catalog) }
  surveyor.add(file, text, feature)
  surveyor.survey
}

pub fn Survey.merge(edit self, take later: Survey) {
  @files += later.files
  @scenarios += later.scenarios
  for verdict, count in later.steps_by_verdict { @steps_by_verdict[verdict] += count }
  for id, is_used in later.is_used { @is_used[id] |= is_used }
  @outlines_without_rows.append(take later.outlines_without_rows)
  for (problem, places) in (take later.findings).into_list() {
    @findings.get_or_insert(problem, []).append(places)
  }
}

// It's reused from file to file, to keep its memory.
type Surveyor {
  shortcuts: read Shortcuts,
  survey: Survey,
  sketch: Sketch = Sketch(),
  template: Template = Template(),
  values: Values = Values(),
  fitting: List<Size> = [],
}

// The file that's being surveyed. `examples` has the tables whose cells have been gathered, by
// their columns.
type File { name: Str, text: [u8], feature: read Feature, examples: Map<Span, Examples> = Map() }

// A background is the same in every scenario, so it's matched only once.
const once = Table { columns: Span.empty_at(0), rows: Span { start: 0, end: 1 }, first_cell: 0 }

simd fn Surveyor.add(edit self, name: Str, text: [u8], feature: Feature) {
  var file = File { name, text, feature }
  @survey.files += 1
  @survey.scenarios += feature.tables.rows.size
  @sketch.forget()
  for steps in feature.backgrounds {
    @match_steps(edit file, steps, once, feature.tables.header(text, once))
  }

  for outline in feature.outlines {
    own_tables = outline.tables.of(feature.tables.list)
    if own_tables.all(table => table.rows.is_empty()) {
      @survey.outlines_without_rows.push(Place { file: name, line: outline.line, rows: [] })
    } else if own_tables is [table] {
      @match_steps(edit file, outline.steps, table, feature.tables.header(text, table))
    } else {
      // Findings are in the order of their steps, and then of their tables.
      headers = own_tables.map(table => feature.tables.header(text, table))
      for step in outline.steps.start..outline.steps.end {
        for index, table in own_tables {
          @match_steps(edit file, Span { start: step, end: step + 1 }, table, headers[index])
        }
      }
    }
  }
}

inline fn Surveyor.match_steps(
  edit self,
  edit file: File,
  steps: Span,
  table: Table,
  header: Header,
) {
  from constants

  if steps.is_empty() or table.rows.is_empty() { return }

  @sketch.cover(file.text, file.feature.steps, steps)
  @sketch.bind(steps, header)
  for step in steps.start..steps.end {
    if @shortcuts.sole_fit(@sketch, step) is some(id) {
      @survey.is_used[id] = true
      @survey.steps_by_verdict[Int(Verdict.matched)] += table.rows.size()
    } else {
      @match_by_catalog(edit file, step, table)
    }
  }
}

fn Surveyor.match_by_catalog(edit self, edit file: File, index: Size, table: Table) {
  from constants

  step = file.feature.steps[index]
  verdict = @shortcuts.judge_by_kinds(@sketch, index, edit @values, edit @fitting)
    else return @match_each_row(edit file, step, table)

  @count(verdict, table.rows.size())
  if verdict is :matched { return }

  edit lines = @survey.place(
    @sketch.wording(index).of(@sketch.wordings),
    @values,
    @fitting,
    file.name,
    step.line,
  )
  if not table.columns.is_empty() {
    for row in table.rows.of(file.feature.tables.rows) { lines.push(row.line) }
  }
}

// The step is reduced once for the whole table, and each row only fills in its values.
fn Surveyor.match_each_row(edit self, edit file: File, step: Step, table: Table) {
  from constants

  source = Source(step.text.text_in(file.text))
  all = file.feature.tables
  if not file.examples.has(table.columns) {
    file.examples[table.columns] = all.examples(file.text, table)
  }

  examples = file.examples[table.columns]
  @template.reduce(source, source.whole(), examples.columns)
  for row in 0..table.rows.size() {
    @template.fill(source, examples.row(row), edit @values)
    verdict = @shortcuts.catalog.judge(@template.wording, @values, edit @fitting)
    @count(verdict, 1)
    if verdict is :matched { continue }

    edit lines = @survey.place(@template.wording, @values, @fitting, file.name, step.line)
    if not table.columns.is_empty() { lines.push(all.rows[table.rows.start + row].line) }
  }
}

fn Surveyor.count(edit self, verdict: Verdict, rows: Int) {
  @survey.steps_by_verdict[Int(verdict)] += rows
  for id in @fitting { @survey.is_used[id] = true }
}

fn Survey.place(
  edit self,
  wording: [u8],
  values: Values,
  fitting: [Size],
  file: Str,
  line: Int,
) -> edit List<Int> {
  problem = Problem {
    wording,
    kinds: values.kinds(),
    shape: templates.shape(wording, values),
    fitting,
  }

  edit places = @findings.get_or_insert(problem, [])
  if places.last()?.line != line { places.push(Place { file, line, rows: [] }) }
  places[places.size - 1].rows
}
