// Matches every step of a feature, and gathers what needs attention.
import ./catalog { Verdict }
import ./findings { Tally }
import ./gherkin { Feature, Step }
import ./shortcuts { Matcher, Shortcuts }
import ./source { Source, Span }
import ./tables { Examples, Header, Table, once }
import ./templates { Template }
import ./values { Values }

// It's reused from file to file, to keep its memory.
pub type Surveyor {
  matcher: Matcher,
  pub readonly is_used: List<Bool>,  // For each phrase, in all the files so far.
  tally: Tally = Tally(0),
  template: Template = Template(),
  values: Values = Values(),
  fitting: List<Size> = [],
}

pub fn Surveyor.new(shortcuts: Shortcuts) -> Surveyor {
  Surveyor {
    matcher: Matcher(shortcuts),
    is_used: List.filled(shortcuts.catalog.phrases.size, false),
  }
}

// The file that's being surveyed. `examples` has the tables whose cells have been gathered, by
// their columns.
type File { text: [u8], feature: read Feature, examples: Map<Span, Examples> = Map() }

pub simd fn Surveyor.survey(edit self, text: [u8], feature: Feature) -> Tally {
  proved require feature.is_parsed_from(text)

  var file = File { text, feature }
  @tally = Tally(scenarios: feature.tables.rows.size)
  @matcher.begin_file()
  for steps in feature.backgrounds {
    invariant @matcher.sketch.is_of(text, feature.steps)

    @match_steps(edit file, steps, once, feature.tables.header(text, once))
  }

  for outline in feature.outlines {
    invariant @matcher.sketch.is_of(text, feature.steps)

    own_tables = outline.tables.of(feature.tables.list)
    if own_tables.all(table => table.rows.is_empty()) {
      @tally.outlines_without_rows.push(outline.line)
    } else if own_tables is [table] {
      @match_steps(edit file, outline.steps, table, feature.tables.header(text, table))
    } else {
      // Findings are in the order of their steps, and then of their tables.
      headers = own_tables.map(table => feature.tables.header(text, table))
      for step in outline.steps.start..outline.steps.end {
        invariant @matcher.sketch.is_of(text, feature.steps)

        for index, table in own_tables {
          invariant @matcher.sketch.is_of(text, feature.steps)

          @match_steps(edit file, Span { start: step, end: step + 1 }, table, headers[index])
        }
      }
    }
  }

  replace(edit @tally, Tally(0))
}

inline fn Surveyor.match_steps(
  edit self,
  edit file: File,
  steps: Span,
  table: Table,
  header: Header,
) {
  from constants
  proved require @matcher.sketch.is_of(file.text, file.feature.steps)
  claim @matcher.sketch.is_of(file.text, file.feature.steps)

  if steps.is_empty() or table.rows.is_empty() { return }

  @matcher.prepare(file.text, file.feature.steps, steps, header)
  for step in steps.start..steps.end {
    if @matcher.sole_fit(step) is some(id) {
      @is_used[id] = true
      @tally.count(:matched, table.rows.size())
    } else {
      @match_by_catalog(edit file, step, table)
    }
  }
}

simd fn Surveyor.match_by_catalog(edit self, edit file: File, index: Size, table: Table) {
  from constants
  proved require @matcher.sketch.has(index)

  step = file.feature.steps[index]
  verdict = @matcher.judge_by_kinds(index, edit @values, edit @fitting)
    else return @match_each_row(edit file, step, table)

  @count(verdict, table.rows.size())
  if verdict is :matched { return }

  sketch = @matcher.sketch
  @tally.add_problem(step.line, sketch.wording(index).of(sketch.wordings), @values, @fitting)
  if not table.columns.is_empty() {
    for row in table.rows.of(file.feature.tables.rows) { @tally.add_row(row.line) }
  }
}

// The step is reduced once for the whole table, and each row only fills in its values.
fn Surveyor.match_each_row(edit self, edit file: File, step: Step, table: Table) {
  from constants

  source = Source(step.text.text_in(file.text))
  all = file.feature.tables
  if not file.examples.has(table.columns) {
    file.examples[table.columns] = all.examples(file.text, table)
  }

  examples = file.examples[table.columns]
  @template.reduce(source, source.whole(), examples.columns)
  for row in 0..table.rows.size() {
    @template.fill(source, examples.row(row), edit @values)
    verdict = @matcher.shortcuts.catalog.judge(@template.wording, @values, edit @fitting)
    @count(verdict, 1)
    if verdict is :matched { continue }

    @tally.add_problem(step.line, @template.wording, @values, @fitting)
    if not table.columns.is_empty() { @tally.add_row(all.rows[table.rows.start + row].line) }
  }
}

fn Surveyor.count(edit self, verdict: Verdict, rows: Int) {
  @tally.count(verdict, rows)
  for id in @fitting { @is_used[id] = true }
}
