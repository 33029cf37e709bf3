// Matches every step of a feature, and gathers what needs attention.
part proofs/survey

import ./catalog { Catalog, Verdict }
import ./counting { Counts }
import ./findings { Finding, Tally, packing_of }
import ./gherkin { Feature, Outline, Step }
import ./outlines
import ./shortcuts { Matcher, Shortcuts }
import ./sketch { Sketch }
import ./source { Source, Span }
import ./tables { Examples, Header, Table }
import ./templates { Template }
import ./values { Values }

// It's reused from file to file, to keep its memory.
pub type Surveyor {
  matcher: Matcher,
  pub readonly is_used: List<Bool>,  // For each phrase, in all the files so far.
  tally: Tally = Tally(),
  template: Template = Template(),
  values: Values = Values(),
  fitting: List<Size> = [],
}

pub fn Surveyor.new(shortcuts: Shortcuts) -> Surveyor {
  Surveyor {
    matcher: Matcher(shortcuts),
    is_used: List.filled(shortcuts.catalog.phrases.list.size, false),
  }
}

// The file that's being surveyed. `examples` has the tables whose cells have been gathered.
type File { text: [u8], feature: read Feature, examples: Map<Table, Examples> = Map() }
  claim every table, examples in @examples { @feature.tables.has_examples(@text, table, examples) }

// What has been found so far in one file.
pub spec data Notes {
  catalog: Catalog,
  text: [u8],
  feature: Feature,
  is_used: [Bool],
  tally: Tally,
} where text.size <= Size.max_items()

spec fn Surveyor.notes(self, file: File) -> Notes {
  Notes {
    catalog: @matcher.shortcuts.catalog,
    text: file.text,
    feature: file.feature,
    is_used: @is_used,
    tally: @tally,
  }
}

// Every phrase that the step fits is marked as used. Unless there's exactly one, the step is listed
// with them all, at its line and its row's. Only a draft's step may fit none and not be listed.
spec fn Notes.has_verdict(
  self,
  wording: [u8],
  values: Values,
  line: Int,
  table: Table,
  row: Int,
) -> Bool {
  fitting = @catalog.all_fitting(wording, values)
  finding = Finding { wording, kinds: values.kind_list(), fitting }
  (every id in fitting { @is_used.get(id) == true })
    and (fitting.size == 1
      or (fitting.is_empty() and table.is_draft)
      or @tally.lists(packing_of(finding), line, shown_line(@feature, table, row)))
}

spec fn shown_line(feature: Feature, table: Table, row: Int) -> Int? {
  if table.columns.is_empty() { none } else { feature.tables.rows.get(row)?.line }
}

// It has the verdict on the wording and the values that the plain tokenizer gives a step in a row.
spec fn Notes.has_row(self, step: Step, table: Table, row: Int) -> Bool {
  tokens = step.tokens(@text, @feature.tables.names_of(@text, table))
  every values: Values {
    if tokens.has_values(@feature.tables.cells(@text, table, row), values) {
      @has_verdict(tokens.wording, values, step.line, table, row)
    }
  }
}

spec fn Notes.has_step(self, index: Int, table: Table) -> Bool {
  opaque

  every row in table.rows.start..table.rows.end {
    @feature.steps.get(index) is some(step) and @has_row(step, table, row)
  }
}

spec fn Notes.has_steps(self, steps: Span, table: Table) -> Bool {
  every index in steps.start..steps.end { @has_step(index, table) }
}

spec fn Notes.has_outline(self, outline: Outline) -> Bool {
  every index in outline.tables.start..outline.tables.end {
    @feature.tables.list.get(index) is some(table) and @has_steps(outline.steps, table)
  }
}

// It has every background's steps, and every outline's in each of its rows.
pub spec fn Notes.are_complete(self) -> Bool {
  (every background in @feature.backgrounds { @has_steps(background.steps, background.table()) })
    and every outline in @feature.outlines { @has_outline(outline) }
}

pub simd fn Surveyor.survey(edit self, text: [u8], feature: Feature) -> Tally {
  proved require feature.is_parsed_from(text)
  claim Notes {
    catalog: @matcher.shortcuts.catalog,
    text,
    feature,
    is_used: @is_used,
    tally: result,
  }.are_complete()

  claim findings.has_marks(@is_used, old @is_used)

  // It counts one scenario or one draft for each row of each outline.
  claim result.counts.scenarios + result.counts.drafts
    == outlines.scenario_count(feature, feature.outlines.size)
  claim result.counts.drafts
    == outlines.row_count(feature.tables.list.filter(table => table.is_draft))

  var file = File { text, feature }
  drafts = feature.tables.list.sum(table => if table.is_draft { table.rows.size() } else { 0 })
  @tally = Tally(Counts(scenarios: feature.tables.rows.size - drafts, drafts: drafts))
  @matcher.begin_file()
  for index, background in feature.backgrounds {
    invariant every done in feature.backgrounds[..index] {
      @notes(file).has_steps(done.steps, done.table())
    }

    table = background.table()
    @match_steps(edit file, background.steps, table, feature.tables.header(text, table))
  }

  spec with_backgrounds = @notes(file)
  for index, outline in feature.outlines {
    invariant @matcher.sketch.is_of(text, feature.steps) and @notes(file).extend(with_backgrounds)
    invariant every done in feature.outlines[..index] { @notes(file).has_outline(done) }

    @match_outline(edit file, outline)
  }

  proof outlines.counts_each_row(feature, feature.outlines.size)
  replace(edit @tally, Tally())
}

inline fn Surveyor.match_outline(edit self, edit file: File, outline: Outline) {
  from constants
  spec first = (old self).notes(old file)
  proved require @matcher.sketch.is_of(file.text, file.feature.steps)
    and file.feature.is_parsed_from(file.text)
  claim @goes_on_from(first, file) and @notes(file).has_outline(outline)

  text = file.text
  all = file.feature.tables
  own_tables = outline.tables.of(all.list)
  if own_tables is [table] {
    @match_steps(edit file, outline.steps, table, all.header(text, table))
  } else {
    // Findings are in the order of their steps, and then of their tables.
    headers = own_tables.map(table => all.header(text, table))
    for step in outline.steps.start..outline.steps.end {
      invariant @goes_on_from(first, file)
      invariant every table in own_tables {
        @notes(file).has_steps(Span { ..outline.steps, end: step }, table)
      }

      spec earlier = @notes(file)
      for index, table in own_tables {
        invariant @goes_on_from(earlier, file)
        invariant every done in own_tables[..index] { @notes(file).has_step(step, done) }

        @match_steps(edit file, Span { start: step, end: step + 1 }, table, headers[index])
      }
    }
  }
}

inline fn Surveyor.match_steps(
  edit self,
  edit file: File,
  steps: Span,
  table: Table,
  header: Header,
) {
  from constants
  spec first = (old self).notes(old file)
  proved require @matcher.sketch.is_of(file.text, file.feature.steps)
  proved require file.feature.tables.has_kinds(file.text, table)
    and file.feature.tables.has_header(file.text, table, header)
  claim @goes_on_from(first, file) and @notes(file).has_steps(steps, table)

  // Nothing but an ambiguous step is listed for a draft, and its steps stay out of the main counts.
  claim before Tally.add_problem(_, _, _, _, fitting) { fitting.size > 1 or not table.is_draft }
  claim before Counts.add_steps(_, _, is_draft, _) { is_draft == table.is_draft }

  if steps.is_empty() or table.rows.is_empty() { return }

  @matcher.prepare(file.text, file.feature.steps, steps, header)
  for step in steps.start..steps.end {
    invariant @notes(file).extend(first)
      and @notes(file).has_steps(Span { ..steps, end: step }, table)

    spec earlier = @notes(file)
    proof sketch_stands_for_rows(
      @matcher.sketch, file.text, file.feature, steps, header, step, table,
    )
    if @matcher.sole_fit(step) is some(form) {
      @is_used[@matcher.phrase_of(form)] = true
      @tally.counts.add_steps(:matched, table.is_draft, table.rows.size())
      prove @notes(file).extend(earlier)
      proof one_verdict_settles_rows(@notes(file), @matcher.sketch, step, table)
    } else {
      @match_by_catalog(edit file, step, table)
    }
  }
}

simd fn Surveyor.match_by_catalog(edit self, edit file: File, index: Size, table: Table) {
  from constants
  spec first = (old self).notes(old file)
  proved require @matcher.sketch.has(index) and file.feature.tables.has_kinds(file.text, table)
  proved require stands_for_rows(@matcher.sketch, file.text, file.feature, index, table)
  claim @notes(file).extend(first) and @notes(file).has_step(index, table)

  step = file.feature.steps[index]
  verdict = @matcher.judge_by_kinds(index, edit @values, edit @fitting)?.verdict
    else return @match_each_row(edit file, step, table)

  @count(verdict, table, table.rows.size())
  if is_problem(verdict, table.is_draft) {
    sketch = @matcher.sketch
    @tally.add_problem(step.line, sketch.wording(index).of(sketch.wordings), @values, @fitting)
    add_rows(edit @tally, file.feature, table, table.rows)
  }

  proof one_verdict_settles_rows(@notes(file), @matcher.sketch, index, table)
}

// The step is reduced once for the whole table, and each row only fills in its values.
fn Surveyor.match_each_row(edit self, edit file: File, step: Step, table: Table) {
  from constants
  spec first = (old self).notes(old file)
  proved require file.feature.tables.has_kinds(file.text, table)
  claim @notes(file).extend(first)
  claim every row in table.rows.start..table.rows.end { @notes(file).has_row(step, table, row) }

  source = Source(step.text.text_in(file.text))
  if not file.examples.has(table) {
    file.examples[table] = file.feature.tables.examples(file.text, table)
  }

  examples = file.examples[table]
  @template.reduce(source, source.whole(), examples.columns)
  for row in table.rows.start..table.rows.end {
    invariant @notes(file).extend(first)
    invariant every done in table.rows.start..row { @notes(file).has_row(step, table, done) }

    spec earlier = @notes(file)
    cells = examples.row(row - table.rows.start)
    prove cells == file.feature.tables.cells(file.text, table, row)
    @template.fill(source, cells, edit @values)
    verdict = @matcher.shortcuts.catalog.judge(@template.wording, @values, edit @fitting).verdict
    @count(verdict, table, 1)
    if is_problem(verdict, table.is_draft) {
      @tally.add_problem(step.line, @template.wording, @values, @fitting)
      add_rows(edit @tally, file.feature, table, Span { start: row, end: row + 1 })
    }

    prove @notes(file).extend(earlier)
    proof own_values_settle_row(@notes(file), step, table, row, @values)
  }
}

// A draft's phrases may not have been written yet, but an ambiguous step is always reported.
table is_problem(verdict: Verdict, is_draft: Bool) -> Bool {
  :matched   | _     => false
  :unknown   | true  => false
  :unknown   | false => true
  :ambiguous | _     => true
}

// The phrases that a step fits are in use, even if it's a draft's.
fn Surveyor.count(edit self, verdict: Verdict, table: Table, rows: Int) {
  claim findings.has_marks(@is_used, old @is_used) and @tally.extends(old @tally)
  claim every id in @fitting { @is_used.get(id) == true }

  @tally.counts.add_steps(verdict, table.is_draft, rows)
  for id in @fitting { @is_used[id] = true }
}

// Adds some of a table's rows to the tally's latest problem.
inline fn add_rows(edit tally: Tally, feature: Feature, table: Table, rows: Span) {
  spec latest = (old tally).latest() else ([], 0)
  proved require tally.latest() is not none and tally.lists(latest.0, latest.1, none)
  claim tally.extends(old tally)
  claim every row in rows.start..rows.end {
    tally.lists(latest.0, latest.1, shown_line(feature, table, row))
  }

  if table.columns.is_empty() { return }

  for row in rows.start..rows.end {
    invariant tally.extends(old tally) and tally.latest() == latest

    tally.add_row(feature.tables.rows[row].line)
  }
}
