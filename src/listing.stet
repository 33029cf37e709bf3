// The `expand` command's output: a line of JSON for each scenario.
//
// The scenarios of one table are nearly the same, so their line is planned once, as fixed text with
// gaps. What fills the gaps is written once for each cell, and a row then only copies.
import ./catalog { Catalog }
import ./gherkin { Feature, Outline, Step, tables_before }
import ./jsonl
import ./kind_sets { first_kind }
import ./outlines
import ./shortcuts { Matcher }
import ./source { Source, Span }
import ./tables { Cell, Examples, Table, once, rows_before }
import ./templates { Template }
import ./values { Kind, Value, Values, without_own_quotes }
import ./windows { append_span, window_size }

// A gap takes one of a series of fragments, which has one for each row, or else a step that has to
// be judged in each row.
type Filler = fragments(first: Size) | step(Size)

data Gap { at: Size, filler: Filler }

data VaryingStep { step: Step, source: Source, template: Template }

// The ways to show a cell: as part of a string, or else as a whole value.
table CellStyle | prefix: Str {
  in_string     | ""
  value         | ""
  code          | ""
  amount        | "R$"
  spaced_amount | "R$ "
}

table value_style(currency: [u8], is_code: Bool) -> CellStyle {
  ""    | false => :value
  ""    | true  => :code
  "R$"  | _     => :amount
  "R$ " | _     => :spaced_amount
  _     | _     => panic("a sketch has no other currency")
}

const style_count = CellStyle.all.size

// A longer table is planned again, so that its fragments stay few.
const rows_per_plan = 128

type Lister {
  catalog: read Catalog,
  text: [u8],
  feature: read Feature,
  table: Table = once,
  examples: Examples,
  are_cells_plain: Bool = true,
  fixed: List<u8> = [],
  gaps: List<Gap> = [],
  varying: List<VaryingStep> = [],
  fragments: List<u8> = [],
  bounds: List<Size> = [],                  // Of the fragments.
  series: List<[Size?; style_count]> = [],  // For each column, those that have been written.
  written: List<u8> = [],
  values: Values = Values(),
  fitting: List<Size> = [],
}

// Appends the lines to `out`, and calls `after_line` after each.
pub simd fn add_lines<E>(
  edit matcher: Matcher,
  file: Str,
  text: [u8],
  feature: Feature,
  edit out: List<u8>,
  after_line: fn(edit List<u8>) fails E,
) {
  from constants
  proved require feature.is_parsed_from(text)

  // The nth scenario that's written is that of the file's nth row, and every row has one.
  claim before Lister.add_scenario(lister, row, _) {
    row < lister.table.rows.size()
      and lister.table.rows.start + row == Lister.add_scenario.calls.size
  }

  claim if succeeds { Lister.add_scenario.calls.size == feature.tables.rows.size }

  catalog = matcher.shortcuts.catalog
  var lister = Lister { catalog, text, feature, examples: feature.tables.examples(text, once) }
  var backgrounds = List<List<u8>>(), opening = List<u8>()
  jsonl.begin_scenario(edit opening, file)
  matcher.begin_file()
  for background in feature.backgrounds {
    invariant matcher.sketch.is_of(text, feature.steps)

    var listed = List<u8>()
    lister.begin_plan(once)
    lister.plan_steps(edit matcher, background.steps)
    lister.add_row(0, edit listed)
    backgrounds.push(listed)
  }

  for index, outline in feature.outlines {
    spec done = rows_before(feature.tables.list, tables_before(feature.outlines, index))

    invariant matcher.sketch.is_of(text, feature.steps)
    invariant Lister.add_scenario.calls.size == done

    own_tables = outline.tables.of(feature.tables.list)
    scenarios = outlines.scenarios_of(own_tables)
    proof outlines.rows_add_up(feature.tables, outline.tables.start, outline.tables.end)
    for position, scenario in scenarios {
      invariant matcher.sketch.is_of(text, feature.steps)
      invariant Lister.add_scenario.calls.size == done + position
      invariant if scenarios.get(position - 1) is some(last) {
        is_page_with(lister.table, own_tables[last.examples], last.row)
      }

      proof outlines.rows_add_up(
        feature.tables,
        outline.tables.start,
        outline.tables.start + scenario.examples,
      )
      if scenario.row % rows_per_plan == 0 {
        lister.begin_plan(own_tables[scenario.examples].page(scenario.row, rows_per_plan))
        lister.plan_scenario(edit matcher, outline, opening, backgrounds)
      }

      lister.add_scenario(scenario.row % rows_per_plan, edit out)
      after_line(edit out)
    }
  }
}

spec fn is_page_with(page: Table, table: Table, row: Int) -> Bool {
  page.rows.start + row % rows_per_plan == table.rows.start + row
    and page.rows.end == min(page.rows.start + rows_per_plan, table.rows.end)
}

// A background's plan is written by `add_row` too, so the claims on `add_lines` name this.
inline fn Lister.add_scenario(edit self, row: Size, edit out: List<u8>) { @add_row(row, edit out) }

inline fn Lister.add_row(edit self, row: Size, edit out: List<u8>) {
  var from: Size = 0
  for gap in @gaps {
    out.extend(@fixed[from..gap.at])
    from = gap.at
    match gap.filler {
      :fragments(first) => append_span(edit out, @fragments, Span {
        start: @bounds[first + row],
        end: @bounds[first + row + 1],
      })
      :step(index) => {
        varying = @varying[index]
        varying.template.fill(varying.source, @examples.row(row), edit @values)
        varying.add_to(edit out, @catalog, @text, @values, edit @fitting)
      }
    }
  }

  out.extend(@fixed[from..])
}

fn VaryingStep.add_to(
  self,
  edit out: List<u8>,
  catalog: Catalog,
  text: [u8],
  values: Values,
  edit fitting: List<Size>,
) {
  judgment = catalog.judge(@template.wording, values, edit fitting)
  jsonl.begin_step(edit out, @step.line, @step.keyword.of(text))
  templates.add_shape(edit out, @template.wording, hole => values.at(hole).kind, jsonl.add_escaped)
  jsonl.add_verdict(edit out, catalog, judgment.verdict, fitting)
  for hole in 0..values.count() {
    jsonl.begin_item(edit out, hole)
    value = values.at(hole)
    jsonl.add_value(edit out, value, stands_for_code(value.kind, catalog, judgment.form, hole))
  }

  jsonl.end_step(edit out, catalog.phrases, judgment.form)
}

// Whether a value is an integer that fills a {código} slot, in its step's deciding form.
inline fn stands_for_code(kind: Kind, catalog: Catalog, form: Size?, hole: Int) -> Bool {
  kind is :integer and form is some(id) and catalog.phrases.forms[id].slots[hole] is :of_kind(:code)
}

simd fn Lister.begin_plan(edit self, table: Table) {
  @table = table
  @examples = @feature.tables.examples(@text, table)
  if not table.columns.is_empty() {
    rows = table.rows.of(@feature.tables.rows)
    @are_cells_plain =
      jsonl.is_plain(@text, Span { start: rows[0].text.start, end: rows[rows.size - 1].text.end })
  }

  @fixed.clear()
  @gaps.clear()
  @varying.clear()
  @fragments.clear()
  @bounds.clear()
  @bounds.push(0)
  @series.clear()
  @series.grow_to(table.columns.size(), [none; style_count])
}

inline fn Lister.add_gap(edit self, filler: Filler) { @gaps.push(Gap { at: @fixed.size, filler }) }

fn Lister.plan_scenario(
  edit self,
  edit matcher: Matcher,
  outline: Outline,
  opening: [u8],
  backgrounds: [List<u8>],
) {
  from constants
  proved require matcher.sketch.is_of(@text, @feature.steps)
  claim matcher.sketch.is_of(@text, @feature.steps)

  @fixed.extend(opening)
  @add_gap(:fragments(@bounds.size - 1))
  for row in @table.rows.of(@feature.tables.rows) {
    @fragments.extend_number(row.line, 10)
    @bounds.push(@fragments.size)
  }

  jsonl.begin_name(edit @fixed)
  @plan_text(outline.name.of(@text))
  jsonl.begin_steps(edit @fixed)
  @fixed.extend(backgrounds[0])
  if outline.rule > 0 { @fixed.extend(backgrounds[outline.rule]) }
  @plan_steps(edit matcher, outline.steps)
  jsonl.end_scenario(edit @fixed, @table.is_draft)
  @fragments.grow_by(window_size, 0)
}

simd fn Lister.plan_steps(edit self, edit matcher: Matcher, steps: Span) {
  from constants
  proved require matcher.sketch.is_of(@text, @feature.steps)
  claim matcher.sketch.is_of(@text, @feature.steps)

  if steps.is_empty() { return }

  matcher.prepare(@text, @feature.steps, steps, @feature.tables.header(@text, @table))
  for index in steps.start..steps.end {
    if not @plan_uniform_step(matcher, index) { @plan_varying_step(@feature.steps[index]) }
    jsonl.after_step(edit @fixed)
  }
}

fn Lister.plan_varying_step(edit self, step: Step) {
  var varying = VaryingStep { step, source: Source(step.text.text_in(@text)), template: Template() }
  varying.template.reduce(varying.source, varying.source.whole(), @examples.columns)
  @add_gap(:step(@varying.size))
  @varying.push(varying)
}

// Returns false, and plans nothing, if the step's kinds or verdict could differ between rows.
inline fn Lister.plan_uniform_step(edit self, matcher: Matcher, index: Size) -> Bool {
  from constants
  proved require matcher.sketch.has(index)

  judgment = matcher.judge_by_kinds(index, edit @values, edit @fitting) else return false
  for id in @fitting { @catalog.phrases.list.prefetch(id) }
  if judgment.form is some(id) { @catalog.phrases.forms.prefetch(id) }
  step = @feature.steps[index]
  sketch = matcher.sketch
  holes = sketch.holes(index)
  jsonl.begin_step(edit @fixed, step.line, step.keyword.of(@text))
  jsonl.add_shape(
    edit @fixed,
    sketch.wordings,
    sketch.wording(index),
    hole => first_kind(sketch.kinds[holes.start + hole]),
  )
  jsonl.add_verdict(edit @fixed, @catalog, judgment.verdict, @fitting)
  for hole in holes.start..holes.end {
    jsonl.begin_item(edit @fixed, hole - holes.start)
    kind = first_kind(sketch.kinds[hole])
    is_code = stands_for_code(kind, @catalog, judgment.form, hole - holes.start)
    match sketch.filling(hole) {
      :figure(written) => jsonl.add_plain_value(edit @fixed, kind, "", written, is_code)
      :quoted(written) => @plan_quoted_value(written)
      :cell(currency, column) => @plan_cells(column, value_style(currency, is_code), kind)
    }
  }

  jsonl.end_step(edit @fixed, @catalog.phrases, judgment.form)
  true
}

inline fn Lister.plan_quoted_value(edit self, written: [u8]) {
  from constants

  jsonl.begin_value(edit @fixed, :text)
  @plan_text(written)
  jsonl.begin_lifted(edit @fixed)
  @plan_text(written)
  jsonl.end_value(edit @fixed)
}

// Plans the inside of a string, with its placeholders filled.
simd fn Lister.plan_text(edit self, text: [u8]) {
  from constants

  var rest = text
  while @examples.columns.first_placeholder(rest) is some((start, placeholder)) {
    jsonl.add_escaped(edit @fixed, rest[..start])
    @plan_cells(placeholder.column, :in_string, :text)
    rest = rest[placeholder.end..]
  }

  jsonl.add_escaped(edit @fixed, rest)
}

// Leaves a gap for a column's cells. `kind` is the one that they all have in this style.
simd fn Lister.plan_cells(edit self, column: Size, style: CellStyle, kind: Kind) {
  from constants

  if @series[column][Int(style)] is some(first) { return @add_gap(:fragments(first)) }

  @series[column][Int(style)] = @bounds.size - 1
  @add_gap(:fragments(@bounds.size - 1))
  prefix = style.prefix
  for row in 0..@table.rows.size() {
    cell = @examples.row(row)[column]
    if not @are_cells_plain {
      @add_any_cell(cell, style, kind)
    } else if style is :in_string {
      @fragments.extend(cell.raw)
    } else {
      jsonl.add_plain_value(edit @fragments, kind, prefix, cell.raw, is_code: style is :code)
    }

    @bounds.push(@fragments.size)
  }
}

fn Lister.add_any_cell(edit self, cell: Cell, style: CellStyle, kind: Kind) {
  from constants

  @written.clear()
  @written.extend(style.prefix)
  cell.add_to(edit @written)
  if style is :in_string { return jsonl.add_escaped(edit @fragments, @written) }

  value = Value { kind, written: without_own_quotes(@written) }
  jsonl.add_value(edit @fragments, value, is_code: style is :code)
}
