// The `expand` command's output: a line of JSON for each scenario.
import ./catalog { Catalog }
import ./expansion
import ./gherkin { Feature, Step }
import ./jsonl
import ./source { Source }
import ./tables { Cell, Columns }
import ./templates { Template }
import ./values { Values }

pub fn each_line<E>(
  catalog: Catalog,
  file: Str,
  text: [u8],
  feature: Feature,
  visit: fn([u8]) fails E,
) {
  var lister = Lister { template: Template(), values: Values(), fitting: [], out: [] }
  backgrounds = feature.backgrounds.map(steps => {
    for step in steps.of(feature.steps) {
      lister.add_step(catalog, text, step, Columns.empty(), [])
    }

    lister.out.take()
  })

  for outline in feature.outlines {
    own_tables = outline.tables.of(feature.tables.list)
    gathered = own_tables.map(table => feature.tables.examples(text, table))
    title = Source(outline.name.text_in(text))
    for scenario in expansion.scenarios_of(own_tables) {
      rows = own_tables[scenario.examples].rows.of(feature.tables.rows)
      examples = gathered[scenario.examples]
      row = examples.row(scenario.row)
      lister.out.clear()
      lister.out.extend(`{"file":"`)
      jsonl.add_escaped(edit lister.out, file)
      lister.out.extend(`","line":`)
      lister.out.extend_number(rows[scenario.row].line, 10)
      lister.out.extend(`,"name":"`)
      name = templates.fill_text(title, title.whole(), examples.columns, row)
      jsonl.add_escaped(edit lister.out, name)
      lister.out.extend(`","steps":[`)
      lister.out.extend(backgrounds[0])
      if outline.rule > 0 { lister.out.extend(backgrounds[outline.rule]) }
      for step in outline.steps.of(feature.steps) {
        lister.add_step(catalog, text, step, examples.columns, row)
      }

      if lister.out.ends_with(",") { lister.out.pop() }
      lister.out.extend(`]}`)
      visit(lister.out)
    }
  }
}

type Lister { template: Template, values: Values, fitting: List<Size>, out: List<u8> }

fn Lister.add_step(
  edit self,
  catalog: Catalog,
  text: [u8],
  step: Step,
  columns: Columns,
  row: [Cell],
) {
  source = Source(step.text.text_in(text))
  @template.reduce(source, source.whole(), columns)
  @template.fill(source, row, edit @values)
  verdict = catalog.judge(@template.wording, @values, edit @fitting)
  jsonl.begin_step(edit @out, step.line, step.keyword.of(text))
  templates.add_shape(
    edit @out,
    @template.wording,
    index => @values.at(index).kind,
    jsonl.add_escaped,
  )
  jsonl.add_verdict(edit @out, catalog, verdict, @fitting)
  for index in 0..@values.count() {
    if index > 0 { @out.push(',') }
    jsonl.add_value(edit @out, @values.at(index))
  }

  @out.extend(`]},`)
}
