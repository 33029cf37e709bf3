// The `expand` command's output: a line of JSON for each scenario.
import ./catalog { Catalog }
import ./expansion
import ./gherkin { Feature, Step }
import ./jsonl
import ./source { Source }
import ./tables { Cell, Columns }
import ./templates { Template }
import ./values { Values }

pub fn each_line<E>(
  catalog: Catalog,
  file: Str,
  source: Source,
  feature: Feature,
  visit: fn([u8]) fails E,
) {
  var lister = Lister { template: Template(), values: Values(), fitting: [], out: [] }
  backgrounds = feature.backgrounds.map(steps => {
    for step in steps { lister.add_step(catalog, source, step, Columns.empty(), []) }
    lister.out.take()
  })

  for outline in feature.outlines {
    for scenario in expansion.scenarios_of(outline) {
      examples = outline.examples[scenario.examples]
      row = examples.row(scenario.row)
      lister.out.clear()
      lister.out.extend(`{"file":"`)
      jsonl.add_escaped(edit lister.out, file)
      lister.out.extend(`","line":`)
      lister.out.extend_number(examples.row_lines[scenario.row], 10)
      lister.out.extend(`,"name":"`)
      name = templates.fill_text(source, outline.name, examples.columns, row)
      jsonl.add_escaped(edit lister.out, name)
      lister.out.extend(`","steps":[`)
      lister.out.extend(backgrounds[0])
      if outline.rule > 0 { lister.out.extend(backgrounds[outline.rule]) }
      for step in outline.steps {
        lister.add_step(catalog, source, step, examples.columns, row)
      }

      if lister.out.ends_with(",") { lister.out.pop() }
      lister.out.extend(`]}`)
      visit(lister.out)
    }
  }
}

type Lister { template: Template, values: Values, fitting: List<Size>, out: List<u8> }

fn Lister.add_step(
  edit self,
  catalog: Catalog,
  source: Source,
  step: Step,
  columns: Columns,
  row: [Cell],
) {
  @template.reduce(source, step.text, columns)
  @template.fill(source, row, edit @values)
  verdict = catalog.judge(@template.wording, @values, edit @fitting)
  jsonl.begin_step(edit @out, step.line, source.slice(step.keyword))
  jsonl.add_wording(edit @out, @template.wording, index => @values.at(index).kind)
  jsonl.add_verdict(edit @out, catalog, verdict, @fitting)
  for index in 0..@values.count() {
    if index > 0 { @out.push(',') }
    jsonl.add_value(edit @out, @values.at(index))
  }

  @out.extend(`]},`)
}
