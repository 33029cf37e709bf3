// The `expand` command's output: a line of JSON for each scenario.
import json { Json }
import ./catalog { Catalog, Verdict }
import ./expansion
import ./gherkin { Feature, Step }
import ./source { Source }
import ./tables { Cell, Columns }
import ./templates { Template }
import ./values { Values }

data ListedScenario is Json { file: Text, line: Int, name: Text, steps: List<ListedStep> }

data ListedStep {
  line: Int,
  keyword: Text,
  wording: Text,
  verdict: Verdict,
  phrases: List<Int>,  // Their lines in the file of phrases.
  values: List<ListedValue>,
}

// A number is in a string, so that its reader doesn't round it.
data ListedValue { kind: Text, written: Text, value: Text }

pub fn each_line<E>(
  catalog: Catalog,
  file: Str,
  source: Source,
  feature: Feature,
  visit: fn(Str) fails E,
) {
  var lister = Lister { template: Template(), values: Values(), fitting: [] }
  backgrounds = feature.backgrounds.map(steps => {
    steps.map(step => lister.list(catalog, source, step, Columns.empty(), []))
  })

  for outline in feature.outlines {
    for scenario in expansion.scenarios_of(outline) {
      examples = outline.examples[scenario.examples]
      row = examples.row(scenario.row)
      var steps = copy backgrounds[0]
      if outline.rule > 0 { steps.extend(backgrounds[outline.rule]) }
      for step in outline.steps {
        steps.push(lister.list(catalog, source, step, examples.columns, row))
      }

      name = templates.fill_text(source, outline.name, examples.columns, row)
      visit(json.encode(ListedScenario {
        file,
        line: examples.row_lines[scenario.row],
        name,
        steps,
      }))
    }
  }
}

type Lister { template: Template, values: Values, fitting: List<Size> }

fn Lister.list(
  edit self,
  catalog: Catalog,
  source: Source,
  step: Step,
  columns: Columns,
  row: [Cell],
) -> ListedStep {
  @template.reduce(source, step.text, columns)
  @template.fill(source, row, edit @values)
  verdict = catalog.judge(@template.wording, @values, edit @fitting)
  ListedStep {
    line: step.line,
    keyword: source.slice(step.keyword),
    wording: @template.shape(@values),
    verdict,
    phrases: @fitting.map(id => catalog.phrases[id].line),
    values: @values.list().map(value => {
      ListedValue { kind: value.kind.label, written: value.written, value: value.lifted() }
    }),
  }
}
