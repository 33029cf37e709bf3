// Finds steps that have passed for descriptions, and so would never be matched.
import ./catalog { Catalog }
import ./gherkin { Description, Feature }
import ./source { Mistake, Source }
import ./tables { Columns }
import ./templates { Template }

pub fn refuse_stray_steps(catalog: Catalog, text: [u8], feature: Feature) {
  // `headers` has the columns of each table of the outline `gathered`.
  var template = Template(), gathered: Size? = none, headers = List<Columns>()
  for description in feature.descriptions {
    source = Source(description.step.text.text_in(text))
    if description.outline is some(outline) and source.text.has('<') {
      if gathered != outline {
        (gathered, headers) = (outline, headers_of(text, feature, outline))
      }

      for columns in headers {
        if has_known_wording(edit template, catalog, source, columns) { fail stray(description) }
      }
    } else if has_known_wording(edit template, catalog, source, Columns.empty()) {
      fail stray(description)
    }
  }
}

fn headers_of(text: [u8], feature: Feature, outline: Size) -> List<Columns> {
  from text

  own_tables = feature.outlines[outline].tables.of(feature.tables.list)
  own_tables.map(table => feature.tables.columns(text, table))
}

// `template` is scratch space.
fn has_known_wording(
  edit template: Template,
  catalog: Catalog,
  step: Source,
  columns: Columns,
) -> Bool {
  template.reduce(step, step.whole(), columns)
  catalog.has_wording(template.wording)
}

fn stray(description: Description) -> Mistake {
  message =
    "this looks like a step, but is in a description; if it's prose, make it a comment with #"
  Mistake { line: description.step.line, message }
}
