// Finds steps that have passed for descriptions, and so would never be matched.
import ./catalog { Catalog }
import ./gherkin { Description, Feature, Step }
import ./source { Mistake, Source }
import ./tables { Columns, Names }
import ./templates { Template }
import ./tokens { Plain }

spec fn is_worded(step: Step, catalog: Catalog, text: [u8], columns: Names) -> Bool {
  catalog.is_wording(step.tokens(text, columns).wording)
}

// The plain tokenizer gives it some phrase's wording, in any table of its scenario.
spec fn looks_like_step(
  description: Description,
  catalog: Catalog,
  text: [u8],
  feature: Feature,
) -> Bool {
  outline = description.outline else return is_worded(description.step, catalog, text, [])
  any table in feature.tables_of(outline) {
    is_worded(description.step, catalog, text, feature.tables.names_of(text, table))
  }
}

pub spec fn has_stray_step(catalog: Catalog, text: [u8], feature: Feature) -> Bool {
  any description in feature.descriptions { looks_like_step(description, catalog, text, feature) }
}

pub fn refuse_stray_steps(catalog: Catalog, text: [u8], feature: Feature) {
  proved require feature.is_parsed_from(text) and feature.has_row_in_each_outline()
  claim fails == has_stray_step(catalog, text, feature)

  // `headers` has the columns of each table of the outline `gathered`.
  var template = Template(), gathered: Size? = none, headers = List<Columns>()
  for index, description in feature.descriptions {
    invariant if gathered is some(outline) { are_headers_of(headers, text, feature, outline) }
    invariant every done in feature.descriptions[..index] {
      not looks_like_step(done, catalog, text, feature)
    }

    source = Source(description.step.text.text_in(text))
    proof reads_alike_in_any_table(description.step, text)
    if description.outline is some(outline) and source.text.has('<') {
      if gathered != outline {
        (gathered, headers) = (outline, headers_of(text, feature, outline))
      }

      for at, columns in headers {
        invariant every table in feature.tables_of(outline)[..at] {
          not is_worded(description.step, catalog, text, feature.tables.names_of(text, table))
        }

        if has_known_wording(edit template, catalog, source, columns) { fail stray(description) }
      }
    } else if has_known_wording(edit template, catalog, source, Columns.empty()) {
      fail stray(description)
    }
  }
}

proof fn reads_alike_in_any_table(step: Step, text: [u8]) {
  spec written = step.written_in(text)
  claim every columns: Names {
    written.has('<') or step.tokens(text, columns).wording == step.tokens(text, []).wording
  } by {
    tokens.wording_ignores_columns(Plain { text: written, end: written.size, columns }, 0)
  }
}

spec fn are_headers_of(headers: [Columns], text: [u8], feature: Feature, outline: Int) -> Bool {
  own_tables = feature.tables_of(outline)
  headers.size == own_tables.size and every index, table in own_tables {
    headers[index].list() == feature.tables.names_of(text, table)
  }
}

fn headers_of(text: [u8], feature: Feature, outline: Size) -> List<Columns> {
  from text
  proved require feature.is_parsed_from(text)
  claim are_headers_of(result, text, feature, outline)

  own_tables = feature.outlines[outline].tables.of(feature.tables.list)
  own_tables.map(table => feature.tables.columns(text, table))
}

// `template` is scratch space.
fn has_known_wording(
  edit template: Template,
  catalog: Catalog,
  step: Source,
  columns: Columns,
) -> Bool {
  spec plain = Plain { text: step.text, end: step.text.size, columns: columns.list() }
  claim result == catalog.is_wording(plain.tokens(0).wording)

  template.reduce(step, step.whole(), columns)
  catalog.has_wording(template.wording)
}

fn stray(description: Description) -> Mistake {
  message =
    "this looks like a step, but is in a description; if it's prose, make it a comment with #"
  Mistake { line: description.step.line, message }
}
