// Why a verdict that has been noted stays noted, and why one verdict can stand for many rows.
part of survey

spec fn Notes.extend(self, before: Notes) -> Bool {
  identical(self, Notes { ..before, is_used: @is_used, tally: @tally })
    and findings.has_marks(@is_used, before.is_used)
    and @tally.extends(before.tally)
}

spec fn Surveyor.goes_on_from(self, before: Notes, file: File) -> Bool {
  @matcher.sketch.is_of(file.text, file.feature.steps) and @notes(file).extend(before)
}

proof fn row_stays_noted(before: Notes, notes: Notes, step: Step, table: Table, row: Int) {
  about before.has_row(step, table, row), notes.extend(before)
  claim if before.has_row(step, table, row) and notes.extend(before) {
    notes.has_row(step, table, row)
  }
}

proof fn step_stays_noted(before: Notes, notes: Notes, index: Int, table: Table) {
  about before.has_step(index, table), notes.extend(before)
  claim if before.has_step(index, table) and notes.extend(before) { notes.has_step(index, table) }
}

spec fn stands_for_rows(
  sketch: Sketch,
  text: [u8],
  feature: Feature,
  index: Int,
  table: Table,
) -> Bool {
  step = feature.steps.get(index) else return false
  tokens = step.tokens(text, feature.tables.names_of(text, table))
  every row in table.rows.start..table.rows.end {
    if sketch.is_sure(index) {
      sketch.has_tokens(index, tokens, feature.tables.cells(text, table, row))
    }
  }
}

proof fn sketch_stands_for_rows(
  drawn: Sketch,
  text: [u8],
  feature: Feature,
  bound: Span,
  header: Header,
  index: Size,
  table: Table,
) {
  require drawn.is_of(text, feature.steps),
    drawn.is_bound_to(bound, header),
    bound.start <= index < bound.end
  require text.size <= Size.max_items(), feature.tables.has_header(text, table, header)
  claim stands_for_rows(drawn, text, feature, index, table)

  names = feature.tables.names_of(text, table)
  if drawn.is_sure(index) {
    prove every row in table.rows.start..table.rows.end {
      drawn.has_tokens(
        index,
        feature.steps[index].tokens(text, names),
        feature.tables.cells(text, table, row),
      )
    } by {
      sketch.gives_plain_tokens(
        drawn,
        text,
        feature.steps,
        bound,
        header,
        index,
        names,
        feature.tables.cells(text, table, row),
      )
    }
  }
}

proof fn one_verdict_settles_rows(notes: Notes, drawn: Sketch, index: Int, table: Table) {
  require stands_for_rows(drawn, notes.text, notes.feature, index, table), drawn.is_sure(index)
  require every row in table.rows.start..table.rows.end {
    every values: Values {
      if drawn.may_hold(index, values) {
        notes.has_verdict(
          drawn.wording_of(index),
          values,
          notes.feature.steps[index].line,
          table,
          row,
        )
      }
    }
  }

  claim notes.has_step(index, table)
}

proof fn own_values_settle_row(notes: Notes, step: Step, table: Table, row: Int, own: Values) {
  spec tokens = step.tokens(notes.text, notes.feature.tables.names_of(notes.text, table))
  spec cells = notes.feature.tables.cells(notes.text, table, row)

  require tokens.has_values(cells, own)
  require notes.has_verdict(tokens.wording, own, step.line, table, row)

  claim notes.has_row(step, table, row)

  prove every values: Values {
    if tokens.has_values(cells, values) {
      values.kind_list() == own.kind_list()
        and notes.catalog.all_fitting(tokens.wording, values)
          == notes.catalog.all_fitting(tokens.wording, own)
    }
  } by {
    equal_values_fit_alike(notes.catalog, tokens.wording, values, own)
  }
}

proof fn equal_values_fit_alike(catalog: Catalog, wording: [u8], values: Values, others: Values) {
  require values.count() == others.count(),
    every index in 0..values.count() { values.at(index) == others.at(index) }
  claim values.kind_list() == others.kind_list()
  claim catalog.all_fitting(wording, values) == catalog.all_fitting(wording, others)

  filter_same(
    range_list(0, catalog.phrases.list.size),
    id => catalog.fits(id, wording, values),
    id => catalog.fits(id, wording, others),
  )
}
