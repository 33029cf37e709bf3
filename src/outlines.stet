// Expands outlines into scenarios, one for each row of their examples.
import ./gherkin { Feature, tables_before }
import ./tables { Table, Tables, rows_before }

// Which of an outline's tables a scenario comes from, and which row of it.
pub data Scenario { examples: Size, row: Size }

pub fn scenarios_of(outline: [Table]) -> List<Scenario> {
  // Each row yields exactly one scenario, and nothing else yields any.
  claim every scenario: Scenario { times(result, scenario) == Int(is_row(outline, scenario)) }
  claim are_in_order(result, outline) and result.size == row_count(outline)

  var scenarios = List<Scenario>()
  for index, examples in outline {
    invariant are_in_order(scenarios, outline)

    for row in 0..examples.rows.size() {
      invariant scenarios.size == row_count(outline[..index]) + row
      invariant every scenario: Scenario {
        is_done = scenario.examples < index or (scenario.examples == index and scenario.row < row)
        times(scenarios, scenario) == Int(is_row(outline, scenario) and is_done)
      }

      scenarios.push(Scenario { examples: index, row })
    }
  }

  scenarios
}

spec fn times(scenarios: [Scenario], wanted: Scenario) -> Int {
  scenarios.count(scenario => scenario == wanted)
}

spec fn is_row(outline: [Table], scenario: Scenario) -> Bool {
  outline.get(scenario.examples) is some(examples) and scenario.row < examples.rows.size()
}

pub spec fn row_count(tables: [Table]) -> Int { tables.sum(table => max(table.rows.size(), 0)) }

// The nth scenario has the outline's nth row.
pub spec fn are_in_order(scenarios: [Scenario], outline: [Table]) -> Bool {
  every position, scenario in scenarios {
    is_row(outline, scenario)
      and row_count(outline[..scenario.examples]) + scenario.row == position
      and (scenario.row == 0
        or scenarios.get(position - 1) == Scenario { ..scenario, row: scenario.row - 1 })
  }
}

pub proof fn rows_add_up(all: Tables, start: Int, end: Int) {
  require 0 <= start <= end <= all.list.size
  decreases end
  claim row_count(all.list[start..end]) == rows_before(all.list, end) - rows_before(all.list, start)

  if end > start { rows_add_up(all, start, end - 1) }
}

// How many scenarios `scenarios_of` gives a feature's first outlines.
pub spec fn scenario_count(feature: Feature, outlines: Int) -> Int {
  decreases max(outlines, 0)

  last = feature.outlines.get(outlines - 1) else return 0
  scenario_count(feature, outlines - 1)
    + row_count(feature.tables.list[last.tables.start..last.tables.end])
}

pub proof fn counts_each_row(feature: Feature, outlines: Int) {
  require 0 <= outlines <= feature.outlines.size
  decreases outlines
  claim scenario_count(feature, outlines)
    == rows_before(feature.tables.list, tables_before(feature.outlines, outlines))

  if feature.outlines.get(outlines - 1) is some(last) {
    counts_each_row(feature, outlines - 1)
    rows_add_up(feature.tables, last.tables.start, last.tables.end)
  }
}
