// Expands outlines into scenarios, one for each row of their examples.
import ./tables { Table }

// Which of an outline's tables a scenario comes from, and which row of it.
pub data Scenario { examples: Size, row: Size }

pub fn scenarios_of(outline: [Table]) -> List<Scenario> {
  // Each row yields exactly one scenario, and nothing else yields any.
  claim every scenario: Scenario { times(result, scenario) == Int(is_row(outline, scenario)) }

  var scenarios = List<Scenario>()
  for index, examples in outline {
    for row in 0..examples.rows.size() {
      invariant every scenario: Scenario {
        is_done = scenario.examples < index or (scenario.examples == index and scenario.row < row)
        times(scenarios, scenario) == Int(is_row(outline, scenario) and is_done)
      }

      scenarios.push(Scenario { examples: index, row })
    }
  }

  scenarios
}

spec fn times(scenarios: [Scenario], wanted: Scenario) -> Int {
  scenarios.count(scenario => scenario == wanted)
}

spec fn is_row(outline: [Table], scenario: Scenario) -> Bool {
  outline.get(scenario.examples) is some(examples) and scenario.row < examples.rows.size()
}
