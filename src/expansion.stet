// Expands outlines into scenarios, one for each row of their examples.
import ./gherkin { Outline }

// Which of an outline's tables a scenario comes from, and which row of it.
pub data Scenario { examples: Size, row: Size }

pub fn scenarios_of(outline: Outline) -> List<Scenario> {
  // Each row yields exactly one scenario, and nothing else yields any.
  claim every scenario: Scenario { times(result, scenario) == Int(is_row(outline, scenario)) }

  var scenarios = List<Scenario>()
  for index, examples in outline.examples {
    for row in 0..examples.row_lines.size {
      invariant every scenario: Scenario {
        is_done = scenario.examples < index or (scenario.examples == index and scenario.row < row)
        times(scenarios, scenario) == Int(is_row(outline, scenario) and is_done)
      }

      scenarios.push(Scenario { examples: index, row })
    }
  }

  scenarios
}

spec fn times(scenarios: [Scenario], wanted: Scenario) -> Int {
  scenarios.count(scenario => scenario == wanted)
}

spec fn is_row(outline: Outline, scenario: Scenario) -> Bool {
  outline.examples.get(scenario.examples) is some(examples)
    and scenario.row < examples.row_lines.size
}
