import json { Json }
import ./catalog { Verdict }
import ./document { Document }
import ./phrases
import ./shortcuts { Shortcuts }

data ListedScenario is Json { file: Text, line: Int, name: Text, steps: List<ListedStep> }

data ListedStep {
  line: Int,
  keyword: Text,
  wording: Text,
  verdict: Verdict,
  phrases: List<Int>,
  values: List<ListedValue>,
}

data ListedValue { kind: Text, written: Text, value: Text }

fn listed(text: Str) -> List<ListedScenario> {
  document = Document.of("Funcionalidade:\n{text}")
  catalog = Catalog(phrases.parse("pago \{valor}\npago \{texto}\npago tudo"))
  shortcuts = Shortcuts(catalog)
  var matcher = Matcher(shortcuts), out = List<u8>()
  add_lines(edit matcher, "f", document.bytes, Feature.of(document), edit out, (edit _out) => {})
  out.utf8_lossy().lines().map(line => {
    scenario = json.decode<ListedScenario>(line)
    expect json.encode(scenario) == line
    scenario
  })
}

test "each row is a scenario, even if it repeats another or its table orders its columns differently" {
  scenarios = listed("Cenário: <a>-<b>\nExemplos:\n|a|b|\n|1|2|\n|1|2|\nExemplos:\n|b|a|\n|3||")
  expect scenarios.map(scenario => "{scenario.line} {scenario.name}") == ["5 1-2", "6 1-2", "9 -3"]
}

test "a cell that spells a phrase's wording is still a value" {
  [scenario] =
    listed("Cenário:\nE pago <a>\nE pago tudo\nExemplos:\n|a|\n|tudo|") else panic("one row")
  expect scenario.steps.map(step => step.phrases) == [[2], [3]]
  expect scenario.steps[0].values == [ListedValue { kind: "texto", written: "tudo", value: "tudo" }]
}

test "a scenario begins with its feature's background and its own rule's" {
  scenarios = listed("Fundo:\nE a\nRegra:\nFundo:\nE b\nCenário:\nE c\nRegra:\nCenário:\nE d")
  expect scenarios.map(scenario => scenario.steps.map(step => step.wording).join(""))
    == ["abc", "ad"]
}

test "a table may be longer than one plan, and change its kinds between them" {
  cells = List.filled_by(2 * rows_per_plan + 2, row => if row <= rows_per_plan {
    "{row}"
  } else {
    "{row},5"
  })

  scenarios = listed("Cenário:\nE pago <a>\nExemplos:\n|b|a|\n||{cells.join("|\n||")}|")
  expect scenarios.size == cells.size
  for row, cell in cells {
    value = scenarios[row].steps[0].values[0]
    expect scenarios[row].line == row + 6 and value.written == cell
    expect value.kind == if cell.has(',') { "número" } else { "inteiro" }
  }
}

test "quotes, tabs and backslashes are escaped wherever they are" {
  [scenario] = listed("Cenário: \"<a>\nE 1\" a\nE '\"<a>' <a>\nExemplos:\n|a|\n|x\t\\\\|")
    else panic("one row")
  expect scenario.name == "\"x\t\\" and scenario.steps[0].wording == `{inteiro}" a`
  expect scenario.steps[1].values.map(value => value.value) == ["\"x\t\\", "x\t\\"]
}

test "a file may have more steps than are sketched at once" {
  scenarios = listed(
    List.filled_by(200, n => "Regra:\nFundo:\nE pago R$ {n}\nCenário:\nE pago tudo\n").join("")
  )
  expect scenarios.size == 200
  for n, scenario in scenarios {
    expect scenario.steps.map(step => step.phrases) == [[1], [3]]
    expect scenario.steps[0].values[0].value == "{n}.00"
  }
}
