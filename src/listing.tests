import json { Json }
import ./catalog { Verdict }
import ./document { Document }
import ./phrases
import ./shortcuts { Shortcuts }

data ListedScenario is Json { file: Text, line: Int, name: Text, steps: List<ListedStep> }

data ListedStep {
  line: Int,
  keyword: Text,
  wording: Text,
  verdict: Verdict,
  phrases: List<Int>,
  values: List<ListedValue>,
}

data ListedValue { kind: Text, written: Text, value: Text }

fn listed(text: Str) -> List<ListedScenario> {
  document = Document.of("Funcionalidade:\n{text}")
  catalog = Catalog(phrases.parse("pago \{valor}\npago \{texto}\npago tudo"))
  shortcuts = Shortcuts(catalog)
  var matcher = Matcher(shortcuts), out = List<u8>()
  add_lines(edit matcher, "f", document.bytes, Feature.of(document), edit out, (edit _out) => {})
  out.utf8_lossy().lines().map(line => {
    scenario = json.decode<ListedScenario>(line)
    expect json.encode(scenario) == line
    scenario
  })
}

test "each row is a scenario, even if it repeats another or its table orders its columns differently" {
  scenarios = listed("Cenário: <a>-<b>\nExemplos:\n|a|b|\n|1|2|\n|1|2|\nExemplos:\n|b|a|\n|3||")
  expect scenarios.map(scenario => "{scenario.line} {scenario.name}") == ["5 1-2", "6 1-2", "9 -3"]
}

test "a cell that spells a phrase's wording is still a value" {
  [scenario] =
    listed("Cenário:\nE pago <a>\nE pago tudo\nExemplos:\n|a|\n|tudo|") else panic("one row")
  expect scenario.steps.map(step => step.phrases) == [[2], [3]]
  expect scenario.steps[0].values == [ListedValue { kind: "texto", written: "tudo", value: "tudo" }]
}

test "a scenario begins with its feature's background and its own rule's" {
  scenarios = listed("Fundo:\nE a\nRegra:\nFundo:\nE b\nCenário:\nE c\nRegra:\nCenário:\nE d")
  expect scenarios.map(scenario => scenario.steps.map(step => step.wording).join(""))
    == ["abc", "ad"]
}
