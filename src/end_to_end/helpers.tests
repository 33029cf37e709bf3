// The tests in this folder run the real main on a simulated machine. These helpers are shared.
import server/scenarios { CommandResult, run_command, write_file }
import ../main

pub fn with_tool(scene: fn()) {
  files: [(Str, [u8])] = [
    ("frases", "pago \{valor}\nsaio\n"),
    ("testes/pix/a.feature", "Funcionalidade: Pix\nCenário: um\nQuando pago R$ 1.000\n"),
    ("testes/leia-me.md", "Não é um teste."),
    ("outros/leia-me.md", ""),
  ]

  scenarios.run(main.main, autostart: false, files: files, scene)
}

pub fn run_on(command: Str, known: Str, feature: Str) -> CommandResult {
  write_file("f.txt", known)
  write_file("a.feature", feature)
  run_command("{command} f.txt a.feature")
}

pub const one_match = "1 scenario in 1 file. Steps: 1 matched, 0 unknown, 0 ambiguous.\n"

// A step in `expand`'s output. Each value is its kind, how it's written and how it's lifted.
pub fn step_json(
  line: Int,
  keyword: Str,
  wording: Str,
  phrases: [Int],
  values: [(Str, Str, Str)],
) -> Text {
  verdict = ["unknown", "matched", "ambiguous"][min(phrases.size, 2)]
  listed = values.map(((kind, written, value)) => {
    `{"kind":"` + kind + `","written":"` + written + `","value":"` + value + `"}`
  })

  """
    \{"line":{line},"keyword":"{keyword}","wording":"{wording}","verdict":"{verdict}",
    "phrases":[{phrases.map(phrase => "{phrase}").join(",")}],"values":[{listed.join(",")}]}
    """.replace("\n", "")
}

pub fn scenario_json(file: Str, line: Int, name: Str, steps: [Text]) -> Text {
  "\{\"file\":\"{file}\",\"line\":{line},\"name\":\"{name}\",\"steps\":[{steps.join(",")}]}\n"
}

pub fn with_choices(step: Str, options: Str) -> Text {
  step.trim_suffix("}") + `,"choices":` + options + "}"
}

pub fn as_draft(scenario: Str) -> Text { scenario.trim_suffix("}\n") + `,"draft":true}` + "\n" }

pub const payment_phrases =
  "pago \{valor} em \{inteiro}x\npago \{valor} em 1x\no cliente é \{texto}\n"

pub const good_feature = "Funcionalidade: B\n  Cenário: bom\n    Então o cliente é \"Ana\"\n"

// Both commands refuse a.feature, and still read b.feature.
pub fn expect_refusal(feature: Str, complaint: Str) {
  write_file("f.txt", payment_phrases)
  write_file("a.feature", feature)
  write_file("b.feature", good_feature)

  stderr = "stepmatch: a.feature:{complaint}\n"
  report = "1 file couldn't be checked, so unused phrases aren't listed.\n{one_match}"
  expect run_command("check f.txt a.feature b.feature")
    == CommandResult { exit_code: 2, stdout: report, stderr }

  step = step_json(3, "Então", `o cliente é {texto}`, [3], [("texto", "Ana", "Ana")])
  expect run_command("expand f.txt a.feature b.feature")
    == CommandResult { exit_code: 2, stdout: scenario_json("b.feature", 2, "bom", [step]), stderr }
}
