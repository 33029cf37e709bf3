// What the commands print, on a simulated machine. end_to_end/ has a file for each other topic.
import server/scenarios { CommandResult, run_command, write_file }
import ./end_to_end/helpers { one_match, run_on, with_tool }

const demo_phrases: [u8] = embed "../demo/frases.txt"
const demo_feature: [u8] = embed "../demo/pagamentos.feature"

const demo_command = "check demo/frases.txt demo"

const demo_report = """
  Ambiguous step: ela parcela \{valor} em \{inteiro}x
    fits demo/frases.txt:4: ela parcela \{valor} em \{inteiro}x
    fits demo/frases.txt:5: ela parcela \{valor} em 1x
    at demo/pagamentos.feature:12, with the row on line 18

  Unknown step: o saldo e \{valor}
    nearest demo/frases.txt:7: o saldo é \{valor}
    at demo/pagamentos.feature:9

  Unknown step: ela parcela \{valor inválido} em \{inteiro}x
    nearest demo/frases.txt:4: ela parcela \{valor} em \{inteiro}x
    at demo/pagamentos.feature:12, with the row on line 20

  Unused phrases:
    demo/frases.txt:7: o saldo é \{valor}
    demo/frases.txt:8: o boleto vence em \{código}

  5 scenarios in 1 file. Steps: 8 matched, 2 unknown, 1 ambiguous.

  """

test "check reports on the demo" with scenarios {
  with_tool(() => {
    write_file("demo/frases.txt", demo_phrases)
    write_file("demo/pagamentos.feature", demo_feature)
    expect run_command(demo_command) == CommandResult { exit_code: 1, stdout: demo_report }
  })
}

const readme: [u8] = embed "../README.md"

test "the README shows the demo's phrases, feature, command and whole report" {
  unindented = readme.replace("\n    ", "\n")
  expect unindented.contains(demo_phrases) and unindented.contains(demo_feature)
  expect unindented.contains(demo_command) and unindented.contains(demo_report)
}

test "an unused phrase doesn't fail a check" with scenarios {
  with_tool(() => {
    expect run_command("check frases testes")
      == CommandResult { stdout: "Unused phrases:\n  frases:2: saio\n\n{one_match}" }
  })
}

test "every ambiguous step is reported, whichever core found it or wrote it" with scenarios {
  with_tool(() => {
    var phrases = "", report = ""
    for n in 100..170 {
      phrases.add("passo{n}\npasso{n}\n")
      write_file("muitos/{n}.feature", "Funcionalidade:\nCenário:\nE passo{n}")
      fits = [2 * n - 199, 2 * n - 198].map(line => "  fits frases:{line}: passo{n}\n")
      report.add("Ambiguous step: passo{n}\n{fits.join("")}  at muitos/{n}.feature:3\n\n")
    }

    write_file("frases", phrases)
    report.add("70 scenarios in 70 files. Steps: 0 matched, 0 unknown, 70 ambiguous.\n")
    expect run_command("check frases muitos") == CommandResult { exit_code: 1, stdout: report }
  })
}

test "forms prints nothing if the phrases can't be used" with scenarios {
  with_tool(() => {
    expect run_command("forms f.txt")
      == CommandResult { exit_code: 2, stderr: "stepmatch: f.txt: no such file or folder\n" }

    write_file("f.txt", "saio\n[já|]")
    stderr = "stepmatch: f.txt:2: the choices give an empty form\n"
    expect run_command("forms f.txt") == CommandResult { exit_code: 2, stderr }
  })
}

test "a step can't control the terminal" with scenarios {
  with_tool(() => {
    write_file("b", "Funcionalidade:\nCenário:\nE limpo \u{1b}c")
    expect run_command("check frases b").stdout.starts_with("Unknown step: limpo \u{fffd}c\n")
  })
}

test "a form can't control the terminal" with scenarios {
  with_tool(() => {
    checked = run_on("check", "[\u{1b}c|outro]", "Funcionalidade:\nCenário:\nE c")
    expect checked.stdout.contains("\n  as \u{fffd}c\n")
    expect run_command("forms f.txt").stdout == "1: \u{fffd}c\n1: outro\n"
  })
}
