// The main job of each command, on a simulated machine. end_to_end/ has a file for each other
// topic.
import server/scenarios { CommandResult, run_command, write_file }
import ./end_to_end/helpers { one_match, run_on, scenario_json, step_json, with_tool }

const demo_phrases: [u8] = embed "../demo/frases.txt"
const demo_feature: [u8] = embed "../demo/pagamentos.feature"

const demo_report = """
  Ambiguous step: ela parcela \{valor} em \{inteiro}x
    fits frases:4: ela parcela \{valor} em \{inteiro}x
    fits frases:5: ela parcela \{valor} em 1x
    at demo:12, with the row on line 18

  Unknown step: o saldo e \{valor}
    nearest frases:7: o saldo é \{valor}
    at demo:9

  Unknown step: ela parcela \{valor inválido} em \{inteiro}x
    nearest frases:4: ela parcela \{valor} em \{inteiro}x
    at demo:12, with the row on line 20

  Unused phrases:
    frases:7: o saldo é \{valor}
    frases:8: o boleto vence em \{código}

  5 scenarios in 1 file. Steps: 8 matched, 2 unknown, 1 ambiguous.

  """

test "check reports on the demo" with scenarios {
  with_tool(() => {
    write_file("frases", demo_phrases)
    write_file("demo", demo_feature)
    expect run_command("check frases demo") == CommandResult { exit_code: 1, stdout: demo_report }
  })
}

test "an unused phrase doesn't fail a check" with scenarios {
  with_tool(() => {
    expect run_command("check frases testes")
      == CommandResult { stdout: "Unused phrases:\n  frases:2: saio\n\n{one_match}" }
  })
}

test "a step can't control the terminal" with scenarios {
  with_tool(() => {
    write_file("b", "Funcionalidade:\nCenário:\nE limpo \u{1b}c")
    expect run_command("check frases b").stdout.starts_with("Unknown step: limpo \u{fffd}c\n")
  })
}

test "every ambiguous step is reported, whichever core found it or wrote it" with scenarios {
  with_tool(() => {
    var phrases = "", report = ""
    for n in 100..170 {
      phrases.add("passo{n}\npasso{n}\n")
      write_file("muitos/{n}.feature", "Funcionalidade:\nCenário:\nE passo{n}")
      fits = [2 * n - 199, 2 * n - 198].map(line => "  fits frases:{line}: passo{n}\n")
      report.add("Ambiguous step: passo{n}\n{fits.join("")}  at muitos/{n}.feature:3\n\n")
    }

    write_file("frases", phrases)
    report.add("70 scenarios in 70 files. Steps: 0 matched, 0 unknown, 70 ambiguous.\n")
    expect run_command("check frases muitos") == CommandResult { exit_code: 1, stdout: report }
  })
}

const code_phrases = """
  o CPF é \{código}
  a agência \{código} paga em \{inteiro} parcelas
  a conta é \{código}
  a conta é \{inteiro}
  o banco é 001
  """

const code_feature = """
  Funcionalidade: A
    Contexto:
      Dado o CPF é 01234567890
    Esquema do Cenário: agência
      Quando a agência <ag> paga em <n> parcelas
      Exemplos:
        | ag     | n  |
        | 0001   | 03 |
        | 1.234  | 2  |
        | 0042-7 | 10 |
    Cenário: como antes
      Então a conta é 007
      E o lote é 008
      E o banco é 001
  """

test "a code keeps its zeros in a matched step, and no other integer does" with scenarios {
  with_tool(() => {
    write_file("f.txt", code_phrases)
    write_file("a.feature", code_feature)

    cpf = step_json(
      3,
      "Dado",
      `o CPF é {inteiro}`,
      [1],
      [("inteiro", "01234567890", "01234567890")],
    )
    var listed = ""
    for row, values in [
      [("inteiro", "0001", "0001"), ("inteiro", "03", "3")],
      [("inteiro", "1.234", "1.234"), ("inteiro", "2", "2")],
      [("código", "0042-7", "0042-7"), ("inteiro", "10", "10")],
    ] {
      wording = "a agência \{{values[0].0}} paga em \{inteiro} parcelas"
      payment = step_json(5, "Quando", wording, [2], values)
      listed.add(scenario_json("a.feature", 8 + row, "agência", [cpf, payment]))
    }

    listed.add(scenario_json("a.feature", 11, "como antes", [
      cpf,
      step_json(12, "Então", `a conta é {inteiro}`, [3, 4], [("inteiro", "007", "7")]),
      step_json(13, "E", `o lote é {inteiro}`, [], [("inteiro", "008", "8")]),
      step_json(14, "E", `o banco é {inteiro}`, [5], [("inteiro", "001", "1")]),
    ]))

    expect run_command("expand f.txt a.feature") == CommandResult { stdout: listed }
  })
}

test "forms prints nothing if the phrases can't be used" with scenarios {
  with_tool(() => {
    expect run_command("forms f.txt")
      == CommandResult { exit_code: 2, stderr: "stepmatch: f.txt: no such file or folder\n" }

    write_file("f.txt", "saio\n[já|]")
    stderr = "stepmatch: f.txt:2: the choices give an empty form\n"
    expect run_command("forms f.txt") == CommandResult { exit_code: 2, stderr }
  })
}

test "a form can't control the terminal" with scenarios {
  with_tool(() => {
    checked = run_on("check", "[\u{1b}c|outro]", "Funcionalidade:\nCenário:\nE c")
    expect checked.stdout.contains("\n  as \u{fffd}c\n")
    expect run_command("forms f.txt").stdout == "1: \u{fffd}c\n1: outro\n"
  })
}

const balance_phrases = "o saldo é \{valor}\no saldo é \{texto}\n"

test "a malformed amount from a cell doesn't pass as text" with scenarios {
  with_tool(() => {
    feature = """
      Funcionalidade: F
      Esquema do Cenário: c
      Então o saldo é R$ <v>
      Exemplos:
      | v |
      | 10,,50 |
      | 1 000,00 |
      | R$ 5,00 |
      | |
      | -1.000,00 |
      | 10.50 |
      """

    report = """
      Unknown step: o saldo é \{valor inválido}
        nearest f.txt:1: o saldo é \{valor}
        at a.feature:3, with the rows on lines 6-9, 11

      Unused phrases:
        f.txt:2: o saldo é \{texto}

      6 scenarios in 1 file. Steps: 1 matched, 5 unknown, 0 ambiguous.

      """

    expect run_on("check", balance_phrases, feature)
      == CommandResult { exit_code: 1, stdout: report }
  })
}

test "it's lifted as it's filled in, and R$ in quotes or in a cell still gives text"
    with scenarios {
  with_tool(() => {
    feature = """
      Funcionalidade: F
      Esquema do Cenário: c
      Então o saldo é -R$ <v>,90
      E o saldo é "R$ <v>"
      E o saldo é <t>
      Exemplos:
      | v | t |
      | dez | R$ 5 de taxa |
      """

    malformed = ("valor inválido", "-R$ dez,90", "-R$ dez,90")
    listed = scenario_json("a.feature", 8, "c", [
      step_json(3, "Então", `o saldo é {valor inválido}`, [], [malformed]),
      step_json(4, "E", `o saldo é {texto}`, [2], [("texto", "R$ dez", "R$ dez")]),
      step_json(5, "E", `o saldo é {texto}`, [2], [("texto", "R$ 5 de taxa", "R$ 5 de taxa")]),
    ])

    expect run_on("expand", balance_phrases, feature) == CommandResult { stdout: listed }
  })
}
