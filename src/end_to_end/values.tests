// The kinds that values get, and how they're lifted.
import server/scenarios { CommandResult, run_command, write_file }
import ./helpers { run_on, scenario_json, step_json, with_choices, with_tool }

const code_phrases = """
  o CPF é \{código}
  a agência \{código} paga em \{inteiro} parcelas
  a conta é \{código}
  a conta é \{inteiro}
  o banco é 001
  """

const code_feature = """
  Funcionalidade: A
    Contexto:
      Dado o CPF é 01234567890
    Esquema do Cenário: agência
      Quando a agência <ag> paga em <n> parcelas
      Exemplos:
        | ag     | n  |
        | 0001   | 03 |
        | 1.234  | 2  |
        | 0042-7 | 10 |
    Cenário: como antes
      Então a conta é 007
      E o lote é 008
      E o banco é 001
  """

test "a code keeps its zeros in a matched step, and no other integer does" with scenarios {
  with_tool(() => {
    write_file("f.txt", code_phrases)
    write_file("a.feature", code_feature)

    cpf = step_json(
      3,
      "Dado",
      `o CPF é {inteiro}`,
      [1],
      [("inteiro", "01234567890", "01234567890")],
    )
    var listed = ""
    for row, values in [
      [("inteiro", "0001", "0001"), ("inteiro", "03", "3")],
      [("inteiro", "1.234", "1.234"), ("inteiro", "2", "2")],
      [("código", "0042-7", "0042-7"), ("inteiro", "10", "10")],
    ] {
      wording = "a agência \{{values[0].0}} paga em \{inteiro} parcelas"
      payment = step_json(5, "Quando", wording, [2], values)
      listed.add(scenario_json("a.feature", 8 + row, "agência", [cpf, payment]))
    }

    listed.add(scenario_json("a.feature", 11, "como antes", [
      cpf,
      step_json(12, "Então", `a conta é {inteiro}`, [3, 4], [("inteiro", "007", "7")]),
      step_json(13, "E", `o lote é {inteiro}`, [], [("inteiro", "008", "8")]),
      step_json(14, "E", `o banco é {inteiro}`, [5], [("inteiro", "001", "1")]),
    ]))

    expect run_command("expand f.txt a.feature") == CommandResult { stdout: listed }
  })
}

const balance_phrases = "o saldo é \{valor}\no saldo é \{texto}\n"

test "a malformed amount from a cell doesn't pass as text" with scenarios {
  with_tool(() => {
    feature = """
      Funcionalidade: F
      Esquema do Cenário: c
      Então o saldo é R$ <v>
      Exemplos:
      | v |
      | 10,,50 |
      | 1 000,00 |
      | R$ 5,00 |
      | |
      | -1.000,00 |
      | 10.50 |
      """

    report = """
      Unknown step: o saldo é \{valor inválido}
        nearest f.txt:1: o saldo é \{valor}
        at a.feature:3, with the rows on lines 6-9, 11

      Unused phrases:
        f.txt:2: o saldo é \{texto}

      6 scenarios in 1 file. Steps: 1 matched, 5 unknown, 0 ambiguous.

      """

    expect run_on("check", balance_phrases, feature)
      == CommandResult { exit_code: 1, stdout: report }
  })
}

test "a malformed amount is lifted as it's filled in, and R$ in quotes or in a cell gives text"
    with scenarios {
  with_tool(() => {
    feature = """
      Funcionalidade: F
      Esquema do Cenário: c
      Então o saldo é -R$ <v>,90
      E o saldo é "R$ <v>"
      E o saldo é <t>
      Exemplos:
      | v | t |
      | dez | R$ 5 de taxa |
      """

    malformed = ("valor inválido", "-R$ dez,90", "-R$ dez,90")
    listed = scenario_json("a.feature", 8, "c", [
      step_json(3, "Então", `o saldo é {valor inválido}`, [], [malformed]),
      step_json(4, "E", `o saldo é {texto}`, [2], [("texto", "R$ dez", "R$ dez")]),
      step_json(5, "E", `o saldo é {texto}`, [2], [("texto", "R$ 5 de taxa", "R$ 5 de taxa")]),
    ])

    expect run_on("expand", balance_phrases, feature) == CommandResult { stdout: listed }
  })
}

test "one column can be a code, an integer, an amount and a text at once" with scenarios {
  with_tool(() => {
    known = """
      a agência \{código} tem \{inteiro} contas
      [pago|devolvo] \{valor} e \{valor} a \{texto}
      """

    feature = """
      Funcionalidade: F
      Esquema do Cenário: caso <v>
      Dado a agência <v> tem <v> contas
      Quando pago R$<v> e R$ <v> a "<v>"
      Exemplos:
      | v |
      | 007 |
      | 1.500 |
      """

    var listed = ""
    for row, (cell, worth) in [("007", "7"), ("1.500", "1500")] {
      branch = step_json(
        3,
        "Dado",
        `a agência {inteiro} tem {inteiro} contas`,
        [1],
        [("inteiro", cell, cell), ("inteiro", cell, worth)],
      )

      payment = step_json(
        4,
        "Quando",
        `pago {valor} e {valor} a {texto}`,
        [2],
        [
          ("valor", "R${cell}", "{worth}.00"),
          ("valor", "R$ {cell}", "{worth}.00"),
          ("texto", cell, cell),
        ],
      )

      steps = [branch, with_choices(payment, `["pago"]`)]
      listed.add(scenario_json("a.feature", 7 + row, "caso {cell}", steps))
    }

    expect run_on("expand", known, feature) == CommandResult { stdout: listed }
  })
}

test "an amount may follow a no-break space, and drops zeros past two decimals" with scenarios {
  with_tool(() => {
    wording = `o cartão paga {valor}`
    feature = """
      Funcionalidade: F
      Cenário: c
      E o carta\u{303}o paga R$\u{a0}5,4320
      E o cartão paga R$ 5,000
      """

    listed = scenario_json("a.feature", 2, "c", [
      step_json(3, "E", wording, [1], [("valor", "R$ 5,4320", "5.432")]),
      step_json(4, "E", wording, [1], [("valor", "R$ 5,000", "5.00")]),
    ])

    expect run_on("expand", wording, feature) == CommandResult { stdout: listed }
  })
}

test "a cell loses its escapes, and its quotes only if it's a whole bare value" with scenarios {
  with_tool(() => {
    wording = `a nota é {texto}`
    feature = """
      Funcionalidade: F
      Cenário: <n>
      E a nota é <n>
      E a nota é '<n>'
      Exemplos:
      | n |
      | "Ana" |
      | a\\|b\\\\c\\nd |
      """

    var listed = ""
    for row, (whole, bare) in [(`\"Ana\"`, `Ana`), (`a|b\\c\nd`, `a|b\\c\nd`)] {
      listed.add(scenario_json("a.feature", 7 + row, whole, [
        step_json(3, "E", wording, [1], [("texto", bare, bare)]),
        step_json(4, "E", wording, [1], [("texto", whole, whole)]),
      ]))
    }

    expect run_on("expand", wording, feature) == CommandResult { stdout: listed }
  })
}
