// Phrases that have choices, in all three commands.
import server/scenarios { CommandResult, run_command, write_file }
import ./helpers { run_on, scenario_json, step_json, with_choices, with_tool }

test "a step fits a phrase if it fits any of its forms" with scenarios {
  with_tool(() => {
    known = """
      [que|] [o|a] cliente paga \{valor} [à vista|em \{inteiro}x]
      recebo em \{inteiro} [dia útil|dias úteis]
      há \{inteiro} parcela[|s]
      a tarifa é R$ [10|20]
      [o|a]  lojista sai
      """

    feature = """
      Funcionalidade: F
      Cenário: c
      Dado que a cliente paga R$ 5 à vista
      E o cliente paga R$ 9,90 em 3x
      Então recebo em 1 dia útil
      E recebo em 30 dias úteis
      E há 3 parcelas
      E a tarifa é R$20,00
      """

    report = """
      Unused phrases:
        f.txt:5: [o|a]  lojista sai

      1 scenario in 1 file. Steps: 6 matched, 0 unknown, 0 ambiguous.

      """

    expect run_on("check", known, feature) == CommandResult { stdout: report }
  })
}

test "a cell can fit an option in quotes, and never one that's wording" with scenarios {
  with_tool(() => {
    known = """
      o pagamento [não|] é ["aprovado"|"recusado"]
      pago com [Pix|boleto]
      """

    feature = """
      Funcionalidade: F
      Esquema do Cenário: c
      Quando pago com <meio>
      Então o pagamento é <status>
      Exemplos:
      | meio | status |
      | Pix | aprovado |
      | Pix | aprovdao |
      | boleto | recusado |
      """

    report = """
      Unknown step: pago com \{texto}
        nearest f.txt:2: pago com [Pix|boleto]
        as pago com Pix
        at a.feature:3, with the rows on lines 7-9

      Unknown step: o pagamento é \{texto}
        nearest f.txt:1: o pagamento [não|] é ["aprovado"|"recusado"]
        as o pagamento é "aprovado"
        at a.feature:4, with the row on line 8

      Unused phrases:
        f.txt:2: pago com [Pix|boleto]

      3 scenarios in 1 file. Steps: 2 matched, 4 unknown, 0 ambiguous.

      """

    expect run_on("check", known, feature) == CommandResult { exit_code: 1, stdout: report }
  })
}

test "a phrase is never ambiguous with itself, and is listed once" with scenarios {
  with_tool(() => {
    known = """
      [o|a] cliente paga em [\{inteiro}|1|\{número}]x
      [que|] a cliente paga [à vista|em 1x]
      """

    feature = """
      Funcionalidade: F
      Cenário: c
      E o cliente paga em 1x
      E a cliente paga em <n>x
      E que a cliente paga em 1x
      Exemplos:
      | n |
      | 1 |
      | 2 |
      """

    report = """
      Ambiguous step: a cliente paga em \{inteiro}x
        fits f.txt:1: [o|a] cliente paga em [\{inteiro}|1|\{número}]x
        fits f.txt:2: [que|] a cliente paga [à vista|em 1x]
        at a.feature:4, with the row on line 8

      2 scenarios in 1 file. Steps: 5 matched, 0 unknown, 1 ambiguous.

      """

    expect run_on("check", known, feature) == CommandResult { exit_code: 1, stdout: report }
  })
}

test "the nearest form is shown if its phrase has choices" with scenarios {
  with_tool(() => {
    known = """
      a cliente sai já
      [o|a] cliente sai [hoje|]
      [o|a] taxa é \{texto}
      [o|a] taxa é [\{inteiro}|\{valor}]
      """

    feature = """
      Funcionalidade: F
      Cenário: c
      E a cliente sai hje
      E a cliente sai ja
      E e taxa é R$ 2
      """

    report = """
      Unknown step: a cliente sai hje
        nearest f.txt:2: [o|a] cliente sai [hoje|]
        as a cliente sai hoje
        at a.feature:3

      Unknown step: a cliente sai ja
        nearest f.txt:1: a cliente sai já
        at a.feature:4

      Unknown step: e taxa é \{valor}
        nearest f.txt:4: [o|a] taxa é [\{inteiro}|\{valor}]
        as o taxa é \{valor}
        at a.feature:5

      Unused phrases:
        f.txt:1: a cliente sai já
        f.txt:2: [o|a] cliente sai [hoje|]
        f.txt:3: [o|a] taxa é \{texto}
        f.txt:4: [o|a] taxa é [\{inteiro}|\{valor}]

      1 scenario in 1 file. Steps: 0 matched, 3 unknown, 0 ambiguous.

      """

    expect run_on("check", known, feature) == CommandResult { exit_code: 1, stdout: report }
  })
}

test "a choice that's never closed is refused at its line" with scenarios {
  with_tool(() => {
    known = "o dígito é {"[0|1|2|3|4|5|6|7|8|9]".repeat(3)}\n[o|a cliente paga [hoje|amanhã]\n"
    feature = "Funcionalidade: F\nCenário: c\nE o dígito é 123\n"
    expect run_on(each("check", "expand"), known, feature)
      == CommandResult { exit_code: 2, stderr: "stepmatch: f.txt:2: a choice is never closed\n" }
  })
}

test "a malformed amount's blanks are tidied, and a lone bracket is wording" with scenarios {
  with_tool(() => {
    known = "recuso R$  10.50\na faixa [0, 10) é [aceita|recusada]\n"
    feature = "Funcionalidade: F\nCenário: c\nE recuso R$ 10.50\nE a faixa [0, 10) é aceita\n"
    expect run_on("check", known, feature) == CommandResult {
      stdout: "1 scenario in 1 file. Steps: 2 matched, 0 unknown, 0 ambiguous.\n",
    }
  })
}

test "expand gives the options of the first form that a matched step fits" with scenarios {
  with_tool(() => {
    known = """
      [que|] [o|a] cliente [não |]paga [à vista|em \{inteiro}x]
      a agência é [\{código}|\{inteiro}]
      a conta é [\{inteiro}|\{código}]
      saio
      [entro|volto]
      volto
      """

    feature = """
      Funcionalidade: F
      Cenário: c
      E a cliente não paga em 03x
      E a agência é 0001
      E a conta é <c>
      Exemplos:
      | c |
      | 007 |
      | 007-1 |
      Cenário: d
      E saio
      E entro
      E volto
      E fico
      """

    payment = step_json(3, "E", `a cliente não paga em {inteiro}x`, [1], [("inteiro", "03", "3")])
    branch = step_json(4, "E", `a agência é {inteiro}`, [2], [("inteiro", "0001", "0001")])
    var listed = ""
    for row, value in [("inteiro", "007", "7"), ("código", "007-1", "007-1")] {
      slot = "\{{value.0}}"
      listed.add(scenario_json("a.feature", 8 + row, "c", [
        with_choices(payment, `["","a","não","em {inteiro}x"]`),
        with_choices(branch, `["{código}"]`),
        with_choices(step_json(5, "E", "a conta é {slot}", [3], [value]), "[\"{slot}\"]"),
      ]))
    }

    listed.add(scenario_json("a.feature", 10, "d", [
      step_json(11, "E", "saio", [4], []),
      with_choices(step_json(12, "E", "entro", [5], []), `["entro"]`),
      step_json(13, "E", "volto", [5, 6], []),
      step_json(14, "E", "fico", [], []),
    ]))

    expect run_on("expand", known, feature) == CommandResult { stdout: listed }
  })
}

test "forms prints each of a phrase's forms once" with scenarios {
  with_tool(() => {
    known = """
      # frases
      [que|] [o | a] cliente sai[ hoje|], sem pagar

      espero [muito|] [muito|]
      o campo  itens[0] mostra Pix | boleto
      a nota é ["a|b]"|"c  d"] ou "[x|y]"
      """

    listed = """
      2: que o cliente sai hoje, sem pagar
      2: que o cliente sai, sem pagar
      2: que a cliente sai hoje, sem pagar
      2: que a cliente sai, sem pagar
      2: o cliente sai hoje, sem pagar
      2: o cliente sai, sem pagar
      2: a cliente sai hoje, sem pagar
      2: a cliente sai, sem pagar
      4: espero muito muito
      4: espero muito
      4: espero
      5: o campo itens[0] mostra Pix | boleto
      6: a nota é "a|b]" ou "[x|y]"
      6: a nota é "c  d" ou "[x|y]"

      """

    write_file("f.txt", known)
    expect run_command("forms f.txt") == CommandResult { stdout: listed }

    write_file("f.txt", "[a|b]\n[b|a]")
    expect run_command("forms f.txt") == CommandResult { stdout: "1: a\n1: b\n2: b\n2: a\n" }
  })
}

test "an apostrophe after a number's slot or a choice of numbers is wording" with scenarios {
  with_tool(() => {
    known = """
      dura \{inteiro}' com \{número}' de pausa
      espero \{inteiro}' [antes|depois] de 3'
      paro [5|10]' [ou|e] 3'
      chamo \{texto}'x'
      """

    feature = """
      Funcionalidade: F
      Cenário: c
      E dura 5' com 2,5' de pausa
      E espero 1' depois de 03'
      E paro 10' ou 3'
      E chamo "Ana"'x'
      """

    expect run_on("check", known, feature) == CommandResult {
      stdout: "1 scenario in 1 file. Steps: 4 matched, 0 unknown, 0 ambiguous.\n",
    }
  })
}
