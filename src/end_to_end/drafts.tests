// What the tag @rascunho covers, and how both commands show and count drafts.
import random
import server/scenarios { CommandResult, run_command, write_file }
import ../refusals { like_a_step }
import ../samples { Sample }
import ./helpers {
  as_draft, expect_refusal, payment_phrases, run_on, scenario_json, step_json, with_tool,
}

test "expand marks each draft, and nothing else" with scenarios {
  with_tool(() => {
    feature = """
      Funcionalidade: F
      Esquema do Cenário: c
      Quando pago <v>
      @rascunho
      Exemplos:
      | v |
      | R$ 1 |
      Exemplos:
      | v |
      | R$ 2 |
      @rascunho
      Cenário: d
      Quando devolvo
      """

    paid =
      [1, 2].map(n => step_json(3, "Quando", `pago {valor}`, [1], [("valor", "R$ {n}", "{n}.00")]))
    listed = as_draft(scenario_json("a.feature", 7, "c", [paid[0]]))
      + scenario_json("a.feature", 10, "c", [paid[1]])
      + as_draft(scenario_json("a.feature", 12, "d", [step_json(13, "Quando", "devolvo", [], [])]))
    expect run_on("expand", `pago {valor}`, feature) == CommandResult { stdout: listed }
  })
}

test "every row of a long draft is marked" with scenarios {
  with_tool(() => {
    feature = "@rascunho\nFuncionalidade:\nRegra:\nCenário:\nExemplos:\n|a|\n{"|1|\n".repeat(300)}"
    listed = List.filled_by(300, row => as_draft(scenario_json("a.feature", 7 + row, "", [])))
    expect run_on("expand", "saio", feature) == CommandResult { stdout: listed.join("") }
  })
}

test "check sets drafts aside, and counts one for each row" with scenarios {
  with_tool(() => {
    feature = """
      Funcionalidade: F
      @pix @rascunho # falta a frase
      Cenário: a
      Quando pago R$ 5
      E agendo um Pix
      Cenário: b
      Quando pago R$ 5
      Então o saldo é R$ 0
      @rascunho

      # para março
      @lento
      Esquema do Cenário: c
      Quando devolvo <v>
      Exemplos:
      | v |
      | R$ 1 |
      | R$ 2 |
      """

    expect run_on("check", "pago \{valor}\no saldo é \{valor}\n", feature) == CommandResult {
      stdout: "1 scenario in 1 file. Steps: 2 matched, 0 unknown, 0 ambiguous. Drafts: 3.\n",
    }
  })
}

test "drafts are added up across cores, and a repeated file's count once" with scenarios {
  with_tool(() => {
    write_file("f.txt", "")
    feature = "@rascunho\nFuncionalidade:\nCenário:\nE voo\nExemplos:\n|a|\n{"|1|\n".repeat(20)}"
    for number in 100..170 { write_file("muitos/{number}.feature", feature) }
    expect run_command("check f.txt muitos muitos") == CommandResult {
      stdout: "0 scenarios in 70 files. Steps: 0 matched, 0 unknown, 0 ambiguous. Drafts: 1,400.\n",
    }
  })
}

test "a draft table doesn't excuse the tables beside it" with scenarios {
  with_tool(() => {
    feature = """
      Funcionalidade: F
      Esquema do Cenário: c
      Quando pago <v>
      Exemplos:
      | v |
      | R$ 1 |
      | 2 |
      @rascunho
      Exemplos:
      | v |
      | 3 |
      | R$ 4 |
      Exemplos:
      | v |
      | 5 |
      """

    report = """
      Unknown step: pago \{inteiro}
        nearest f.txt:1: pago \{valor}
        at a.feature:3, with the rows on lines 7, 15

      3 scenarios in 1 file. Steps: 1 matched, 2 unknown, 0 ambiguous. Drafts: 2.

      """

    expect run_on("check", `pago {valor}`, feature)
      == CommandResult { exit_code: 1, stdout: report }
  })
}

test "a draft feature or rule covers its backgrounds" with scenarios {
  with_tool(() => {
    write_file("f.txt", "entro\nsaio\n")
    write_file(
      "a.feature",
      """
        @rascunho
        Funcionalidade: F
        Contexto:
        Dado um cofre
        Cenário: a
        Quando abro o cofre
        Regra: r
        Cenário: b
        Quando fecho o cofre
        """,
    )
    write_file(
      "b.feature",
      """
        Funcionalidade: G
        Contexto:
        Dado entro
        @rascunho
        Regra: nova
        Contexto:
        Dado um cofre
        Cenário: c
        Quando abro o cofre
        Regra: antiga
        Cenário: d
        Quando saio
        """,
    )

    expect run_command("check f.txt a.feature b.feature") == CommandResult {
      stdout: "1 scenario in 2 files. Steps: 2 matched, 0 unknown, 0 ambiguous. Drafts: 3.\n",
    }
  })
}

test "a draft scenario doesn't cover its background" with scenarios {
  with_tool(() => {
    report = """
      Unknown step: saiu
        nearest f.txt:1: saio
        at a.feature:3

      0 scenarios in 1 file. Steps: 0 matched, 1 unknown, 0 ambiguous. Drafts: 1.

      """

    feature = "Funcionalidade:\nContexto:\nE saiu\n@rascunho\nCenário:\nE saio"
    expect run_on("check", "saio", feature) == CommandResult { exit_code: 1, stdout: report }
  })
}

test "a tag that's misspelled or misplaced excuses no step" with scenarios {
  with_tool(() => {
    feature = """
      Funcionalidade: F
      @rascunho
      Contexto:
      Dado saiu
      @rascunhos @Rascunho
      Cenário: a
      E saiu
      @pix # @rascunho
      Cenário: b
      E saio
      @rascunho
      E saiu
      Cenário: c
      E saiu
      \"""
      @rascunho
      \"""
      Cenário: d
      E saiu
      """

    report = """
      Unknown step: saiu
        nearest f.txt:1: saio
        at a.feature:4
        at a.feature:7
        at a.feature:12
        at a.feature:14
        at a.feature:19

      4 scenarios in 1 file. Steps: 1 matched, 5 unknown, 0 ambiguous.

      """

    expect run_on("check", "saio", feature) == CommandResult { exit_code: 1, stdout: report }
  })
}

test "with no phrases, a check fails just if a step is outside a draft" (seed: u32) with scenarios {
  with_tool(() => {
    var rng = random.new(seed)
    sample = Sample.random(edit rng)
    is_set_aside = (sample.backgrounds + sample.outlines).all(
      block => block.steps.is_empty() or block.drafts.size == block.rows.size
    )
    expect run_on("check", "", sample.text).exit_code == if is_set_aside { 0 } else { 1 }
  })
}

test "a malformed draft still gets its file refused" with scenarios {
  with_tool(() => {
    write_file("f.txt", "saio\n")
    write_file(
      "a.feature",
      "Funcionalidade: F\n@rascunho\nEsquema do Cenário: c\nE devolvo <v>\nExemplos:\n| v |\n| 1 | 2 |\n",
    )
    write_file(
      "b.feature",
      "Funcionalidade: G\nCenário: a\nE saio\n@rascunho\nCenário: b\nE volto\n",
    )
    expect run_command("check f.txt a.feature b.feature") == CommandResult {
      exit_code: 2,
      stdout: "1 file couldn't be checked, so unused phrases aren't listed.\n"
        + "1 scenario in 1 file. Steps: 1 matched, 0 unknown, 0 ambiguous. Drafts: 1.\n",
      stderr: "stepmatch: a.feature:7: this row has 2 cells, and its header has 1\n",
    }

    expect_refusal(
      "Funcionalidade:\n@rascunho\nCenário:\nQuadno pago R$ 5 em 2x",
      "4: {like_a_step}",
    )
  })
}

test "an ambiguous step is reported even in a draft, and its phrases are in use" with scenarios {
  with_tool(() => {
    feature =
      "Funcionalidade:\n@rascunho\nCenário:\nE pago R$ 5 em 1x\nE o cliente é \"Ana\"\nE voo"
    report = """
      Ambiguous step: pago \{valor} em \{inteiro}x
        fits f.txt:1: pago \{valor} em \{inteiro}x
        fits f.txt:2: pago \{valor} em 1x
        at a.feature:4

      0 scenarios in 1 file. Steps: 0 matched, 0 unknown, 0 ambiguous. Drafts: 1. Ambiguous steps in drafts: 1.

      """

    expect run_on("check", payment_phrases, feature)
      == CommandResult { exit_code: 1, stdout: report }
  })
}

test "a draft's ambiguous steps are counted in each row, and its background's once" with scenarios {
  with_tool(() => {
    feature = """
      Funcionalidade: F
      Cenário: a
      Dado pago R$ 1
      @rascunho
      Regra: nova
      Contexto:
      Dado pago R$ 5
      Esquema do Cenário: b
      Quando pago R$ <v>
      E algo novo
      Exemplos:
      | v |
      | 5 |
      | 5,00 |
      """

    report = """
      Ambiguous step: pago \{valor}
        fits f.txt:1: pago \{valor}
        fits f.txt:2: pago R$ 5
        at a.feature:7
        at a.feature:9, with the rows on lines 13-14

      1 scenario in 1 file. Steps: 1 matched, 0 unknown, 0 ambiguous. Drafts: 2. Ambiguous steps in drafts: 3.

      """

    expect run_on("check", "pago \{valor}\npago R$ 5\n", feature)
      == CommandResult { exit_code: 1, stdout: report }
  })
}

test "ambiguous steps in drafts add up across files, even with no draft scenario" with scenarios {
  with_tool(() => {
    write_file("f.txt", "voo\nvoo")
    feature = "@rascunho\nFuncionalidade:\nContexto:\n{"E voo\n".repeat(20)}"
    for number in 100..170 { write_file("muitos/{number}.feature", feature) }
    done = run_command("check f.txt muitos muitos")
    expect done.exit_code == 1
    expect done.stdout.ends_with(" 0 ambiguous. Ambiguous steps in drafts: 1,400.\n")
  })
}
