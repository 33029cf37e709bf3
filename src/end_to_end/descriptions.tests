// Slips in a feature that would leave steps unchecked, and the prose that resembles them.
import random
import server/scenarios { CommandResult, run_command, write_file }
import ../plain
import ../refusals { like_a_heading, like_a_step, needs_rows, hides_steps_below, miscased_keyword }
import ../samples { Sample, one_of }
import ./helpers { expect_refusal, one_match, run_on, with_tool }

fn plain_wording(step: Str, columns: [Text]) -> Text {
  row = columns.map(name => (copy name, copy "1"))
  Text.from_chars(plain.tokenize(step, row)
    .map(token => if token is :wording(c) { c } else { '•' }))
}

// Each heading's line, and the columns of each table that a step below it would be read with.
fn headings_of(sample: Sample) -> List<(Int, List<List<Text>>)> {
  no_table: List<List<Text>> = [[]]
  var headings = sample.titles.map(line => (line, copy no_table))
  for block in sample.backgrounds + sample.outlines {
    tables = if block.columns.is_empty() { no_table } else { block.columns }
    for line in block.examples + [block.line] { headings.push((line, tables)) }
  }

  headings
}

// Phrases, with their wordings. The last two have a placeholder's name as plain text.
const worded_phrases: [(Str, Str)] = [
  (`pago`, "pago"),
  (`{valor}`, "•"),
  (`pago {código}`, "pago •"),
  (`{texto} é`, "• é"),
  (`9 {inteiro}`, "• •"),
  (`<a>`, "<a>"),
  (`<b>`, "<b>"),
]

test "a step doesn't pass for a description" with scenarios {
  with_tool(() => {
    mistyped = """
      Funcionalidade: A
        Esquema do Cenário: compra
          Quadno pago R$ <preço> em <n>x
          Então o cliente é "Ana"
          Exemplos:
            | preço | n |
            | 5,00  | 1 |
      """

    feature = each(
      mistyped,
      "Funcionalidade: A\nContexto:\nGiven o cliente é 12\nCenário: compra\nQuando pago R$ 5 em 2x",
      "Funcionalidade: A\nCT01: compra à vista\nQuando pago R$ 5 em 1x",
      "Funcionalidade: A\nCenário:\nDado: pago R$ 5 em 1x",
      "Funcionalidade: A\n\n* pago R$ 5 em 1x",
    )

    expect_refusal(feature, "3: {like_a_step}")
  })
}

test "a step doesn't pass for a description below other lines of description" with scenarios {
  with_tool(() => {
    above = each("Compra", "Uma compra à vista.", "do Cenário:", "Vale para <n>")
    feature = "Funcionalidade:\nCenário:\n{above}\nQuadno pago R$ 5 em <n>x\nExemplos:\n|n|\n|1|"
    expect_refusal(feature, "4: {like_a_step}")
  })
}

test "a description is refused if it's worded like any form" with scenarios {
  with_tool(() => {
    write_file("f.txt", `[que|] [o|a] cliente paga {valor}`)
    start = "Funcionalidade: F\nCenário: c\n"
    write_file("a.feature", "{start}Quadno a cliente paga R$ 5\nE o cliente paga R$ 5\n")
    write_file("b.feature", "{start}Aqui a cliente paga tudo.\nDado que a cliente paga R$ 5\n")
    expect run_command("check f.txt a.feature b.feature") == CommandResult {
      exit_code: 2,
      stdout: "1 file couldn't be checked, so unused phrases aren't listed.\n{one_match}",
      stderr: "stepmatch: a.feature:3: {like_a_step}\n",
    }
  })
}

test "a description is refused just if it's worded like a phrase, wherever it is" (seed: u32)
    with scenarios {
  with_tool(() => {
    var rng = random.new(seed)
    sample = Sample.random(edit rng)
    known = worded_phrases.filter(_ => rng.below(2) == 0)
    write_file("frases", known.map(phrase => phrase.0).join("\n"))
    command = one_of(edit rng, ["check frases a", "expand frases a"])
    for (number, tables) in headings_of(sample) {
      // Below any other heading, a keyword would make a real step.
      is_title = sample.titles.has(number)
      is_keyword = is_title and rng.below(3) > 0
      word = if is_keyword {
        one_of(edit rng, ["Dadas", "Quando", "Entao", "E", "*"])
      } else {
        one_of(edit rng, ["Quadno", "Given", "Dado:", "Como", "e", "-", "1.", "\""])
      }

      step = samples.random_step(edit rng)
      line = word + one_of(edit rng, [" ", "\t", " \t "]) + step
      write_file("a", sample.with_line(number, heading => "{heading}{sample.line_end}# {line}"))
      as_comment = run_command(command)
      expect as_comment.stderr == ""

      is_worded =
        tables.any(columns => known.any(phrase => phrase.1 == plain_wording(step, columns)))
      write_file("a", sample.with_line(number, heading => "{heading}{sample.line_end}  {line}"))
      done = run_command(command)
      if is_worded and (is_keyword or not is_title) {
        expect done.exit_code == 2 and done.stderr == "stepmatch: a:{number + 1}: {like_a_step}\n"
      } else {
        expect done == as_comment
      }
    }
  })
}

test "prose that's only a little like a step is accepted, as is a spare empty table"
    with scenarios {
  with_tool(() => {
    write_file("f.txt", "um lojista\no cliente é \{texto}\n")
    write_file(
      "a.feature",
      """
        Funcionalidade: A
          Como um lojista
          Quando o cliente reclama, quero saber quem é.
          - o cliente é "qualquer um"
          Esquema do Cenário: nomes
            Vale para um lojista
            # Quadno o cliente é "Ana"
            Dado um lojista
            Então o cliente é "<nome>"
            Exemplos: a fazer
              | nome |
            Exemplos: prontos
              | nome |
              | Ana  |
              | Bia  |
        """,
    )

    expect run_command("check f.txt a.feature") == CommandResult {
      stdout: "2 scenarios in 1 file. Steps: 4 matched, 0 unknown, 0 ambiguous.\n",
    }
  })
}

test "a mistyped heading doesn't join an empty one above it" with scenarios {
  with_tool(() => {
    (body, line) = each(
      (
        "@rascunho\nCenário: a escrever\n\nCenário Pix agendado\nDado pago R$ 5\nEntão algo novo",
        5,
      ),
      ("Contexto:\nCENARIO CT01: paga com Pix.\nDado pago R$ 5\nCenário: b\nDado pago R$ 6", 3),
      (
        "Esquema do Cenário: c\nDado pago R$ <v>\n@rascunho\nExemplos:\nExemplos 2:\n| v |\n| 10.50 |",
        6,
      ),
      ("Cenário: a escrever\nScenario: outro", 3),
    )

    expect_refusal("Funcionalidade: F\n{body}\n", "{line}: {like_a_heading}")
  })
}

test "a mistyped rule doesn't pass for prose" with scenarios {
  with_tool(() => {
    (above, slip) = each(
      ("@rascunho\nRegra: futura\nCenário: a escrever\n", "Regra 2: atual"),
      ("", "Regra 1.1: com taxa\nContexto:\nDado pago R$ 1"),
      ("Regra: uma\n", "rule : outra."),
    )

    feature = "Funcionalidade: F\n{above}{slip}\nCenário: b\nDado algo novo\nRegra: sem taxa\n"
    expect_refusal(feature, "{2 + above.count("\n")}: {like_a_heading}")
  })
}

test "ordinary prose isn't refused as a heading" with scenarios {
  with_tool(() => {
    feature = """
      Funcionalidade: F
      Cenários de erro ficam em outro arquivo.

      Dados de teste vêm do cadastro.
      Regras:
      Cenários cobertos:
      * Pix
      Cenário: a
      Fundo de 30 dias com resgate automático.
      Regra de negócio: só em dias úteis
      Dado pago R$ 5
      Esquema do Cenário: b
      Exemplo de 3 parcelas sem juros?
      Dado pago R$ <v>
      Exemplos:
      Exemplos de 2027!
      | v |
      | 1 |
      """

    expect run_on("check", `pago {valor}`, feature) == CommandResult {
      stdout: "2 scenarios in 1 file. Steps: 2 matched, 0 unknown, 0 ambiguous.\n",
    }
  })
}

test "an outline with no rows is refused" with scenarios {
  with_tool(() => {
    without_examples = """
      Funcionalidade: A
        Esquema do Cenário: nomes
          Então o cliente é "<nome>"
            | nome |
            | Ana  |
            | Bia  |
      """

    with_empty_table = """
      Funcionalidade: A
        Cenário: à vista
          Quando pago R$ <preço> em 1x
          Exemplos:
            | preço |
            # | 5,00 |
        Cenário: outro
          Então o cliente é "Bia"
      """

    expect_refusal(each(without_examples, with_empty_table), "2: {needs_rows}")
  })
}

test "a heading that could be prose is only refused for the steps below it" with scenarios {
  with_tool(() => {
    write_file("f.txt", `pago {valor}`)
    write_file("a.feature", "Funcionalidade: F\nCenário 1: Pix\nUma descrição.\nDado algo novo\n")
    write_file("b.feature", "Funcionalidade: F\nCenário de teste: Pix\nDado algo novo\n")
    write_file("c.feature", "Funcionalidade: F\nContexto:\ndo Cenário: Pix\nDado pago R$ 5\n")
    prose = """
      Funcionalidade: F
      Cenário de teste: Pix
      Uma descrição.
      Dados de teste vêm do cadastro
      Cenário 1: Pix
      Cenário 2: boleto
      Cenário: bom
      Dado pago R$ 5
      """

    write_file("d.feature", prose)
    places = ["a.feature:2", "b.feature:2", "c.feature:3"]
    expect run_command("check f.txt a.feature b.feature c.feature d.feature") == CommandResult {
      exit_code: 2,
      stdout: "3 files couldn't be checked, so unused phrases aren't listed.\n{one_match}",
      stderr: places.map(place => "stepmatch: {place}: {hides_steps_below}\n").join(""),
    }
  })
}

test "a line that begins with quando is only prose below an unfinished sentence" with scenarios {
  with_tool(() => {
    write_file("f.txt", `pago {valor}`)
    for (name, above) in [("a", "O Pix volta"), ("b", "O Pix volta\n"), ("c", "O Pix volta.")] {
      feature = "Funcionalidade: F\nCenário: {name}\n{above}\nquando falta saldo\nDado pago R$ 5\n"
      write_file("{name}.feature", feature)
    }

    places = ["b.feature:5", "c.feature:4"]
    expect run_command("check f.txt a.feature b.feature c.feature") == CommandResult {
      exit_code: 2,
      stdout: "2 files couldn't be checked, so unused phrases aren't listed.\n{one_match}",
      stderr: places.map(place => "stepmatch: {place}: {miscased_keyword}\n").join(""),
    }
  })
}
