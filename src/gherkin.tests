import random
import unicode
import ./refusals { hides_steps_below, like_a_heading, miscased_keyword, needs_rows }
import ./samples { Sample, one_of }

// Shows each background's steps, and then each outline's name, rule, steps and rows' lines.
fn structure(text: Str) -> List<Text> {
  document = Document.of(text)
  feature = Feature.of(document)
  var shown =
    feature.backgrounds.map(background => joined(document, background.steps.of(feature.steps)))
  for outline in feature.outlines {
    rows = outline.tables.of(feature.tables.list)
      .map(table => { table.rows.of(feature.tables.rows).map(row => row.line) })

    steps = joined(document, outline.steps.of(feature.steps))
    shown.push("{outline.name.text_in(document.bytes)} {outline.rule}: {steps} {rows}")
  }

  shown
}

fn joined(document: Document, steps: [Step]) -> Text {
  steps.map(step => step.text.text_in(document.bytes)).join("; ")
}

const every_part = """
  # language: pt
  @pix
  Funcionalidade: Pix
    Quando alguém paga, isto é só uma descrição.
    Contexto:
      Dada uma conta
    Cenário: simples
      Outra descrição.
      Quando envio:
        ```json
        Cenário: dentro do texto
        ```
      * confiro
        | dados | do passo |
    Regra: limites
      Contexto:
        Dado um limite
      Esquema do Cenário: vários
        Então pago <a>
        Exemplos: baixos
          | a |
          | 1 |
          # | 2 |
          | 1 |
        @lento
        Exemplos:
          | b | a |
        Exemplos:
  """

expect structure(every_part) == [
  "uma conta",
  "um limite",
  "simples 0: envio:; confiro [[7]]",
  "vários 1: pago <a> [[22, 24], [], []]",
]

expect structure("# nada\n") == [""]
expect structure("Feature: Pix") fails Mistake { line: 1, message: "expected Funcionalidade:" }
expect structure("Cenário: a") fails Mistake { line: 1, message: "expected Funcionalidade:" }

fn refusal(body: Str) -> Text {
  _ = structure("Funcionalidade:\n{body}") catch mistake {
    return "{mistake.line}: {mistake.message}"
  }

  "accepted"
}

test "a line that's out of place is refused" {
  expect refusal("Funcionalidade:") == "2: a file has only one Funcionalidade:"
  expect refusal("Exemplos:") == "2: Exemplos: has to follow a scenario"
  expect refusal("Cenário:\nContexto:") == "3: Contexto: has to follow Funcionalidade: or Regra:"
  expect refusal("Cenário:\nDado") == "3: this step has only its keyword"
  expect refusal("Cenário:\nE a\n\"\"\"\n```") == "4: this doc string is never closed"
  expect refusal("Cenário:\nExemplos:\n|a|\nE a")
    == "5: expected a row, or a heading such as Cenário:"
}

test "a typo doesn't hide a step" {
  expect refusal("Cenário:\nE a\nQuadno b") == "4: expected a step, or a heading such as Cenário:"
  expect refusal("Cenário:\nENTÃO a") == "3: {miscased_keyword}"
  expect refusal(
    "{each("Cenário 1:", "cenário:", "Esquema do cenário:", "Contexto", "fundo :")}\nDado a"
  ) == "2: {hides_steps_below}"
}

test "each keyword begins a step, and nothing like one does" {
  keyword = each("Dado", "Dada", "Dados", "Dadas", "Quando", "Então", "Entao", "E", "Mas", "*")
  expect refusal("Cenário:\nE a\n{keyword}\tb") == "accepted"
  expect refusal("Cenário:\nE a\n{keyword}{each("x", "\u{0}", ":")} b")
    .starts_with("4: expected a step")
}

test "a mistyped heading doesn't hide the steps below it" {
  expect refusal(
    each(
      "Cenário 1: Pix\nUma descrição.\nDado a",
      "Cenário 1: Pix\n* a",
      "Esquema de Cenário: Pix\nDado a",
      "Exemplo 1: Pix\nDado a",
      "Scenario: Pix\nDado a",
      "cenário: Pix\ndado a",
    )
  ).starts_with("2: this has steps below it")

  expect refusal("Contexto:\nCenário 1: Pix\nDado a") == "3: {like_a_heading}"
  expect refusal("Contexto:\ndo Cenário: Pix\nDado a").starts_with("3: this has steps below it")
  expect refusal("Cenário:\nE <a>\nExemplos:\n|a|\n|1|\nCenários: Pix\nDado b")
    == "8: a step can't follow Exemplos:"
}

test "a mistyped heading doesn't hide the rows below it" {
  expect refusal("Cenário:\nE \"<a>\"\nExemplo:\n|a|\n|1|")
    == "5: a table has to follow a step, or Exemplos:"
}

test "prose that begins like a heading is only refused right above a step" {
  expect refusal("Cenário de teste: Pix\nDado a").starts_with("2: this has steps below it")
  expect refusal("Cenários cobertos:\n* Pix\nE boleto") == "accepted"
  expect refusal("Cenário 1: Pix\nCenário 2: boleto\n| a |\nCenário:\nDado a") == "accepted"
}

// A file with a slip may be refused, or read as it was meant. It may never be read in another way.
fn expect_no_misreading(sample: Sample, number: Int, slip: fn(Str) -> Text) {
  meant = structure(sample.text)
  found = structure(sample.with_line(number, slip)) catch mistake {
    expect mistake.line >= number or mistake.message == "this doc string is never closed"
    return
  }

  expect found == meant
}

// The lines of the headings that have steps or a table below them.
fn heading_lines(sample: Sample) -> List<Int> {
  blocks = sample.backgrounds + sample.outlines
  blocks.filter(block => not block.steps.is_empty()).map(block => block.line)
    + blocks.flat_map(block => block.examples)
}

fn mistyped_heading(edit rng: random.Rng, heading: Str) -> Text {
  right = heading.trim_suffix(":")
  wrong = match right {
    "Contexto" => one_of(edit rng, ["Background", "Cenário do Fundo"])
    "Exemplos" => one_of(edit rng, ["Exemplo", "Cenário", "Examples"])
    "Cenário" => one_of(edit rng, ["Cenários", "Exemplos", "Scenario", "Example"])
    else => one_of(edit rng, [right.replace(" do ", " de "), "Scenario Outline"])
  }

  name = one_of(edit rng, [right, wrong])
  one_of(edit rng, [name, name, unicode.lower(name), unicode.upper(name), name.replace("ç", "c")])
    + one_of(edit rng, [":", ":", "", " :", "1:", " 01:", " #2:", " 3 - Pix", " - Pix"])
}

test "no slip in a heading loses or moves a step or a row" (seed: u32) {
  var rng = random.new(seed)
  sample = Sample.random(edit rng)
  for number in heading_lines(sample) {
    expect_no_misreading(sample, number, heading => mistyped_heading(edit rng, heading))
  }
}

test "a tag doesn't hide the rest of its line" {
  expect refusal("@pix Cenário: Pix\nDado a") == "2: only tags and a comment can follow a tag"
  expect refusal("Cenário:\nE \"<a>\"\n@lento Exemplos:\n|a|\n|1|").starts_with("4: only tags")
  expect refusal("@pix @lento\t@a@b  # até março\nCenário:") == "accepted"
}

test "no heading, step or row is lost to a tag before it" (seed: u32) {
  var rng = random.new(seed)
  sample = Sample.random(edit rng)
  for number in 1..=sample.line_count {
    tags = one_of(edit rng, ["@pix ", "@a @b\t", "@issue#12 ", "@ "])
    expect_no_misreading(sample, number, line => tags + line)
  }
}

test "a description doesn't hide a first step whose keyword is miscased" {
  expect refusal(each("Cenário:\nUm Pix comum.\ndado a\nQuando b", "Contexto:\nUm Pix\nDADO a"))
    == "4: {miscased_keyword}"
}

test "a sentence may be wrapped before a word such as quando, but not across a blank line" {
  expect refusal("Cenário:\nO Pix volta\nquando falta saldo\nDado a") == "accepted"
  expect refusal("Cenário:\nO Pix volta\n\nquando falta saldo").starts_with("5: a step's keyword")
}

test "no step is lost to its keyword's case" (seed: u32) {
  var rng = random.new(seed)
  sample = Sample.random(edit rng)
  for (number, _) in (sample.backgrounds + sample.outlines).flat_map(block => block.steps) {
    keyword = one_of(edit rng, ["dado", "dadas", "DADO", "quando", "QUando", "então", "ENTAO"])
    expect_no_misreading(
      sample,
      number,
      step => "{keyword} {step.trim().cut_in(ascii_set(" \t")).1 else ""}",
    )
  }
}

test "a doc string on one line doesn't hide the lines up to the next" {
  fence = each(`"""`, "```")
  expect refusal("Cenário:\nE a\n{fence}x{fence}\nCenário:\nE b\n{fence}y{fence}")
    == "4: a doc string has to be closed on a line of its own"
}

test "no scenario is lost between two doc strings, wherever their lines are broken" {
  fence = each(`"""`, "```")
  var text = "Funcionalidade:\n"
  for name in ["a", "b"] {
    text.add("Cenário: {name}\nE {name}\n")
    text.add("{fence}{each("", " ", "\n")}texto{each("", " ", "\n")}{fence}\n")
  }

  found = structure(text) catch mistake {
    expect mistake.line >= 4
    return
  }

  expect found.size == 3 and found[1].starts_with("a 0: a ") and found[2].starts_with("b 0: b ")
}

test "a feature is refused just if an outline has no rows, and at its heading" (seed: u32) {
  var rng = random.new(seed)
  sample = Sample.random(edit rng, may_lack_rows: true)
  if sample.outlines.first_where(outline => outline.rows.is_empty()) is some(empty) {
    expect structure(sample.text) fails Mistake { line: empty.line, message: needs_rows }
  } else {
    expect Feature.of(Document.of(sample.text)).outlines.size == sample.outlines.size
  }
}

test "only a plain scenario may do without examples, however the headings are spelled" {
  heading = each(
    "Cenário",
    "Cenario",
    "Exemplo",
    "Esquema do Cenário",
    "Esquema do Cenario",
    "Delineação do Cenário",
    "Delineacao do Cenario",
  )
  examples = each("", "Exemplos:\n", "Cenários:\n|a|\n", "Cenarios:\n|a|\nExemplos:\n|b|\n")
  found = refusal("{heading}:\n{each("", "E a\n")}{examples}{each("", "Cenário:", "Regra:")}")
  expect found
    == if examples == "" and not heading.has(' ') { "accepted" } else { "2: {needs_rows}" }
}

// The lines of the rows and the plain scenarios that are drafts.
fn draft_lines(body: Str) -> List<Int> {
  all = Feature.of(Document.of("Funcionalidade:\n{body}")).tables
  all.list
    .filter(table => table.is_draft)
    .flat_map(table => table.rows.of(all.rows).map(row => row.line))
}

fn marks_draft(tags: Str) -> Bool { not draft_lines("{tags}\nCenário:").is_empty() }

test marks_draft {
  "@rascunho"                    => true
  "  @pix\t@rascunho @a # b"     => true
  "@rascunho\n\n# março\n@lento" => true
  "@rascunhos @Rascunho"         => false
  "@pix@rascunho @rascunho#12"   => false
  "@pix #a @rascunho"            => false
  "# @rascunho"                  => false
}

test "a draft ends with what its heading covers" {
  expect draft_lines("@rascunho\nCenário:\nCenário:") == [3]
  expect draft_lines("@rascunho\nCenário:\nExemplos:\n|a|\n|1|\nExemplos:\n|a|\n|2|") == [6, 9]
  expect draft_lines("Cenário:\n@rascunho\nExemplos:\n|a|\n|1|\nExemplos:\n|a|\n|2|") == [6]
  expect draft_lines("Cenário:\n@rascunho\nRegra:\nCenário:\nCenário:\nRegra:\nCenário:") == [5, 6]
}

test "@rascunho means nothing above a background, or a line that isn't a heading" {
  above_next_heading = each(
    "@rascunho\nContexto:",
    "@rascunho\nUma descrição.",
    "Cenário:\n@rascunho\nE a",
    "Cenário:\nE a\n@rascunho\n| do passo |",
    "Cenário:\nE a\n@rascunho\n```\n```",
    "Cenário:\nE a\n```\n@rascunho\n```",
    "Cenário:\nExemplos:\n|a|\n@rascunho\n|1|",
    "Cenário:\nExemplos:\n|a|\n|1|\nExemplos:\n@rascunho\n|a|",
  )
  expect draft_lines("{above_next_heading}\nCenário:\n@rascunho") == []
}

expect refusal("@rascunho Cenário:") == "2: only tags and a comment can follow a tag"
expect refusal("@rascunho\nEsquema do Cenário:\nE a") == "3: {needs_rows}"

// The lines of the headings of all scenarios, backgrounds and tables.
fn inner_headings(sample: Sample) -> List<Int> {
  (sample.backgrounds + sample.outlines).flat_map(block => block.examples + [block.line])
}

fn described(sample: Sample, heading: Int, lines: [Text]) -> Text {
  sample.with_line(heading, own => own + sample.line_end + lines.join(sample.line_end))
}

fn in_any_case(edit rng: random.Rng, word: Str) -> Text {
  word.char_list().map(char => one_of(edit rng, ["{char}", unicode.upper("{char}")])).join("")
}

const heading_words = [
  "cenário", "cenario", "cénarío", "esquema", "esquema do cenário", "delineação", "delineacao",
  "exemplo", "contexto", "fundo", "scenario", "example", "background",
]

// Lines that a description may have, whatever its heading is.
const other_lines = ["", "# nota", "@rascunho", "Uma frase.", "Uma frase que segue no"]

test "no line that begins like a heading is prose in a scenario, a background or a table" (
  seed: u32,
) {
  var rng = random.new(seed)
  sample = Sample.random(edit rng)
  for heading in inner_headings(sample) {
    word = one_of(edit rng, heading_words)
    slip = in_any_case(edit rng, word)
      + one_of(edit rng, ["", "s", "zinho", " Pix agendado", " CT01", "2", ". Pix", ", com saldo"])
      + one_of(edit rng, ["", " :", " : paga.", ";", "…", " - Pix"])
    text = described(sample, heading, [one_of(edit rng, other_lines), "  {slip}"])
    expect structure(text) fails Mistake { line: heading + 2, message: like_a_heading }
  }
}

test "in any description, a rule's keyword is refused just if no letter comes before its colon" (
  seed: u32,
) {
  var rng = random.new(seed)
  sample = Sample.random(edit rng)
  for heading in sample.titles + inner_headings(sample) {
    is_listing = sample.titles.has(heading) and rng.below(3) == 0
    above = if is_listing { "Cenário 1:" } else { one_of(edit rng, other_lines) }
    word = one_of(edit rng, ["regra", "rule"])
    letters = one_of(edit rng, ["", "", "", "s", " de negócio", " é"])
    line = in_any_case(edit rng, word)
      + one_of(edit rng, [" ", "\t", "2", " 1.1", " #3 –", " (4) ×"])
      + letters
      + one_of(edit rng, [":", ": atual", ": atual."])

    // A step mustn't follow the listed scenario before the next heading.
    below = if is_listing { "Regra:" } else { "" }
    text = described(sample, heading, [above, line, below])
    if letters == "" {
      expect structure(text) fails Mistake { line: heading + 2, message: like_a_heading }
    } else {
      expect structure(text) == structure(described(sample, heading, ["", "", below]))
    }
  }
}

test "a sentence is never taken for a heading, however it begins" (seed: u32) {
  var rng = random.new(seed)
  sample = Sample.random(edit rng)
  for heading in sample.titles + inner_headings(sample) {
    word = one_of(edit rng, heading_words[..] + ["regra", "rule", "do cenário"])
    sentence = in_any_case(edit rng, word)
      + one_of(edit rng, ["", "s", " 1", " de 30 dias", "s (DI e ações)", " - Pix", " de erro"])
      + one_of(edit rng, [".", "!", "?", "... \t"])

    // Below a feature or a rule, this is prose too, though it begins with a step's keyword.
    below = if sample.titles.has(heading) { "Dados de teste vêm do cadastro." } else { "" }
    expect structure(described(sample, heading, [sentence, below]))
      == structure(described(sample, heading, ["", ""]))
  }
}
