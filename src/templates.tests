import random
import ./plain { Token }

// The wording and the values of the step in one part of a text, in a row of a table.
fn reduce_part(text: Str, step: Span, columns: Columns, row: [Cell]) -> (List<u8>, Values) {
  source = Source(text)
  var template = Template(), values = Values()
  template.reduce(source, step, columns)
  template.fill(source, row, edit values)
  (template.wording, values)
}

// The wording and the values of a step that has no table, for the tests of other modules.
pub fn reduce_step(step: Str) -> (List<u8>, Values) {
  reduce_part(step, Span { start: 0, end: step.size }, Columns.empty(), [])
}

// Reduces a step whose table has the column a, and shows its shape and then its values.
fn reduced(step: Str, cell: Str) -> Text {
  whole = Span { start: 0, end: step.size }
  (wording, values) = reduce_part(step, whole, Columns.of(["a"]), [Cell { raw: cell }])
  var shape = List<u8>()
  add_shape(
    edit shape,
    wording,
    hole => values.at(hole).kind,
    (edit out, words) => out.extend(words),
  )
  shape.utf8_lossy() + values.list().map(value => " [{value.lifted()}]").join("")
}

fn plain_step(step: Str) -> Text { reduced(step, "") }

test plain_step {
  `pago R$ 1.234,5 a "Zé 2"` => `pago {valor} a {texto} [1234.50] [Zé 2]`
  "em  12x,\ta 2,5%."        => `em {inteiro}x, a {número}%. [12] [2.5]`
  "de -R$ 1 a R$ -2 (-3)"    => `de {valor} a {valor} ({inteiro}) [-1.00] [-2.00] [-3]`
  "P2P em D-1 às 10:30"      => `P2P em D-{inteiro} às {código} [1] [10:30]`
  `“a "b"” e 'd'água'`       => `{texto} e {texto} [a "b"] [d'água]`
  `"a\"b\\" e "\d"`          => `{texto} e {texto} [a"b\] [\d]`
  `tela de 15" em R$ — sim`  => `tela de {inteiro}" em R$ — sim [15]`
  `1 < 2 > <b> "<b>"`        => `{inteiro} < {inteiro} > <b> {texto} [1] [2] [<b>]`
}

test reduced {
  "pago <a>", "R$ 5"            => `pago {valor} [5.00]`
  "pago R$ <a>", "-5,5"         => `pago {valor} [-5.50]`
  "pago R$ <a>,90", "5"         => `pago {valor} [5.90]`
  "pago R$ -<a>", "-5"          => `pago {valor inválido} [R$ --5]`
  "pago -<a>", "R$ dez"         => `pago {texto} [-R$ dez]`
  "em <a>/<a>/2027", "01"       => `em {código} [01/01/2027]`
  `vejo "Olá, <a>!"`, "5"       => `vejo {texto} [Olá, 5!]`
  "está <a>", "pago em 3 vezes" => `está {texto} [pago em 3 vezes]`
  "está <a>", ""                => `está {texto} []`
  "está <a>", "<a>"             => `está {texto} [<a>]`
  `vejo "<a>"`, `x" e "y`       => `vejo {texto} [x" e "y]`
}

// Reduces a step that comes after the line `before`, and is followed by a line that could extend
// it.
fn tokenize_by_masks(before: Str, step: Str, cells: [Text]) -> List<Token> {
  start = before.size + 1
  text = "{before}\n{step}\n1\"'”>"
  escaped = cells.map(cell => cell.replace(`\`, `\\`))
  (wording, values) = reduce_part(
    text,
    Span { start, end: start + step.size },
    Columns.of(["a", "nº b"]),
    [Cell { raw: escaped[0] }, Cell { raw: escaped[1] }],
  )

  var tokens = List<Token>()
  parts = wording.split(hole_mark).list()
  expect parts.size == values.count() + 1
  for index, words in parts {
    if index > 0 {
      value = values.at(index - 1)
      tokens.push(:value(value.kind.label, value.written.utf8_lossy()))
    }

    for char in words.utf8_lossy().chars { tokens.push(:wording(char)) }
  }

  tokens
}

test "the masks give the plain tokenizer's tokens" (seed: u32) {
  var rng = random.new(seed)
  for _ in 0..30 {
    before = plain.random_text(edit rng, 40)
    step = plain.random_text(edit rng, 1 + rng.below(100))
    cells = [plain.random_text(edit rng, 3), plain.random_text(edit rng, 6)]
    row: List<(Text, Text)> = [("a", cells[0]), ("nº b", cells[1])]
    expect (step, tokenize_by_masks(before, step, cells)) == (step, plain.tokenize(step, row))
  }
}

test "a step may repeat one character for longer than a block" {
  run = each(`\`, " ", "1", "1.", "é", "'", "“").repeat(each(63, 64, 65, 129))
  step = each(`a "`, "R$", "a") + run + `" 5"`
  expect tokenize_by_masks("", step, ["", ""]) == plain.tokenize(step, [])
}

test "every short step has the plain tokenizer's tokens, across the edge of a block" {
  for index, step in plain.short_steps() {
    expect (step, tokenize_by_masks("x".repeat(56 + index % 7), step, ["2", ""]))
      == (step, plain.tokenize(step, [("a", "2")]))
  }
}
