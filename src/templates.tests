import ./tables { Table }

// Reduces a step whose table has the column a, and shows its shape and then its values.
fn reduced(step: Str, cell: Str) -> Text {
  text = "| a |\n{step}"
  source = Source(text)
  examples = Table.from_header(source, 1, Span { start: 0, end: 5 })
  var template = Template(), values = Values()
  template.reduce(source, Span { start: 6, end: text.size }, examples.columns)
  template.fill(source, [Cell { raw: cell }], edit values)
  shape_of(template.wording, values) + values.list().map(value => " [{value.lifted()}]").join("")
}

fn plain_step(step: Str) -> Text { reduced(step, "") }

test plain_step {
  `pago R$ 1.234,5 a "Zé 2"` => `pago {valor} a {texto} [1234.50] [Zé 2]`
  "em  12x,\ta 2,5%."        => `em {inteiro}x, a {número}%. [12] [2.5]`
  "de -R$ 1 a R$ -2 (-3)"    => `de {valor} a {valor} ({inteiro}) [-1.00] [-2.00] [-3]`
  "P2P em D-1 às 10:30"      => `P2P em D-{inteiro} às {código} [1] [10:30]`
  `“a "b"” e 'd'água'`       => `{texto} e {texto} [a "b"] [d'água]`
  `"a\"b\\" e "\d"`          => `{texto} e {texto} [a"b\] [\d]`
  `tela de 15" em R$ — sim`  => `tela de {inteiro}" em R$ — sim [15]`
  `1 < 2 > <b> "<b>"`        => `{inteiro} < {inteiro} > <b> {texto} [1] [2] [<b>]`
}

test reduced {
  "pago <a>", "R$ 5"            => `pago {valor} [5.00]`
  "pago R$ <a>", "-5,5"         => `pago {valor} [-5.50]`
  "pago R$ <a>,90", "5"         => `pago {valor} [5.90]`
  "em <a>/<a>/2027", "01"       => `em {código} [01/01/2027]`
  `vejo "Olá, <a>!"`, "5"       => `vejo {texto} [Olá, 5!]`
  "está <a>", "pago em 3 vezes" => `está {texto} [pago em 3 vezes]`
  "está <a>", ""                => `está {texto} []`
  "está <a>", "<a>"             => `está {texto} [<a>]`
  `vejo "<a>"`, `x" e "y`       => `vejo {texto} [x" e "y]`
}
