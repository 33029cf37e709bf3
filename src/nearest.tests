import ./source { Source, Span }
import ./tables { Columns }
import ./templates { Template }
import ./values { Values }

const known = [
  `pago {texto}`,
  `pago {inteiro}`,
  `o cartão é aceito`,
  `o cartaz e acesso`,
  "ab",
  "ac",
]

fn suggestion(step: Str) -> Text {
  listed = phrases.parse(known.join("\n"))
  source = Source(step)
  var template = Template(), values = Values()
  template.reduce(source, Span { start: 0, end: step.size }, Columns.empty())
  template.fill(source, [], edit values)
  known[Finder(listed).nearest(template.wording, values.kinds()) else panic("there are phrases")]
}

test suggestion {
  "o cartao e aceito"          => "o cartão é aceito"  // An accent is one edit, though it's two bytes.
  `paguei "o cartão é aceito"` => `pago {texto}`
  "paguei 3"                   => `pago {inteiro}`
  "aç"                         => "ab"
}

expect Finder([]).nearest("a", []) is none

test "a phrase's fixed value counts by its kind, since one suggestion serves many steps" {
  listed = phrases.parse("em \{valor}\nem 2")
  expect Finder(listed).nearest(listed[0].wording, [:integer]) == 1
}
