import ./source { Source, Span }
import ./tables { Columns }
import ./templates { Template }

const known = [
  `pago {valor}`,
  `pago R$ 0,00`,
  `em {inteiro} dias`,
  `em {número} dias`,
  `em {código} dias`,
  `saio`,
  `saio`,
]

fn judged(step: Str) -> (Verdict, List<Size>) {
  catalog = Catalog(phrases.parse(known.join("\n")))
  source = Source(step)
  var template = Template(), values = Values(), fitting: List<Size> = [9]
  template.reduce(source, Span { start: 0, end: step.size }, Columns.empty())
  template.fill(source, [], edit values)
  verdict = catalog.judge(template.wording, values, edit fitting).verdict
  (verdict, fitting)
}

test judged {
  "pago R$ 5"    => (:matched, [0])
  "pago R$0"     => (:ambiguous, [0, 1])
  "pago 5"       => (:unknown, [])
  "pago R$ 5.50" => (:unknown, [])
  "Pago R$ 5"    => (:unknown, [])
  "em 1,5 dias"  => (:matched, [3])
  "em 2 dias"    => (:ambiguous, [2, 3, 4])
  "saio"         => (:ambiguous, [5, 6])
  `pago {valor}` => (:unknown, [])
}
