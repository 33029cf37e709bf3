import ./templates { reduce_step }

const known = [
  `pago {valor}`,
  `pago R$ 0,00`,
  `em {inteiro} dias`,
  `em {número} dias`,
  `em {código} dias`,
  `saio`,
  `saio`,
]

fn judged(step: Str) -> (Verdict, List<Size>) {
  catalog = Catalog(phrases.parse(known.join("\n")))
  (wording, values) = reduce_step(step)
  var fitting: List<Size> = [9]
  verdict = catalog.judge(wording, values, edit fitting).verdict
  (verdict, fitting)
}

test judged {
  "pago R$ 5"    => (:matched, [0])
  "pago R$0"     => (:ambiguous, [0, 1])
  "pago 5"       => (:unknown, [])
  "pago R$ 5.50" => (:unknown, [])
  "Pago R$ 5"    => (:unknown, [])
  "em 1,5 dias"  => (:matched, [3])
  "em 2 dias"    => (:ambiguous, [2, 3, 4])
  "saio"         => (:ambiguous, [5, 6])
  `pago {valor}` => (:unknown, [])
}
