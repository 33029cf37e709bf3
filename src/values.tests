fn lift(written: Str, opening: Opening = :other) -> Text {
  var values = Values()
  values.add(opening, (edit text) => text.extend(written))
  "{values.at(0).kind.name} {values.at(0).lifted()}"
}

test lift {
  "12"                                   => "integer 12"
  "007"                                  => "integer 7"
  "-1.234.567"                           => "integer -1234567"
  "-0"                                   => "integer 0"
  "2,50"                                 => "decimal 2.5"
  "-0,01"                                => "decimal -0.01"
  "1.000,00"                             => "decimal 1000"
  "R$ 1.234,56"                          => "amount 1234.56"
  "R$10"                                 => "amount 10.00"
  "R$ 1.500"                             => "amount 1500.00"
  "-R$ 0,5"                              => "amount -0.50"
  "R$  -5,899"                           => "amount -5.899"
  "-R$ 0,00"                             => "amount 0.00"
  "R$ 123456789012345678901234567890,01" => "amount 123456789012345678901234567890.01"
  "R$ 10.50"                             => "bad_amount R$ 10.50"
  "R$ 1,234.56"                          => "bad_amount R$ 1,234.56"
  "R$ 0.500"                             => "bad_amount R$ 0.500"
  "1234.567"                             => "code 1234.567"
  "123.456.789-09"                       => "code 123.456.789-09"
  "07/01/2027"                           => "code 07/01/2027"
  "1,2,3"                                => "code 1,2,3"
  "-R$ -1"                               => "text -R$ -1"
  "R$ 5 de troco"                        => "text R$ 5 de troco"
  "10,"                                  => "text 10,"
  ""                                     => "text "
  `"12"`                                 => "text 12"
  `"`                                    => `text "`
  `"a" e "b"`                            => `text "a" e "b"`
}

expect lift("R$ 5", :quote) == "text R$ 5"
expect lift(`R$ "5"`, :currency) == `bad_amount R$ "5"`

test "any amount is lifted to the centavo" (reais: u32, centavos: u8, is_grouped: Bool) {
  whole = if is_grouped { Int(reais).with_commas().replace(",", ".") } else { "{reais}" }
  places = Int(centavos % 100).zero_pad(2)
  expect lift("R$ {whole},{places}") == "amount {reais}.{places}"
  if reais > 0 {
    expect lift("-R$ {whole},{places}") == "amount -{reais}.{places}"
  }
}
