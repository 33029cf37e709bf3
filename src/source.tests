test decode {
  "\u{feff}Dado".bytes  => "Dado"
  "carta\u{303}o".bytes => "cartão"
  "R$\u{a0}10,00".bytes => "R$ 10,00"
}

expect decode(concat(["a\ncart", [u8(0xE3)], "o"])) fails Mistake { line: 2, .. }
