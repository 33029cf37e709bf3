test decode {
  "\u{feff}Dado".bytes  => "Dado"
  "carta\u{303}o".bytes => "cartão"
  "R$\u{a0}10,00".bytes => "R$ 10,00"
}

expect decode(concat(["a\ncart", [u8(0xE3)], "o"])) fails Mistake { line: 2, .. }

fn lines_of(text: Str) -> List<(Int, Text)> {
  source = Source(text)
  var lines = List<(Int, Text)>()
  source.each_line((number, line) => lines.push((number, source.slice(line))))
  lines
}

expect lines_of("  a b \r\n\n\t\n c") == [(1, "a b"), (4, "c")]
expect lines_of("") == []

test "a line is trimmed however many blocks its parts cover" {
  sizes = [0, 1, 62, 63, 64, 65, 130]
  word = "x".repeat(1 + each(sizes))
  text = " ".repeat(each(sizes)) + word + " ".repeat(each(sizes)) + each("", "\n")
  expect lines_of(text) == [(1, word)]
}
