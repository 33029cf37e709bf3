import ./source { Mistake }

fn lines_of(bytes: [u8]) -> List<(Int, Text)> {
  document = Document.of(bytes)
  var lines = List<(Int, Text)>()
  document.each_line((number, line) => lines.push((number, line.text_in(document.bytes))))
  lines
}

expect lines_of("  a b \r\n\n\t\n c") == [(1, "a b"), (4, "c")]
expect lines_of("") == []
expect lines_of("\n".repeat(1000) + "a") == [(1001, "a")]

test "a line is trimmed however many blocks its parts cover" {
  sizes = [0, 1, 62, 63, 64, 65, 130]
  word = "x".repeat(1 + each(sizes))
  text = " ".repeat(each(sizes)) + word + " ".repeat(each(sizes)) + each("", "\n")
  expect lines_of(text) == [(1, word)]
}

test "a line ends at LF, at CR LF or at a lone CR" {
  expect lines_of(" ".repeat(each(0..=64)) + "a\nb\r\nc\r \r d")
    == [(1, "a"), (2, "b"), (3, "c"), (5, "d")]
}

test "skipping the decoder changes nothing, wherever a character falls" {
  edges: [u8] = [0x41, 0x80, 0x83, 0xA0, 0xBF, 0xC0, 0xC1, 0xC2, 0xCB, 0xCC, 0xE2, 0xFF]
  bytes = concat(["a".repeat(each(0, 62, 63, 64)), [each(edges), each(edges)]])
  if bytes.utf8() is none {
    expect lines_of(bytes) fails Mistake { line: 1, .. }
  } else {
    expect lines_of(bytes).map(line => line.1).join("") == decode(bytes).trim()
  }
}

test "a file leaves nothing behind for the next" {
  var document = Document.of("é\n".repeat(200))
  document.load("a".bytes)
  expect document.line_count == 1 and document.bytes.starts_with("a\n ")
}
