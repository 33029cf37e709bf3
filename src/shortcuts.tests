import ./document { Document }
import ./gherkin { Feature }

fn sole_fit(known: Str, step: Str) -> Size? {
  shortcuts = Shortcuts(Catalog(phrases.parse(known)))
  document = Document.of("Funcionalidade:\nCenário:\nE {step}\nExemplos:\n|n|\n|1|\n|2,5|")
  feature = Feature.of(document)
  header = feature.tables.header(document.bytes, feature.tables.list[0])
  var matcher = Matcher(shortcuts)
  matcher.prepare(document.bytes, feature.steps, feature.outlines[0].steps, header)
  matcher.sole_fit(0)
}

test sole_fit {
  "a\nem \{número}", "em <n>"           => 1
  "em \{valor}", "em R$ <n>"            => 0
  "em \{inteiro}", "em <n>"             => none
  "em \{inteiro}\nem \{número}", "em 1" => none
  "em 2", "em 1"                        => none
  "P\{inteiro}P", "P2P"                 => none
}

test "every byte of a wording counts, whatever its hash is" {
  size = each(0, 1, 55, 63, 64, 65, max_wording)
  entry = Entry { ..no_entry, size: u8(size) }
  var bytes = [u8(0); hashed]
  expect not entry.has(bytes, Span { start: 0, end: size + 1 })
  for at in 0..hashed {
    bytes[at] = 1
    expect entry.has(bytes, Span { start: 0, end: size }) == (at >= size)
    bytes[at] = 0
  }
}
