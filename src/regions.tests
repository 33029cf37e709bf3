// Lists the regions of some steps, and then the odd steps, with a window's edge at every byte.
fn found(steps: Str) -> Text {
  var regions = Regions(), answers = Set<Text>()
  for shift in 0..=64 {
    stream = concat(["  ", "x".repeat(shift), "\n{steps}\n"])
    regions.find(stream + List.filled(windows.padding, u8('x')), stream.size)
    spans = List.filled_by(
      regions.count,
      index => stream[regions.starts[index]..regions.ends[index]].utf8_lossy(),
    )
    answers.add("{spans.filter(span => span != "\n").join("~")} {Set.of(regions.odd_steps).keys()}")
  }

  answers.keys().join(" or ")
}

test found {
  `pago R$ 1.234,5, a "Zé <a> 2".` => `R$ 1.234,5~"Zé <a> 2" []`
  "de -R$ 1 a R$ -2 (-3) D-1"      => "-R$ 1~R$ -2~-3~1 []"
  "R$ <a b>,90 e x<c>"             => "R$ <a b>,90~<c> []"
  `“a "b"” e 'd'água' d'água —`    => `“a "b"”~'d'água' []`
  "a \" 1\n\"b\" 2"                => `" 1~"b"~2 [1]`
  "a < b\nc"                       => "< b []"
  "P2P\na  b\n1\"c\"\n\"d\"2\n\\"  => `2~1"c"~"d"2 [1, 2, 3, 4, 5]`
}
