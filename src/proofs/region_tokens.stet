// Why the regions of a step that isn't odd are the plain tokenizer's values, if each has the form
// of one, and why all that lies between them is wording.
part of sketch

// One step of a stream, which begins at `start`.
spec data Line { stream: [u8], start: Int, plain: Plain }

spec fn Line.end(self) -> Int { @start + @plain.end }

spec fn Line.byte(self, at: Int) -> u8 { byte_at(@stream, at) }

spec fn Line.is_regular(self) -> Bool {
  lead <= @start <= @end() < @stream.size
    and @plain.text == @stream[@start..@end()]
    and (is_feed(@stream, @start - 1) or (@start == lead and @byte(0) == ' ' and @byte(1) == ' '))
    and is_feed(@stream, @end())
    and tokens.is_within_line(@stream, @start, @end())
    and every at in @start..=@end() { not regions.is_odd(@stream, at) }
}

// The plain tokenizer finds one value there, and its kind in this row is among these.
spec fn Line.has_value(self, region: Span, row: [Cell], kinds: KindSet) -> Bool {
  (found, end) = @plain.token(region.start - @start)
  end == region.end - @start
    and found.wording == [hole_mark]
    and found.blanks is [blank]
    and includes(kinds, blank.kind_in(row))
}

spec fn Line.has_region(self, region: Span) -> Bool {
  @start <= region.start
    and region.end <= @end()
    and regions.is_run(@stream, region.start, region.end)
    and not is_in_value(@stream, region.end)
}

proof fn byte_is_regular(line: Line, at: Int) {
  require line.is_regular(), line.start <= at <= line.end()

  spec own = at - line.start
  claim not regions.is_odd(line.stream, at) and is_feed(line.stream, at) == (at == line.end())
  claim byte_at(line.plain.text, own) == if at == line.end() { ' ' } else { line.byte(at) }
  claim not tokens.is_escaped(line.plain.text, own)
  claim follows_word(line.plain.text, own)
    == (follows_word(line.stream, at) and not is_feed(line.stream, at - 1))
}

proof fn gap_is_wording(line: Line, start: Int, end: Int) {
  require line.is_regular(), line.start <= start, end <= line.end(), is_gap(line.stream, start, end)
  decreases end - start
  claim line.plain.tokens(start - line.start)
    == Tokens { wording: line.stream[start..end] }.then(line.plain.tokens(end - line.start))

  if start < end {
    own = start - line.start
    byte_is_regular(line, start)
    byte_is_regular(line, start + 1)
    prove line.plain.bare_end(own) is none
    prove line.plain.opener(own) is none
    gap_is_wording(line, start + 1, end)
  }
}

spec fn last_byte_of(quote: Quote) -> u8 {
  match quote {
    :double => '"'
    :single => '\''
    :curly => 0x9D
  }
}

// A quote that's open before `at` is first closed at the end of its region.
proof fn quote_closes_region(line: Line, region: Span, quote: Quote, at: Int) {
  require line.is_regular(), line.has_region(region)
  require region.start + quote.opener.size <= at <= region.end,
    awaited(line.stream, at) == last_byte_of(quote)
  require line.plain.has(region.start - line.start, quote.opener)
  decreases region.end - at

  spec from = max(at + 1 - quote.closer.size, region.start + quote.opener.size)
  claim line.plain.next_closer(from - line.start, quote)
    == region.end - quote.closer.size - line.start

  byte_is_regular(line, at)
  byte_is_regular(line, at + 1)

  if awaited(line.stream, at + 1) is not none { quote_closes_region(line, region, quote, at + 1) }
}

proof fn quoted_region_is_text(line: Line, region: Span, row: [Cell]) {
  require line.is_regular(), line.has_region(region), is_quote(line.byte(region.start))
  claim line.has_value(region, row, only(:text))

  (first, own) = (line.byte(region.start), region.start - line.start)
  quote: Quote = match first {
    '"' => :double
    '\'' => :single
    else => :curly
  }

  byte_is_regular(line, region.start)
  prove awaited(line.stream, region.start) is none
    and not regions.is_in_angles(line.stream, region.start)
  prove awaited(line.stream, region.start + 1) == last_byte_of(quote)
  if quote is :curly {
    prove awaited(line.stream, region.start + 2) == last_byte_of(quote)
  }

  quote_closes_region(line, region, quote, region.start + quote.opener.size)
}

// A bare value can begin where its region does, and doesn't go on past the region's end.
proof fn region_bounds_figure(line: Line, region: Span) {
  require line.is_regular(), line.has_region(region), line.byte(region.end - 1) is '0'..='9' | '>'
  require line.byte(region.start) is '0'..='9' | '-' | 'R' | '<'
  claim line.plain.may_begin_bare(region.start - line.start)
  claim line.plain.figure_end(region.end - line.start) == region.end - line.start

  byte_is_regular(line, region.start)
  byte_is_regular(line, max(region.start - 1, line.start))
  prove awaited(line.stream, region.start) is none
}

// As far as the bytes from `start` read as a figure, the tokenizer takes them for one.
proof fn stages_follow_tokenizer(plain: Plain, start: Int, end: Int) {
  require 0 <= start <= end <= plain.end

  spec stage = stage_after(plain.text[start..end])

  require stage is not :text, every at in start..end { byte_at(plain.text, at) >= ' ' }
  decreases end

  claim is_at_stage(plain, start, end, stage)
  claim every at in start..end { byte_at(plain.text, at) is ' ' | '$' | ','..=':' | 'R' }

  if end > start { stages_follow_tokenizer(plain, start, end - 1) }
}

spec fn is_at_stage(plain: Plain, start: Int, end: Int, stage: Stage) -> Bool {
  (text, figure) = (plain.text, plain.skip_prefix(start))
  is_signed = byte_at(text, start) == '-'
  currency = start + Int(is_signed)
  has_currency = byte_at(text, currency) == 'R' and byte_at(text, currency + 1) == '$'
  match stage {
    :text => true
    :start => end == start
    :minus => is_signed and end == currency
    :capital_r | :minus_r =>
      is_signed == (stage is :minus_r) and byte_at(text, currency) == 'R' and end == currency + 1
    :currency | :minus_currency => is_signed == (stage is :minus_currency)
      and has_currency
      and currency + 2 <= end <= plain.skip_blanks(currency + 2)
    :currency_minus => has_currency and end == figure
    else => figure < end
      and byte_at(text, figure).is_digit()
      and byte_at(text, start) is '0'..='9' | '-' | 'R'
      and byte_at(text, end - 1).is_digit() == (stage.kind is not :text)
      and every at in figure..end {
        byte_at(text, at).is_digit()
          or (tokens.is_separator(byte_at(text, at))
            and (at + 1 == end or byte_at(text, at + 1).is_digit()))
      }
  }
}

proof fn figure_is_one_value(line: Line, region: Span, row: [Cell]) {
  require line.is_regular(), line.has_region(region)

  spec kind = plain_kind(line.stream[region.start..region.end])

  require kind is not :text

  claim line.has_value(region, row, only(kind))

  (plain, start, end) = (line.plain, region.start - line.start, region.end - line.start)
  prove plain.text[start..end] == line.stream[region.start..region.end]

  stages_follow_tokenizer(plain, start, end)
  region_bounds_figure(line, region)
  figure = plain.skip_prefix(start)
  prove every at in figure..end + 1 { plain.figure_end(at) == plain.figure_end(figure) }
  templates.copies_literal(plain, start, end, end, none)
  templates.literal_fills_as_itself(plain.text, start, end, row)
}

// The masks would pass over spaces around a figure, but its region has none.
proof fn region_is_its_cell(line: Line, region: Span) {
  require line.is_regular(), line.has_region(region), region.size() < window_size
  require region.start + window_size <= line.stream.size
  claim as_cell(region).written(line.stream, 0) is some(written)
    and (plain_kind(written) is :text or written == line.stream[region.start..region.end])

  (cell, size) = (as_cell(region), region.size())
  window = cell.window(line.stream)
  prove every k in 0..64 { byte_at(window, k) == line.byte(region.start + k) }
  prove every k in 0..64 { has_bit(cell.ends, k) == (k == size) }
  prove has_bit(cell.ends, size) and kind_sets.can_end(window, size)
  prove every k in 0..size { kind_sets.can_pass(window, cell.ends, k) } by {
    byte_is_regular(line, region.start + k)
  }

  kept = windows.trimmed(window, Span { start: 0, end: size })
  if plain_kind(window[kept.start..kept.end]) is not :text {
    (own, end) = (region.start - line.start, region.start + kept.end)
    byte_is_regular(line, region.start)
    prove awaited(line.stream, region.start) is none
    prove kept.start == 0 by { prove not windows.is_blank(byte_at(window, 0)) }

    stages_follow_tokenizer(line.plain, own, own + kept.end)
    prove every at in region.start..end {
      line.byte(at) == byte_at(line.plain.text, at - line.start)
    }

    prove every at in region.start..end {
      awaited(line.stream, at + 1) is none and not regions.is_in_angles(line.stream, at)
    }

    prove kept.end == size by {
      prove not (windows.is_blank(byte_at(window, kept.end)) and is_in_value(line.stream, end))
    }
  }
}

proof fn placeholder_is_one_value(
  line: Line,
  region: Span,
  row: [Cell],
  header: Header,
  column: Int,
) {
  require line.is_regular(), line.has_region(region), line.byte(region.end - 1) == '>'
  require header.covers(line.plain.columns, row), names_column(line.stream, region, header, column)

  spec kinds = bound_kinds(line.stream, region, header, column)
  claim (kinds & unsure) != 0 or line.has_value(region, row, kinds)

  name = name_in(line.stream, region)
  (plain, start, end) = (line.plain, region.start - line.start, region.end - line.start)
  angle = name.start - 1 - line.start
  prove every at in start..end { byte_at(plain.text, at) == line.byte(line.start + at) }
  prove every at in name.start..name.end { line.stream[at] != '\\' } by {
    byte_is_regular(line, at)
  }

  prove plain.next_angle(angle + 1) == end - 1 by { prove byte_at(plain.text, end - 1) == '>' }
  tables.name_is_a_placeholder(
    header,
    plain.columns,
    row,
    column,
    line.stream,
    name,
    plain.text[angle..plain.end],
  )
  prove plain.placeholder(angle) == (column, end)
  prove plain.skip_prefix(start) == angle
  region_bounds_figure(line, region)
  prove plain.bare_end(start) == end
  templates.copies_literal(plain, start, angle, end, none)
  templates.literal_fills_as_itself(plain.text, start, angle, row)
  cell = tables.unescaped(row[column].raw)
  prove plain.parts(angle, end, none) == [tokens.Part.cell(column)]
  prove tokens.filled(plain.parts(start, end, none), row) == plain.text[start..angle] + cell
  if angle > start {
    money_has_its_kinds(header.kinds[column], plain_kind(cell))
    figures.currency_makes_money(plain.text[start..angle], cell)
  }
}

proof fn money_has_its_kinds(kinds: KindSet, kind: Kind) {
  require includes(kinds, kind)
  claim (as_money[kinds] & unsure) != 0
    or (kind is :integer | :decimal | :code
      and includes(as_money[kinds], figures.with_currency(kind)))
}

spec fn angle_in(stream: [u8], region: Span) -> Int {
  has_currency = byte_at(stream, region.start) == 'R' and byte_at(stream, region.start + 1) == '$'
  region.start + if has_currency { 2 + Int(byte_at(stream, region.start + 2) == ' ') } else { 0 }
}

spec fn name_in(stream: [u8], region: Span) -> Span {
  end = max(region.end - 1, 0)
  Span { start: min(angle_in(stream, region) + 1, end), end }
}

spec fn names_column(stream: [u8], region: Span, header: Header, column: Int) -> Bool {
  byte_at(stream, angle_in(stream, region)) == '<'
    and header.is_named(column, stream, name_in(stream, region))
}

spec fn bound_kinds(stream: [u8], region: Span, header: Header, column: Int) -> KindSet {
  kinds = header.kinds.get(column) else unsure
  if angle_in(stream, region) == region.start { kinds } else { as_money[kinds] }
}
