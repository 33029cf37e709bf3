// The plain tokenizer that claims compare the two fast ones with. It reads one byte at a time, and
// is never built.
import ./figures { plain_kind }
import ./tables { Cell, Names, unescaped }
import ./templates { Quote, hole_mark }
import ./values { Kind, Opening, Value, Values, kind_after }

// A text is read as if it had spaces on both sides.
pub spec fn byte_at(text: [u8], at: Int) -> u8 { text.get(at) else ' ' }

pub spec fn is_blank(byte: u8) -> Bool { byte is ' ' | '\t' | '\r' | '\n' }

pub spec fn is_separator(byte: u8) -> Bool { byte is '.' | ',' | '/' | ':' | '-' }

// A letter such as ç has two bytes, and this is the first.
pub spec fn is_wide_letter(byte: u8) -> Bool { byte is 0xC3..=0xDF }

pub spec fn is_in_word(byte: u8) -> Bool {
  byte is 'a'..='z' | 'A'..='Z' | '0'..='9' | '_' or is_wide_letter(byte)
}

// This is all that the proofs need to know of UTF-8.
pub spec fn is_well_encoded(text: [u8], at: Int) -> Bool {
  byte_at(text, at) < 0xFE
    and (byte_at(text, at + 1) >= 0x80 or not is_wide_letter(byte_at(text, at)))
}

pub spec fn is_within_line(text: [u8], start: Int, end: Int) -> Bool {
  0 <= start <= end <= text.size
    and (start == end or not is_wide_letter(byte_at(text, end - 1)))
    and every at in start..end { byte_at(text, at) != '\n' and is_well_encoded(text, at) }
}

pub spec fn follows_word(text: [u8], at: Int) -> Bool {
  is_in_word(byte_at(text, at - 1)) or is_wide_letter(byte_at(text, at - 2))
}

pub spec fn is_escaped(text: [u8], at: Int) -> Bool {
  at > 0 and byte_at(text, at - 1) == '\\' and not is_escaped(text, at - 1)
}

pub spec fn is_sign(text: [u8], at: Int) -> Bool {
  before = byte_at(text, at - 1)
  byte_at(text, at) == '-' and (is_blank(before) or before == '(')
}

// A step that ends at `end`, and its table's columns. It has no row, so no cell can have any effect
// on its wording, or on where its values begin and end.
pub spec data Plain { text: [u8], end: Int, columns: Names } where 0 <= end <= text.size

pub spec fn Plain.has(self, at: Int, part: [u8]) -> Bool {
  0 <= at <= @end and @text[at..@end].starts_with(part)
}

pub spec fn Plain.skip_blanks(self, at: Int) -> Int {
  decreases max(@end - at, 0)
  claim at <= result <= max(at, @end) and (result >= @end or not is_blank(byte_at(@text, result)))
  claim every blank in at..result { is_blank(byte_at(@text, blank)) }

  if at < @end and is_blank(byte_at(@text, at)) { @skip_blanks(at + 1) } else { at }
}

pub spec fn Plain.next_angle(self, at: Int) -> Int {
  decreases max(@end - at, 0)
  claim at <= result <= max(at, @end) and (result >= @end or byte_at(@text, result) is '<' | '>')
  claim every other in at..result { byte_at(@text, other) is not '<' | '>' }

  if at < @end and byte_at(@text, at) is not '<' | '>' { @next_angle(at + 1) } else { at }
}

// Returns its column and its end.
pub spec fn Plain.placeholder(self, at: Int) -> (Int, Int)? {
  claim if result is some((_, end)) { 0 <= at < end <= @end and @text[at] == '<' }

  if at >= @end or byte_at(@text, at) != '<' { return none }
  (column, size) = try tables.named(@columns, @text[at..@end], @next_angle(at + 1) - at)
  (column, at + size)
}

pub spec fn Plain.begins_figure(self, at: Int) -> Bool {
  at < @end and (byte_at(@text, at).is_digit() or @placeholder(at) is not none)
}

// A figure is digits and placeholders, with single separators between them.
pub spec fn Plain.figure_end(self, at: Int) -> Int {
  decreases max(@end - at, 0)
  claim at + Int(@begins_figure(at)) <= result <= max(at, @end)

  if at >= @end { return at }
  if @placeholder(at) is some((_, end)) { return @figure_end(end) }

  byte = byte_at(@text, at)
  if byte.is_digit() or (is_separator(byte) and @begins_figure(at + 1)) {
    @figure_end(at + 1)
  } else {
    at
  }
}

// Passes over `-`, `R$`, `-R$` or `R$ -`.
pub spec fn Plain.skip_prefix(self, at: Int) -> Int {
  claim result >= at

  is_signed = @has(at, "-")
  currency = at + Int(is_signed)
  if not @has(currency, "R$") { return currency }

  figure = @skip_blanks(currency + 2)
  figure + Int(not is_signed and @has(figure, "-"))
}

pub spec fn Plain.may_begin_bare(self, at: Int) -> Bool {
  match byte_at(@text, at) {
    '0'..='9' | 'R' => not follows_word(@text, at)
    '<' => true
    else => is_sign(@text, at)
  }
}

pub spec fn Plain.bare_end(self, at: Int) -> Int? {
  claim if result is some(end) { at < end <= @end }

  figure = @skip_prefix(at)
  if @may_begin_bare(at) and @begins_figure(figure) { @figure_end(figure) } else { none }
}

pub spec fn Plain.opener(self, at: Int) -> Quote? {
  if is_escaped(@text, at) { return none }
  if @has(at, "\"") { return :double }
  if @has(at, "“") { return :curly }
  if @has(at, "'") and not follows_word(@text, at) { :single } else { none }
}

pub spec fn closes(text: [u8], end: Int, at: Int, quote: Quote) -> Bool {
  0 <= at <= end <= text.size
    and text[at..end].starts_with(quote.closer)
    and not is_escaped(text, at)
    and not (quote is :single and is_in_word(byte_at(text, at + 1)))
}

pub spec fn Plain.next_closer(self, at: Int, quote: Quote) -> Int? {
  decreases max(@end - at, 0)
  claim if result is some(closer) { at <= closer and closes(@text, @end, closer, quote) }
  claim every other in at..(result else @end) { not closes(@text, @end, other, quote) }

  if at >= @end { return none }
  if closes(@text, @end, at, quote) { at } else { @next_closer(at + 1, quote) }
}

pub spec type Part = byte(u8) | cell(column: Int)

// What a value is made of, from `at` up to `end`. In quotes, a backslash may escape the next byte.
pub spec fn Plain.parts(self, at: Int, end: Int, quote: Quote?) -> [Part] {
  decreases max(end - at, 0)

  if at >= end { return [] }
  if @placeholder(at) is some((column, next)) {
    return [Part.cell(column)] + @parts(next, end, quote)
  }

  kept = at + Int(quote is some(around) and @is_escape(at, around))
  [Part.byte(byte_at(@text, kept))] + @parts(kept + 1, end, quote)
}

pub spec fn Plain.is_escape(self, at: Int, quote: Quote) -> Bool {
  byte_at(@text, at) == '\\' and (@has(at + 1, quote.closer) or @has(at + 1, "\\"))
}

pub spec data Blank { is_quoted: Bool, parts: [Part] }

// The step's own text begins it with `R$` or `-R$`, outside quotes.
pub spec fn Blank.is_money(self) -> Bool {
  at = Int(@parts.get(0) == Part.byte('-'))
  not @is_quoted and @parts.get(at) == Part.byte('R') and @parts.get(at + 1) == Part.byte('$')
}

pub spec fn Blank.opening(self) -> Opening {
  if @is_quoted { :quote } else if @is_money() { :currency } else { :other }
}

// The quoted value that begins at `at`, and its end.
pub spec fn Plain.quoted_value(self, at: Int) -> (Blank, Int)? {
  claim if result is some((_, end)) { at < end <= @end }

  quote = try @opener(at)
  closer = try @next_closer(at + quote.opener.size, quote)
  parts = Plain { ..self, end: closer }.parts(at + quote.opener.size, closer, quote)
  (Blank { is_quoted: true, parts }, closer + quote.closer.size)
}

// A step's wording has a mark for each of its blanks.
pub spec data Tokens { wording: [u8] = [], blanks: [Blank] = [] }

pub spec fn Tokens.then(self, rest: Tokens) -> Tokens {
  Tokens { wording: @wording + rest.wording, blanks: @blanks + rest.blanks }
}

// The one token that begins at `at`, and its end.
pub spec fn Plain.token(self, at: Int) -> (Tokens, Int) {
  claim at < result.1 <= max(at + 1, @end)

  if @bare_end(at) is some(end) {
    blank = Blank { is_quoted: false, parts: @parts(at, end, none) }
    return (Tokens { wording: [hole_mark], blanks: [blank] }, end)
  }

  if @quoted_value(at) is some((blank, end)) {
    return (Tokens { wording: [hole_mark], blanks: [blank] }, end)
  }

  if byte_at(@text, at) is ' ' | '\t' { return (Tokens { wording: [' '] }, @skip_blanks(at + 1)) }
  (Tokens { wording: [byte_at(@text, at)] }, at + 1)
}

pub spec fn Plain.tokens(self, at: Int) -> Tokens {
  decreases max(@end - at, 0)
  claim every byte in result.wording { byte == hole_mark or byte == ' ' or @text.has(byte) }

  if at >= @end { return Tokens {} }

  (first, end) = @token(at)
  first.then(@tokens(end))
}

pub proof fn wording_ignores_columns(plain: Plain, at: Int) {
  decreases max(plain.end - at, 0)
  claim plain.text.has('<')
    or plain.tokens(at).wording == Plain { ..plain, columns: [] }.tokens(at).wording

  if at < plain.end { wording_ignores_columns(plain, plain.token(at).1) }
}

pub spec fn filled(parts: [Part], row: [Cell]) -> [u8] {
  parts.flat_map(part => match part {
    :byte(byte) => [byte]
    :cell(column) => if row.get(column) is some(cell) { unescaped(cell.raw) } else { [] }
  })
}

pub spec fn Blank.kind_in(self, row: [Cell]) -> Kind {
  kind_after(@opening(), plain_kind(filled(@parts, row)))
}

// These are the step's values in this row: one for each blank, with the row's cells filled in.
pub spec fn Tokens.has_values(self, row: [Cell], values: Values) -> Bool {
  values.count() == @blanks.size and every index, blank in @blanks {
    values.at(index).is_spelled(blank.opening(), filled(blank.parts, row))
  }
}
