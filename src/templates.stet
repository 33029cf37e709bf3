// Reduces a step to its fixed wording and the holes where its values go.
//
// Reducing sees a table's column names, and never a row. A row only fills the holes afterward, so
// nothing in a cell can become wording, close a quote or be read as another placeholder.
part proofs/templates

import ./blocks { is_separator }
import ./source { Source, Span }
import ./tables { Cell, Columns }
import ./tokens { Blank, Part, Plain, Tokens, byte_at, closes, filled }
import ./values { Kind, Opening, Values }

// Stands for a value in a wording. No UTF-8 text has this byte.
pub const hole_mark: u8 = 0xFF

// A value may be made of several pieces, as `R$ <reais>,00` is.
type Piece = literal(Span) | cell(Size)

data Hole { opening: Opening, first_piece: Size, end_piece: Size }

// It's reused from step to step, to keep its memory.
pub type Template { pub readonly wording: List<u8>, holes: List<Hole>, pieces: List<Piece> }

pub table Quote | opener: Str | closer: Str {
  double        | "\""        | "\""
  single        | "'"         | "'"
  curly         | "“"         | "”"
}

pub fn Template.new() -> Template { Template { wording: [], holes: [], pieces: [] } }

pub fn Template.reduce(edit self, source: Source, step: Span, columns: Columns) {
  spec plain = plain_of(source, step, columns)
  proved require can_end_at(source, step.end)
  claim @holds(source.text, plain.tokens(step.start))

  @wording.clear()
  @holes.clear()
  @pieces.clear()

  // A closer that's missing isn't searched for again, which would be quadratic.
  var may_close = [true; 3], at = step.start
  spec var done = Tokens {}
  loop {
    invariant @holds(source.text, done) and done.then(plain.tokens(at)) == plain.tokens(step.start)
    invariant are_missing(plain, at, may_close)

    stop = source.find(at, step.end, block => block.stops)
    @wording.extend(source.text.bytes[at..stop])
    proof passes_over_wording(plain, at, stop)
    spec done = done.then(Tokens { wording: source.text.bytes[at..stop] })
    if stop == step.end { return }

    rest = Span { start: stop, end: step.end }
    byte = source.text.bytes[stop]
    token_end = match byte {
      ' ' | '\t' => some(@add_space(source, rest))
      '0'..='9' | '-' | 'R' | '<' => @add_bare_value(source, rest, columns)
      else => @add_quoted_value(source, rest, columns, edit may_close)
    }

    if token_end is none { @wording.push(byte) }
    prove (token_end else (stop + 1)) == plain.token(stop).1
    spec done = done.then(plain.token(stop).0)
    at = token_end else (stop + 1)
  }
}

// This and the next two take a token from the front of `rest`, if it's there, and return its end.
inline fn Template.add_space(edit self, source: Source, rest: Span) -> Size {
  @wording.push(' ')
  source.skip_blanks(rest.start + 1, rest.end)
}

fn Template.add_bare_value(edit self, source: Source, rest: Span, columns: Columns) -> Size? {
  spec plain = plain_of(source, rest, columns)
  spec figure = plain.skip_prefix(rest.start)
  proved require can_end_at(source, rest.end)
  claim (result is not none) == plain.begins_figure(figure)
  claim if result is some(end) {
    end == plain.figure_end(figure) and @adds(old self, source, Blank {
      is_quoted: false,
      parts: plain.parts(rest.start, end, none),
    })
  } else {
    self == old self
  }

  (after_prefix, opening) = skip_sign_and_currency(source, rest)
  var at = after_prefix
  if not begins_figure(source, at, rest.end, columns) { return none }

  first_piece = @pieces.size
  var literal_start = rest.start
  spec end = plain.figure_end(figure)
  while at < rest.end {
    invariant literal_start <= at
      and plain.figure_end(at) == end
      and is_literal(source.text, literal_start, at)
    invariant @extends(old self)
    invariant @parts_from(source, first_piece) + plain.parts(literal_start, end, none)
      == plain.parts(rest.start, end, none)

    proof copies_literal(plain, literal_start, at, end, none)
    byte = source.text.bytes[at]
    if byte.is_digit() {
      spec digit = at
      at = source.skip_number(at, rest.end)
      proof passes_over_number(plain, digit, at)
    } else if columns.placeholder_at(source, at, rest.end) is some(placeholder) {
      @add_literal(literal_start, at)
      @add_cell(placeholder.column)
      (literal_start, at) = (placeholder.end, placeholder.end)
    } else if is_separator(byte) and begins_figure(source, at + 1, rest.end, columns) {
      at += 1
    } else {
      break
    }
  }

  proof copies_literal(plain, literal_start, at, end, none)
  proof bare_value_has_its_opening(plain, rest.start)
  @add_literal(literal_start, at)
  @add_hole(first_piece, opening)
  at
}

fn Template.add_quoted_value(
  edit self,
  source: Source,
  rest: Span,
  columns: Columns,
  edit may_close: [Bool; 3],
) -> Size? {
  spec plain = plain_of(source, rest, columns)
  proved require rest.start < rest.end <= source.text.size
    and blocks.is_stop(source.text, rest.start)
  proved require are_missing(plain, rest.start, may_close)
  claim are_missing(plain, rest.start, may_close)
  claim if plain.quoted_value(rest.start) is some((blank, end)) {
    result is some(found) and found == end and @adds(old self, source, blank)
  } else {
    result is none and self == old self
  }

  (quote, inside) = try find_quoted(source, rest, edit may_close)
  first_piece = @pieces.size
  @add_quoted_text(source, inside, columns, quote)
  @add_hole(first_piece, :quote)
  inside.end + quote.closer.size
}

// It can't if it's escaped, or would continue a word, as the apostrophe of d'água does.
pub fn may_begin_value(source: Source, at: Size) -> Bool {
  source.find(at, at + 1, block => block.stops) == at
}

// Where the value that `add_quoted_value` would take at `at` ends.
pub fn quoted_end(source: Source, at: Size, edit may_close: [Bool; 3]) -> Size? {
  if not may_begin_value(source, at) { return none }

  (quote, inside) = try find_quoted(source, Span { ..source.whole(), start: at }, edit may_close)
  inside.end + quote.closer.size
}

// The pair of quotes at the front of `rest`, and what's between them.
inline fn find_quoted(source: Source, rest: Span, edit may_close: [Bool; 3]) -> (Quote, Span)? {
  quote = try Quote.all.first_where(quote => source.slice(rest).starts_with(quote.opener))
  if not may_close[Int(quote)] { return none }

  start = rest.start + quote.opener.size
  end = find_closer(source, Span { start, end: rest.end }, quote) else {
    may_close[Int(quote)] = false
    return none
  }

  (quote, Span { start, end })
}

// Passes over `-`, `R$`, `-R$` or `R$ -`.
fn skip_sign_and_currency(source: Source, rest: Span) -> (Size, Opening) {
  claim every columns: Columns {
    plain = plain_of(source, rest, columns)
    result.0 == plain.skip_prefix(rest.start) and result.1 == opening_at(plain, rest.start)
  }

  claim is_literal(source.text, rest.start, result.0)

  text = source.text.bytes[..rest.end]
  is_signed = text[rest.start] == '-'
  currency = rest.start + Int(is_signed)
  if not text[currency..].starts_with("R$") { return (currency, :other) }

  figure = source.skip_blanks(currency + 2, rest.end)
  (if not is_signed and text.get(figure) == '-' { figure + 1 } else { figure }, :currency)
}

fn begins_figure(source: Source, at: Size, end: Size, columns: Columns) -> Bool {
  proved require end <= source.text.size
  claim result == Plain { text: source.text, end, columns: columns.list() }.begins_figure(at)

  at < end
    and (source.text.bytes[at].is_digit() or columns.placeholder_at(source, at, end) is not none)
}

fn find_closer(source: Source, rest: Span, quote: Quote) -> Size? {
  proved require rest.start <= rest.end <= source.text.size
  claim if result is some(at) {
    rest.start <= at and closes(source.text, rest.end, at, quote)
  }

  claim every at in rest.start..(result else rest.end) {
    not closes(source.text, rest.end, at, quote)
  }

  var at = rest.start
  loop {
    invariant rest.start <= at <= rest.end
    invariant every done in rest.start..at { not closes(source.text, rest.end, done, quote) }

    at = source.find(at, rest.end, block => block.closers)
    if at == rest.end { return none }
    if source.text.bytes[at..rest.end].starts_with(quote.closer) { return at }
    at += 1
  }
}

// Divides the text between two quotes at its placeholders, and leaves out each backslash that
// escapes the closing quote or another backslash.
fn Template.add_quoted_text(
  edit self,
  source: Source,
  inside: Span,
  columns: Columns,
  quote: Quote,
) {
  spec plain = plain_of(source, inside, columns)
  spec first_piece = old @pieces.size
  proved require inside.start <= inside.end <= source.text.size
  claim @extends(old self)
  claim @parts_from(source, first_piece) == plain.parts(inside.start, inside.end, quote)

  text = source.text.bytes[..inside.end]
  var literal_start = inside.start, at = inside.start
  loop {
    invariant literal_start <= at <= inside.end and @extends(old self)
    invariant @parts_from(source, first_piece)
        + literal(source.text, literal_start, at)
        + plain.parts(at, inside.end, quote)
      == plain.parts(inside.start, inside.end, quote)

    spec from = at
    at += text[at..].find_in_or_end(ascii_set("<\\"))
    proof copies_literal(plain, from, at, inside.end, quote)
    prove literal(source.text, literal_start, at)
      == literal(source.text, literal_start, from) + literal(source.text, from, at)
    if at == inside.end { return @add_literal(literal_start, at) }

    if columns.placeholder_at(source, at, inside.end) is some(placeholder) {
      @add_literal(literal_start, at)
      @add_cell(placeholder.column)
      (literal_start, at) = (placeholder.end, placeholder.end)
    } else if text[at] == '\\'
        and (text[at + 1..].starts_with(quote.closer) or text.get(at + 1) == '\\') {
      @add_literal(literal_start, at)
      (literal_start, at) = (at + 1, at + 2)
    } else {
      at += 1
    }
  }
}

fn Template.add_hole(edit self, first_piece: Size, opening: Opening) {
  @wording.push(hole_mark)
  @holes.push(Hole { opening, first_piece, end_piece: @pieces.size })
}

fn Template.add_literal(edit self, start: Size, end: Size) {
  claim @extends(old self)
  claim every source: Source { @appends(old self, source, literal(source.text, start, end)) }

  if start < end { @pieces.push(:literal(Span { start, end })) }
}

fn Template.add_cell(edit self, column: Size) {
  claim @extends(old self)
  claim every source: Source { @appends(old self, source, [Part.cell(column)]) }

  @pieces.push(:cell(column))
}

// Replaces `values` with this step's values in one row. `source` is the one that it was reduced
// from.
pub fn Template.fill(self, source: Source, row: [Cell], edit values: Values) {
  // Whatever the cells hold, they neither add a value to the step nor take one away.
  claim values.count() == @holes.size
  claim every tokens: Tokens {
    if @holds(source.text, tokens) { tokens.has_values(row, values) }
  }

  values.clear()
  for index, hole in @holes {
    invariant values.count() == index
    invariant every done in 0..index {
      values.at(done).is_spelled(@holes[done].opening, @spelling(@holes[done], source, row))
    }

    values.add(hole.opening, (edit text) => @spell(hole, source, row, edit text))
  }
}

fn Template.spell(self, hole: Hole, source: Source, row: [Cell], edit text: List<u8>) {
  claim text == old text + @spelling(hole, source, row)

  pieces = @pieces[hole.first_piece..hole.end_piece]
  for index, piece in pieces {
    invariant text == old text + filled(parts_of(pieces[..index], source.text), row)

    piece.add_to(edit text, source, row)
  }
}

fn Piece.add_to(self, edit text: List<u8>, source: Source, row: [Cell]) {
  claim text == old text + filled(@parts(source.text), row)

  match self {
    :literal(span) => {
      text.extend(source.slice(span))
      proof literal_fills_as_itself(source.text, span.start, span.end, row)
    }
    :cell(column) => row[column].add_to(edit text)
  }
}

// Writes the step as a phrase would, with each value's kind in its place, as in `pago {valor}`.
pub inline fn add_shape(
  edit out: List<u8>,
  wording: [u8],
  kind_at: fn(Int) -> Kind,
  add_words: fn(edit List<u8>, [u8]),
) {
  var hole = -1
  for words in wording.split(hole_mark) {
    if hole >= 0 {
      out.push('{')
      out.extend(kind_at(hole).label)
      out.push('}')
    }

    add_words(edit out, words)
    hole += 1
  }
}
