// Reduces a step to its fixed wording and the holes where its values go.
//
// Reducing sees a table's column names, and never a row. A row only fills the holes afterward, so
// nothing in a cell can become wording, close a quote or be read as another placeholder.
import ./blocks { is_separator }
import ./source { Source, Span }
import ./tables { Cell, Columns }
import ./values { Kind, Values }

// Stands for a value in a wording. No UTF-8 text has this byte.
pub const hole_mark: u8 = 0xFF

// A value may be made of several pieces, as `R$ <reais>,00` is.
type Piece = literal(Span) | cell(Size)

data Hole { is_quoted: Bool, first_piece: Size, end_piece: Size }

// It's reused from step to step, to keep its memory.
pub type Template { pub readonly wording: List<u8>, holes: List<Hole>, pieces: List<Piece> }

table Quote | opener: Str | closer: Str {
  double    | "\""        | "\""
  single    | "'"         | "'"
  curly     | "“"         | "”"
}

pub fn Template.new() -> Template { Template { wording: [], holes: [], pieces: [] } }

pub fn Template.reduce(edit self, source: Source, step: Span, columns: Columns) {
  @wording.clear()
  @holes.clear()
  @pieces.clear()

  // A closer that's missing isn't searched for again, which would be quadratic.
  var may_close = [true; 3], at = step.start
  loop {
    stop = source.find(at, step.end, block => block.stops)
    @wording.extend(source.text.bytes[at..stop])
    if stop == step.end { return }

    rest = Span { start: stop, end: step.end }
    byte = source.text.bytes[stop]
    token_end = match byte {
      ' ' | '\t' => some(@add_space(source, rest))
      '0'..='9' | '-' | 'R' | '<' => @add_bare_value(source, rest, columns)
      else => @add_quoted_value(source, rest, columns, edit may_close)
    }

    if token_end is none { @wording.push(byte) }
    at = token_end else (stop + 1)
  }
}

// This and the next two take a token from the front of `rest`, if it's there, and return its end.
fn Template.add_space(edit self, source: Source, rest: Span) -> Size {
  @wording.push(' ')
  source.find(rest.start, rest.end, block => ~block.blanks)
}

fn Template.add_bare_value(edit self, source: Source, rest: Span, columns: Columns) -> Size? {
  var at = skip_sign_and_currency(source, rest)
  if not begins_figure(source, at, rest.end, columns) { return none }

  first_piece = @pieces.size
  var literal_start = rest.start
  while at < rest.end {
    byte = source.text.bytes[at]
    if byte.is_digit() {
      at = source.find(at, rest.end, block => ~block.numbers)
    } else if columns.placeholder_at(source, at, rest.end) is some(placeholder) {
      @add_literal(literal_start, at)
      @pieces.push(:cell(placeholder.column))
      (literal_start, at) = (placeholder.end, placeholder.end)
    } else if is_separator(byte) and begins_figure(source, at + 1, rest.end, columns) {
      at += 1
    } else {
      break
    }
  }

  @add_literal(literal_start, at)
  @add_hole(first_piece, is_quoted: false)
  at
}

fn Template.add_quoted_value(
  edit self,
  source: Source,
  rest: Span,
  columns: Columns,
  edit may_close: [Bool; 3],
) -> Size? {
  quote = try Quote.all.first_where(quote => source.slice(rest).starts_with(quote.opener))
  if not may_close[Int(quote)] { return none }

  start = rest.start + quote.opener.size
  end = find_closer(source, Span { start, end: rest.end }, quote) else {
    may_close[Int(quote)] = false
    return none
  }

  first_piece = @pieces.size
  each_piece(source, Span { start, end }, columns, piece => match piece {
    :literal(span) => @add_unescaped(source, span, quote)
    :cell(_) => @pieces.push(piece)
  })

  @add_hole(first_piece, is_quoted: true)
  end + quote.closer.size
}

// Passes over `-`, `R$`, `-R$` or `R$ -`.
fn skip_sign_and_currency(source: Source, rest: Span) -> Size {
  text = source.text.bytes[..rest.end]
  is_signed = text[rest.start] == '-'
  currency = rest.start + Int(is_signed)
  if not text[currency..].starts_with("R$") { return currency }

  figure = source.find(currency + 2, rest.end, block => ~block.blanks)
  if not is_signed and text.get(figure) == '-' { figure + 1 } else { figure }
}

fn begins_figure(source: Source, at: Size, end: Size, columns: Columns) -> Bool {
  at < end
    and (source.text.bytes[at].is_digit() or columns.placeholder_at(source, at, end) is not none)
}

fn find_closer(source: Source, rest: Span, quote: Quote) -> Size? {
  var at = rest.start
  loop {
    at = source.find(at, rest.end, block => block.closers)
    if at == rest.end { return none }
    if source.text.bytes[at..].starts_with(quote.closer) { return at }
    at += 1
  }
}

// Divides free text at its placeholders.
inline fn each_piece(source: Source, text: Span, columns: Columns, visit: fn(Piece)) {
  var literal_start = text.start, at = text.start
  while at < text.end {
    angle = source.find(at, text.end, block => block.angles)
    at = angle + 1
    if columns.placeholder_at(source, angle, text.end) is some(placeholder) {
      visit(:literal(Span { start: literal_start, end: angle }))
      visit(:cell(placeholder.column))
      (literal_start, at) = (placeholder.end, placeholder.end)
    }
  }

  visit(:literal(Span { start: literal_start, end: text.end }))
}

fn Template.add_hole(edit self, first_piece: Size, is_quoted: Bool) {
  @wording.push(hole_mark)
  @holes.push(Hole { is_quoted, first_piece, end_piece: @pieces.size })
}

fn Template.add_literal(edit self, start: Size, end: Size) {
  if start < end { @pieces.push(:literal(Span { start, end })) }
}

// Leaves out each backslash that escapes the closing quote or another backslash.
fn Template.add_unescaped(edit self, source: Source, span: Span, quote: Quote) {
  text = source.text.bytes[..span.end]
  var literal_start = span.start, at = span.start
  while at < span.end and text[at..].find('\\') is some(offset) {
    escaped = at + offset + 1
    if text[escaped..].starts_with(quote.closer) or text.get(escaped) == '\\' {
      @add_literal(literal_start, escaped - 1)
      literal_start = escaped
    }

    at = escaped + 1
  }

  @add_literal(literal_start, span.end)
}

// Replaces `values` with this step's values in one row. `source` is the one that it was reduced
// from.
pub fn Template.fill(self, source: Source, row: [Cell], edit values: Values) {
  // Whatever the cells hold, they neither add a value to the step nor take one away.
  claim values.count() == @holes.size

  values.clear()
  for hole in @holes {
    values.add(hole.is_quoted, (edit text) => {
      for piece in @pieces[hole.first_piece..hole.end_piece] {
        piece.add_to(edit text, source, row)
      }
    })
  }
}

fn Piece.add_to(self, edit text: List<u8>, source: Source, row: [Cell]) {
  match self {
    :literal(span) => text.extend(source.slice(span))
    :cell(column) => row[column].add_to(edit text)
  }
}

// Writes the step as a phrase would, with each value's kind in its place, as in `pago {valor}`.
pub inline fn add_shape(
  edit out: List<u8>,
  wording: [u8],
  kind_at: fn(Int) -> Kind,
  add_words: fn(edit List<u8>, [u8]),
) {
  var hole = -1
  for words in wording.split(hole_mark) {
    if hole >= 0 {
      out.push('{')
      out.extend(kind_at(hole).label)
      out.push('}')
    }

    add_words(edit out, words)
    hole += 1
  }
}
