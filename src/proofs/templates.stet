// Why a template has the plain tokenizer's tokens.
part of templates

spec fn plain_of(source: Source, step: Span, columns: Columns) -> Plain {
  Plain { text: source.text, end: min(step.end, source.text.size), columns: columns.list() }
}

spec fn literal(text: [u8], start: Int, end: Int) -> [Part] {
  range_list(start, end).map(at => Part.byte(byte_at(text, at)))
}

spec fn Piece.parts(self, text: [u8]) -> [Part] {
  match self {
    :literal(span) => literal(text, span.start, span.end)
    :cell(column) => [Part.cell(column)]
  }
}

spec fn parts_of(pieces: [Piece], text: [u8]) -> [Part] {
  pieces.flat_map(piece => piece.parts(text))
}

spec fn Template.parts_from(self, source: Source, first_piece: Int) -> [Part] {
  parts_of(@pieces[first_piece.clamp(0, @pieces.size)..], source.text)
}

pub spec fn Template.holds(self, text: [u8], tokens: Tokens) -> Bool {
  @wording == tokens.wording and @holes.size == tokens.blanks.size and every index, hole in @holes {
    hole.first_piece <= hole.end_piece <= @pieces.size
      and hole.opening == tokens.blanks[index].opening()
      and parts_of(@pieces[hole.first_piece..hole.end_piece], text) == tokens.blanks[index].parts
  }
}

// It only has more pieces.
spec fn Template.extends(self, before: Template) -> Bool {
  @wording == before.wording and @holes == before.holes and before.pieces.is_prefix_of(@pieces)
}

spec fn Template.appends(self, before: Template, source: Source, parts: [Part]) -> Bool {
  every first in 0..=before.pieces.size {
    @parts_from(source, first) == before.parts_from(source, first) + parts
  }
}

// It has one more hole, for this blank.
spec fn Template.adds(self, before: Template, source: Source, blank: Blank) -> Bool {
  @wording == before.wording + [hole_mark]
    and before.pieces.is_prefix_of(@pieces)
    and @holes
      == before.holes + [
        Hole { opening: blank.opening(), first_piece: before.pieces.size, end_piece: @pieces.size },
      ]
    and @parts_from(source, before.pieces.size) == blank.parts
}

// A step that's only a part of its source doesn't end just before a digit.
pub spec fn can_end_at(source: Source, end: Int) -> Bool {
  end <= source.text.size and not byte_at(source.text, end).is_digit()
}

// The quotes that are no longer searched for have no closer after an opener at `at`.
spec fn are_missing(plain: Plain, at: Int, may_close: [Bool; 3]) -> Bool {
  every quote: Quote {
    may_close[Int(quote)] or every later in at + quote.opener.size..plain.end {
      not closes(plain.text, plain.end, later, quote)
    }
  }
}

proof fn passes_over_wording(plain: Plain, start: Int, stop: Int) {
  require 0 <= start <= stop <= plain.end
  require every at in start..stop { not blocks.is_stop(plain.text, at) }
  decreases stop - start
  claim plain.tokens(start) == Tokens { wording: plain.text[start..stop] }.then(plain.tokens(stop))

  if start < stop {
    prove plain.token(start) == (Tokens { wording: [plain.text[start]] }, start + 1)
    passes_over_wording(plain, start + 1, stop)
  }
}

proof fn passes_over_number(plain: Plain, start: Int, stop: Int) {
  require 0 <= start <= stop <= plain.end, not byte_at(plain.text, plain.end).is_digit()
  require every at in start..stop { blocks.is_in_number(plain.text, at) }
  decreases stop - start
  claim plain.figure_end(start) == plain.figure_end(stop)

  if start < stop { passes_over_number(plain, start + 1, stop) }
}

spec fn is_literal(text: [u8], start: Int, stop: Int) -> Bool {
  every at in start..stop { byte_at(text, at) is not '<' | '\\' }
}

pub proof fn copies_literal(plain: Plain, start: Int, stop: Int, end: Int, quote: Quote?) {
  require start <= stop <= end, is_literal(plain.text, start, stop)
  decreases stop - start
  claim plain.parts(start, end, quote)
    == literal(plain.text, start, stop) + plain.parts(stop, end, quote)

  if start < stop { copies_literal(plain, start + 1, stop, end, quote) }
}

spec fn opening_at(plain: Plain, at: Int) -> Opening {
  if plain.has(at + Int(plain.has(at, "-")), "R$") { :currency } else { :other }
}

proof fn bare_value_has_its_opening(plain: Plain, start: Int) {
  spec figure = plain.skip_prefix(start)

  require 0 <= start, plain.begins_figure(figure)

  spec parts = plain.parts(start, plain.figure_end(figure), none)
  claim Blank { is_quoted: false, parts }.opening() == opening_at(plain, start)
}

spec fn Template.spelling(self, hole: Hole, source: Source, row: [Cell]) -> [u8] {
  if not (hole.first_piece <= hole.end_piece <= @pieces.size) { return [] }
  filled(parts_of(@pieces[hole.first_piece..hole.end_piece], source.text), row)
}

pub proof fn literal_fills_as_itself(text: [u8], start: Int, end: Int, row: [Cell]) {
  require 0 <= start <= end <= text.size
  decreases end
  claim filled(literal(text, start, end), row) == text[start..end]

  if start < end { literal_fills_as_itself(text, start, end - 1, row) }
}
