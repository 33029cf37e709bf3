// Typed values, as Brazilians write them: a point groups thousands, and a comma begins the
// decimals.
import ./blocks { is_separator }
import ./figures { Stage, plain_kind, stage_after }
import ./numbers { number_in }

pub table Kind | label: Str {
  text         | "texto"
  integer      | "inteiro"
  decimal      | "número"
  amount       | "valor"
  code         | "código"  // Digits and separators that aren't a number, such as a date or a CPF.
  bad_amount   | "valor inválido"  // Such as R$ 10.50, which is never guessed at.
}

pub inline fn Kind.is_number(self) -> Bool { self is :integer | :decimal | :amount }

pub data Value { kind: Kind, written: [u8] }

const digits = ascii_set("0123456789")

// A value's spelling, without its sign and its currency.
data Figure { is_negative: Bool, is_money: Bool, body: [u8] }

// Its body is all that follows the longest sign and currency that `written` begins with.
spec fn Figure.is_part_of(self, written: [u8]) -> Bool {
  start = written.size - @body.size
  if start < 0 { return false }

  (prefix, stage) = (written[..start], stage_after(written[..start]))
  @body == written[start..]
    and @is_money == prefix.has('$')
    and @is_negative == prefix.has('-')
    and (every byte in prefix { byte is '-' | 'R' | '$' or byte.is_space() })
    and stage.on_digit is :one_digit
    and (@body.first() is some('0'..='9') or stage_after(written).kind is :text)
}

fn Figure.of(written: [u8]) -> Figure {
  claim result.is_part_of(written)

  prove every size in 0..min(written.size, 3) + 1 {
    if stage_after(written[..size]) is :text { stage_after(written) is :text }
  }

  is_negative = written.starts_with("-")
  unsigned = written[Int(is_negative)..]
  money = unsigned.strip_prefix("R$")
    else return Figure { is_negative, is_money: false, body: unsigned }

  body = money.trim_start()
  spec after_currency = written.size - money.size
  prove stage_after(written[..after_currency])
    == if is_negative { Stage.minus_currency } else { Stage.currency }

  prove every end in after_currency..written.size - body.size + 1 {
    stage_after(written[..end]) == stage_after(written[..after_currency])
  }

  proof {
    start = written.size - body.size
    figures.text_stays_text(written, min(start + 1, written.size))
    figures.text_stays_text(written, min(start + 2, written.size))
  }

  if not is_negative and body.strip_prefix("-") is some(magnitude) {
    return Figure { is_negative: true, is_money: true, body: magnitude }
  }

  Figure { is_negative, is_money: true, body }
}

type Pattern = whole | fractional | digit_groups | other

fn pattern_of(body: [u8]) -> Pattern {
  claim if body.first() is some('0'..='9') {
    kind_for(result, is_money: false) == stage_after(body).kind
  } else {
    result is :other
  }

  claim result is :other or not body.has('$')

  var at = body.skip(0, digits)
  if at == 0 { return :other }

  may_group_thousands = at <= 3 and body[0] != '0'
  var pattern: Pattern = :whole
  proof figures.reads_digits(body, 1, at)
  while at < body.size {
    spec stage = stage_after(body[..at])

    invariant 0 < at <= body.size and body.get(at) is not some('0'..='9')
    invariant pattern is not :other and kind_for(pattern, is_money: false) == stage.kind
    invariant (stage.on_point is :point) == (pattern is :whole and may_group_thousands)
    invariant every done in 0..at { body[done] != '$' }

    separator = body[at]
    end = body.skip(at + 1, digits)
    group_size = end - at - 1
    proof {
      prove stage_after(body[..at + 1]) == stage.next(separator)
      figures.text_stays_text(body, at + 1)
      figures.text_stays_text(body, min(at + 2, body.size))
      figures.reads_digits(body, at + 1, end)
    }

    if group_size == 0 or not is_separator(separator) { return :other }

    pattern = match (pattern, separator) {
      (:whole, '.') if may_group_thousands and group_size == 3 => :whole
      (:whole, ',') => :fractional
      else => :digit_groups
    }

    at = end
  }

  pattern
}

table kind_for(pattern: Pattern, is_money: Bool) -> Kind {
  :other                | _     => :text
  :whole or :fractional | true  => :amount
  :digit_groups         | true  => :bad_amount
  :whole                | false => :integer
  :fractional           | false => :decimal
  :digit_groups         | false => :code
}

// The kind of a value that isn't in quotes.
pub fn kind_of(written: [u8]) -> Kind {
  claim result == plain_kind(written)

  figure = Figure.of(written)
  proof {
    start = written.size - figure.body.size
    if figure.body.first() is some('0'..='9') { figures.prefix_is_forgotten(written, start) }
  }

  kind_for(pattern_of(figure.body), figure.is_money)
}

// A number keeps its exact worth, and an amount has at least two decimals. Anything else stays as
// it was written.
pub spec fn Value.is_lifted_as(self, lifted: [u8]) -> Bool {
  if not @kind.is_number() { return lifted == @written }

  number = number_in(lifted, '.')
  if plain_kind(@written).is_number() {
    number_in(@written, ',').equals(number) and (@kind is not :amount or number.decimals >= 2)
  }
}

// Appends the one spelling that all equal values of a kind share, such as -1234.50 for an amount.
// It only moves digits, so a number of any size stays exact.
pub fn Value.lift_into(self, edit out: List<u8>) {
  spec start = old out.size
  spec is_figure = plain_kind(@written).is_number()
  claim (old out).is_prefix_of(out) and @is_lifted_as(out[start..])

  if not @kind.is_number() { return out.extend(@written) }

  figure = Figure.of(@written)
  spec skipped = @written.size - figure.body.size
  proof if is_figure { figures.number_has_one_comma(@written, skipped) }
  if figure.is_negative and figure.body.any(byte => byte is '1'..='9') { out.push('-') }
  spec is_negative = out.size > start
  prove if is_figure and number_in(@written, ',').units > 0 { is_negative == @written.has('-') }

  var at: Size = 0
  while figure.body[at] == '0' and figure.body.get(at + 1) is some('0'..='9') { at += 1 }

  while at < figure.body.size and figure.body[at] != ',' {
    invariant if is_figure {
      number_in(@written[..skipped + at], ',').agrees_with(number_in(out[start..], '.'))
        and not number_in(out[start..], '.').is_past_mark
        and number_in(out[start..], '.').is_negative == is_negative
    }

    if figure.body[at] != '.' { out.push(figure.body[at]) }
    at += 1
  }

  spec whole = out[start..]
  min_places = if @kind is :amount { 2 } else { 0 }
  places = figure.body[min(at + 1, figure.body.size)..]
  add_places(edit out, places, min_places)
  proof if is_figure {
    numbers.decimals_are_kept(@written, skipped + at, out[start..], whole.size)
  }
}

// Appends the decimals, with only as many zeros at their end as it takes to have `min_places`.
inline fn add_places(edit out: List<u8>, written: [u8], min_places: Int) {
  spec start = old out.size
  claim (old out).is_prefix_of(out) and numbers.has_decimals(out[start..], written)
  claim min_places <= 0 or out.size > start + min_places

  var places = written
  while places.size > min_places and places[places.size - 1] == '0' {
    places = places[..places.size - 1]
  }

  if max(places.size, min_places) > 0 { out.push('.') }
  out.extend(places)
  spec unpadded = out
  for place in places.size..min_places {
    invariant unpadded.is_prefix_of(out) and out.size == unpadded.size + place - places.size

    out.push('0')
  }
}

pub fn Value.lifted(self) -> Text {
  var out = List<u8>()
  @lift_into(edit out)
  out.into_text() else panic("a value never begins or ends inside a character")
}

// One step's values. They share a buffer, which is reused so that matching a step doesn't allocate.
pub type Values { spellings: List<u8>, entries: List<Entry> }
  claim every entry in @entries { entry.start <= entry.end <= @spellings.size }

data Entry { kind: Kind, start: Size, end: Size }

pub fn Values.new() -> Values { Values { spellings: [], entries: [] } }

pub fn Values.count(self) -> Size { @entries.size }

pub fn Values.at(self, index: Int) -> Value {
  entry = @entries[index]
  Value { kind: entry.kind, written: @spellings[entry.start..entry.end] }
}

pub spec fn Values.has_kinds_of(self, other: Values) -> Bool {
  @count() == other.count()
    and every index in 0..@count() { @at(index).kind == other.at(index).kind }
}

pub fn Values.list(self) -> List<Value> { List.filled_by(@count(), index => @at(index)) }

pub spec fn Values.kind_list(self) -> [Kind] {
  claim result.size == @count() and every index, kind in result { kind == @at(index).kind }

  @entries.map(entry => entry.kind)
}

pub fn Values.kinds(self) -> List<Kind> { @entries.map(entry => entry.kind) }

pub fn Values.clear(edit self) {
  @spellings.clear()
  @entries.clear()
}

pub fn Values.add_unspelled(edit self, kind: Kind) {
  @entries.push(Entry { kind, start: 0, end: 0 })
}

// How the step itself begins a value, whatever its cells hold. `currency` is `R$` or `-R$`.
pub type Opening = quote | currency | other

// `bare` is the kind that the same text would have as a bare cell.
pub table kind_after(opening: Opening, bare: Kind) -> Kind {
  :quote    | _       => :text
  :currency | :amount => :amount
  :currency | _       => :bad_amount
  :other    | _       => bare
}

pub spec fn Value.is_spelled(self, opening: Opening, text: [u8]) -> Bool {
  has_quotes = opening is :other and text.first() == '"' and text[1..].find('"') == text.size - 2
  @kind == kind_after(opening, plain_kind(text))
    and @written == if has_quotes { text[1..text.size - 1] } else { text }
}

// Adds the value that `spell` appends to the text that it's given.
pub inline fn Values.add(edit self, opening: Opening, spell: fn(edit List<u8>)) {
  start = @spellings.size
  spell(edit @spellings)
  end = @spellings.size
  written = @spellings[start..]
  entry = if opening is :quote {
    Entry { kind: :text, start, end }
  } else if opening is :other and has_own_quotes(written) {
    Entry { kind: :text, start: start + 1, end: end - 1 }
  } else {
    Entry { kind: kind_after(opening, kind_of(written)), start, end }
  }

  @entries.push(entry)
}

// Some tables have the quotes in their cells, and not around the placeholder.
fn has_own_quotes(written: [u8]) -> Bool {
  written.strip_prefix("\"") is some(rest) and rest.find('"') == rest.size - 1
}

pub inline fn without_own_quotes(written: [u8]) -> [u8] {
  if has_own_quotes(written) { written[1..written.size - 1] } else { written }
}
