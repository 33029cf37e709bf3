// Typed values, as Brazilians write them: a point groups thousands, and a comma begins the
// decimals.
import ./blocks { is_separator }

pub table Kind | label: Str {
  text         | "texto"
  integer      | "inteiro"
  decimal      | "número"
  amount       | "valor"
  code         | "código"  // Digits and separators that aren't a number, such as a date or a CPF.
  bad_amount   | "valor inválido"  // Such as R$ 10.50, which is never guessed at.
}

pub inline fn Kind.is_number(self) -> Bool { self is :integer | :decimal | :amount }

pub data Value { kind: Kind, written: [u8] }

const digits = ascii_set("0123456789")

// A value's spelling, without its sign and its currency.
data Figure { is_negative: Bool, is_money: Bool, body: [u8] }

fn Figure.of(written: [u8]) -> Figure {
  is_negative = written.starts_with("-")
  unsigned = written[Int(is_negative)..]
  money = unsigned.strip_prefix("R$")
    else return Figure { is_negative, is_money: false, body: unsigned }

  body = money.trim_start()
  if not is_negative and body.strip_prefix("-") is some(magnitude) {
    return Figure { is_negative: true, is_money: true, body: magnitude }
  }

  Figure { is_negative, is_money: true, body }
}

type Pattern = whole | fractional | digit_groups | other

fn pattern_of(body: [u8]) -> Pattern {
  var at = body.skip(0, digits)
  if at == 0 { return :other }

  may_group_thousands = at <= 3 and body[0] != '0'
  var pattern: Pattern = :whole
  while at < body.size {
    separator = body[at]
    end = body.skip(at + 1, digits)
    group_size = end - at - 1
    if group_size == 0 or not is_separator(separator) { return :other }

    pattern = match (pattern, separator) {
      (:whole, '.') if may_group_thousands and group_size == 3 => :whole
      (:whole, ',') => :fractional
      else => :digit_groups
    }

    at = end
  }

  pattern
}

table kind_for(pattern: Pattern, is_money: Bool) -> Kind {
  :other                | _     => :text
  :whole or :fractional | true  => :amount
  :digit_groups         | true  => :bad_amount
  :whole                | false => :integer
  :fractional           | false => :decimal
  :digit_groups         | false => :code
}

// The kind of a value that isn't in quotes.
pub fn kind_of(written: [u8]) -> Kind {
  figure = Figure.of(written)
  kind_for(pattern_of(figure.body), figure.is_money)
}

// Appends the one spelling that all equal values of a kind share, such as -1234.50 for an amount.
// It only moves digits, so a number of any size stays exact.
pub fn Value.lift_into(self, edit out: List<u8>) {
  if not @kind.is_number() { return out.extend(@written) }

  figure = Figure.of(@written)
  if figure.is_negative and figure.body.any(byte => byte is '1'..='9') { out.push('-') }

  var at: Size = 0
  while figure.body[at] == '0' and figure.body.get(at + 1) is some('0'..='9') { at += 1 }
  while at < figure.body.size and figure.body[at] != ',' {
    if figure.body[at] != '.' { out.push(figure.body[at]) }
    at += 1
  }

  min_places = if @kind is :amount { 2 } else { 0 }
  var places = figure.body[min(at + 1, figure.body.size)..]
  while places.size > min_places and places[places.size - 1] == '0' {
    places = places[..places.size - 1]
  }

  if max(places.size, min_places) > 0 { out.push('.') }
  out.extend(places)
  for _ in places.size..min_places { out.push('0') }
}

pub fn Value.lifted(self) -> Text {
  var out = List<u8>()
  @lift_into(edit out)
  out.into_text() else panic("a value never begins or ends inside a character")
}

// One step's values. They share a buffer, which is reused so that matching a step doesn't allocate.
pub type Values { spellings: List<u8>, entries: List<Entry> }
  claim every entry in @entries { entry.start <= entry.end <= @spellings.size }

data Entry { kind: Kind, start: Size, end: Size }

pub fn Values.new() -> Values { Values { spellings: [], entries: [] } }

pub fn Values.count(self) -> Size { @entries.size }

pub fn Values.at(self, index: Int) -> Value {
  entry = @entries[index]
  Value { kind: entry.kind, written: @spellings[entry.start..entry.end] }
}

pub spec fn Values.has_kinds_of(self, other: Values) -> Bool {
  @count() == other.count()
    and every index in 0..@count() { @at(index).kind == other.at(index).kind }
}

pub fn Values.list(self) -> List<Value> { List.filled_by(@count(), index => @at(index)) }

pub fn Values.kinds(self) -> List<Kind> { @entries.map(entry => entry.kind) }

pub fn Values.clear(edit self) {
  @spellings.clear()
  @entries.clear()
}

pub fn Values.add_unspelled(edit self, kind: Kind) {
  @entries.push(Entry { kind, start: 0, end: 0 })
}

// Adds the value that `spell` appends to the text that it's given.
pub inline fn Values.add(edit self, is_quoted: Bool, spell: fn(edit List<u8>)) {
  start = @spellings.size
  spell(edit @spellings)
  end = @spellings.size
  written = @spellings[start..]
  entry = if is_quoted {
    Entry { kind: :text, start, end }
  } else if has_own_quotes(written) {
    Entry { kind: :text, start: start + 1, end: end - 1 }
  } else {
    Entry { kind: kind_of(written), start, end }
  }

  @entries.push(entry)
}

// Some tables have the quotes in their cells, and not around the placeholder.
fn has_own_quotes(written: [u8]) -> Bool {
  written.strip_prefix("\"") is some(rest) and rest.find('"') == rest.size - 1
}

pub inline fn without_own_quotes(written: [u8]) -> [u8] {
  if has_own_quotes(written) { written[1..written.size - 1] } else { written }
}
