// Typed values, as Brazilians write them: a point groups thousands, and a comma begins the
// decimals.
import ./blocks { is_separator }

pub table Kind | label: Str {
  text         | "texto"
  integer      | "inteiro"
  decimal      | "número"
  amount       | "valor"
  code         | "código"  // Digits and separators that aren't a number, such as a date or a CPF.
  bad_amount   | "valor inválido"  // Such as R$ 10.50, which is never guessed at.
}

pub data Value { kind: Kind, written: Str }

const digits = ascii_set("0123456789")

// A value's spelling, without its sign and its currency.
data Figure { is_negative: Bool, is_money: Bool, body: Str }

fn Figure.of(written: Str) -> Figure {
  is_negative = written.starts_with("-")
  unsigned = written.trim_prefix("-")
  money = unsigned.strip_prefix("R$")
    else return Figure { is_negative, is_money: false, body: unsigned }

  body = money.trim_start()
  if not is_negative and body.strip_prefix("-") is some(magnitude) {
    return Figure { is_negative: true, is_money: true, body: magnitude }
  }

  Figure { is_negative, is_money: true, body }
}

type Pattern = whole | fractional | digit_groups | other

fn pattern_of(body: [u8]) -> Pattern {
  var at = body.skip(0, digits)
  if at == 0 { return :other }

  may_group_thousands = at <= 3 and body[0] != '0'
  var pattern: Pattern = :whole
  while at < body.size {
    separator = body[at]
    end = body.skip(at + 1, digits)
    group_size = end - at - 1
    if group_size == 0 or not is_separator(separator) { return :other }

    pattern = match (pattern, separator) {
      (:whole, '.') if may_group_thousands and group_size == 3 => :whole
      (:whole, ',') => :fractional
      else => :digit_groups
    }

    at = end
  }

  pattern
}

table kind_for(pattern: Pattern, is_money: Bool) -> Kind {
  :other                | _     => :text
  :whole or :fractional | true  => :amount
  :digit_groups         | true  => :bad_amount
  :whole                | false => :integer
  :fractional           | false => :decimal
  :digit_groups         | false => :code
}

// The kind of a value that isn't in quotes.
pub fn kind_of(written: Str) -> Kind {
  figure = Figure.of(written)
  kind_for(pattern_of(figure.body), figure.is_money)
}

// Returns the one spelling that all equal values of a kind share, such as -1234.50 for an amount.
// It only moves digits, so a number of any size stays exact.
pub fn Value.lifted(self) -> Text {
  min_places = match @kind {
    :text | :code | :bad_amount => return @written
    :integer | :decimal => 0
    :amount => 2
  }

  figure = Figure.of(@written)
  (grouped, decimals) = figure.body.cut(',')
  whole = grouped.replace(".", "").trim_start_chars("0").pad_start(1, '0')
  significant = (decimals else "").trim_end_chars("0")
  is_zero = whole == "0" and significant.is_empty()
  sign = if figure.is_negative and not is_zero { "-" } else { "" }
  places = significant.pad_end(min_places, '0')
  if places.is_empty() { "{sign}{whole}" } else { "{sign}{whole}.{places}" }
}

// One step's values. They share a buffer, which is reused so that matching a step doesn't allocate.
pub type Values { spellings: Text, entries: List<Entry> }

data Entry { kind: Kind, start: Size, end: Size }

pub fn Values.new() -> Values { Values { spellings: "", entries: [] } }

pub fn Values.count(self) -> Size { @entries.size }

pub fn Values.at(self, index: Int) -> Value {
  entry = @entries[index]
  Value { kind: entry.kind, written: @spellings[entry.start..entry.end] }
}

pub fn Values.list(self) -> List<Value> { List.filled_by(@count(), index => @at(index)) }

pub fn Values.kinds(self) -> List<Kind> { @entries.map(entry => entry.kind) }

pub fn Values.clear(edit self) {
  @spellings.clear()
  @entries.clear()
}

// Adds the value that `spell` appends to the text that it's given.
pub inline fn Values.add(edit self, is_quoted: Bool, spell: fn(edit Text)) {
  start = @spellings.size
  spell(edit @spellings)
  end = @spellings.size
  written = @spellings[start..]
  entry = if is_quoted {
    Entry { kind: :text, start, end }
  } else if has_own_quotes(written) {
    Entry { kind: :text, start: start + 1, end: end - 1 }
  } else {
    Entry { kind: kind_of(written), start, end }
  }

  @entries.push(entry)
}

// Some tables have the quotes in their cells, and not around the placeholder.
fn has_own_quotes(written: Str) -> Bool {
  written.strip_prefix("\"") is some(rest) and rest.find('"') == rest.size - 1
}
