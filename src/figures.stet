// The plain definition of a value's kind, which reads one byte at a time. Only claims use it.
import ./values { Kind }

// How much of a value has been read. The columns have its kind if it ends there with no `R$`, and
// the stage after a digit, a point or a comma.
pub table Stage  | kind: Kind | on_digit: Stage | on_point: Stage | on_comma: Stage {
  start          | :text      | :one_digit      | :text           | :text
  minus          | :text      | :one_digit      | :text           | :text   // -
  capital_r      | :text      | :text           | :text           | :text   // R
  minus_r        | :text      | :text           | :text           | :text   // -R
  currency       | :text      | :one_digit      | :text           | :text   // R$
  minus_currency | :text      | :one_digit      | :text           | :text   // -R$
  currency_minus | :text      | :one_digit      | :text           | :text   // R$ -
  one_digit      | :integer   | :two_digits     | :point          | :comma  // 1
  two_digits     | :integer   | :three_digits   | :point          | :comma  // 12
  three_digits   | :integer   | :ungrouped      | :point          | :comma  // 123
  ungrouped      | :integer   | :ungrouped      | :joint          | :comma  // 1234 or 0
  point          | :text      | :point_one      | :text           | :text   // 1.
  point_one      | :code      | :point_two      | :joint          | :joint  // 1.2
  point_two      | :code      | :thousands      | :joint          | :joint  // 1.23
  thousands      | :integer   | :code           | :point          | :comma  // 1.234
  comma          | :text      | :places         | :text           | :text   // 1,
  places         | :decimal   | :places         | :joint          | :joint  // 1,5
  joint          | :text      | :code           | :text           | :text   // 1/
  code           | :code      | :code           | :joint          | :joint  // 1/2
  text           | :text      | :text           | :text           | :text
}

table in_prefix(stage: Stage, byte: u8) -> Stage {
  :start     | '-' => :minus
  :start     | 'R' => :capital_r
  :minus     | 'R' => :minus_r
  :capital_r | '$' => :currency
  :minus_r   | '$' => :minus_currency
  :currency  | '-' => :currency_minus
  _          | _   => :text
}

pub spec fn Stage.next(self, byte: u8) -> Stage {
  match byte {
    '0' if @on_digit is :one_digit => :ungrouped
    '0'..='9' => @on_digit
    '.' => @on_point
    ',' => @on_comma
    '/' | ':' | '-' if @kind is not :text => :joint
    _ if byte.is_space() and self is :currency | :minus_currency => self
    else => in_prefix(self, byte)
  }
}

pub spec fn stage_after(written: [u8]) -> Stage {
  last = written.last() else return :start
  stage_after(written[..written.size - 1]).next(last)
}

pub table with_currency(kind: Kind) -> Kind {
  :integer or :decimal            => :amount
  :code                           => :bad_amount
  :text or :amount or :bad_amount => :text
}

pub spec fn plain_kind(written: [u8]) -> Kind {
  kind = stage_after(written).kind
  if written.has('$') { with_currency(kind) } else { kind }
}

pub proof fn text_stays_text(written: [u8], at: Int) {
  require 0 <= at <= written.size
  claim if stage_after(written[..at]) is :text { stage_after(written) is :text }
}

// From its first digit on, a figure is read in the same way whatever its sign and currency are.
pub proof fn prefix_is_forgotten(written: [u8], at: Int) {
  require 0 <= at < written.size,
    written[at].is_digit(),
    stage_after(written[..at]).on_digit is :one_digit
  decreases written.size
  claim stage_after(written) == stage_after(written[at..])

  if written.size > at + 1 { prefix_is_forgotten(written[..written.size - 1], at) }
}

// Digits after the fourth make no difference.
pub spec fn Stage.after_digits(self, count: Int) -> Stage {
  match count {
    0 => self
    1 => @on_digit
    2 => @on_digit.on_digit
    3 => @on_digit.on_digit.on_digit
    else => @on_digit.on_digit.on_digit.on_digit
  }
}

pub proof fn reads_digits(written: [u8], start: Int, end: Int) {
  require 0 <= start <= end <= written.size,
    stage_after(written[..start]).on_digit is not :one_digit
  require every at in start..end { written[at].is_digit() }
  decreases end
  claim stage_after(written[..end]) == stage_after(written[..start]).after_digits(end - start)

  if end > start { reads_digits(written, start, end - 1) }
}

// A number's digits are divided by points and then by at most one comma.
pub proof fn number_has_one_comma(written: [u8], start: Int) {
  require 0 <= start < written.size, written[start].is_digit()
  require stage_after(written) is not :joint | :code | :text
  decreases written.size
  claim Int(stage_after(written)) >= Int(Stage.one_digit)
  claim every at in start..written.size { written[at] is '0'..='9' | '.' | ',' }
  claim every comma in start..written.size {
    if written[comma] == ',' {
      stage_after(written) is :comma | :places
        and every at in comma + 1..written.size { written[at].is_digit() }
    }
  }

  if written.size > start + 1 { number_has_one_comma(written[..written.size - 1], start) }
}

proof fn counts_digits_after_point(written: [u8], point: Int) {
  spec stage = stage_after(written)

  require 0 <= point < written.size, written[point] == '.', stage is not :joint | :code | :text
  decreases written.size

  claim every at in point + 1..min(point + 4, written.size) { written[at].is_digit() }
  claim if written.size <= point + 4 {
    stage == Stage.point.after_digits(written.size - point - 1)
  } else {
    not written[point + 4].is_digit()
  }

  if written.size > point + 1 {
    counts_digits_after_point(written[..written.size - 1], point)
  }
}

// Nothing is guessed at: unless three digits follow each point, as they don't in R$ 10.50, the
// value is neither a number nor an amount.
pub proof fn point_only_groups_thousands(written: [u8], point: Size) {
  require written.get(point) == '.', plain_kind(written) is :integer | :decimal | :amount
  claim every at in point + 1..point + 4 { written.get(at) is some('0'..='9') }
  claim written.get(point + 4) is not some('0'..='9')

  counts_digits_after_point(written, point)
}

pub proof fn currency_makes_money(currency: [u8], written: [u8]) {
  require currency == "R$" or currency == "R$ "

  spec kind = plain_kind(written)
  claim if kind is :integer | :decimal | :code {
    plain_kind(currency + written) == with_currency(kind)
  }

  if not written.has('$') { currency_only_moves_start(currency, written) }
}

proof fn currency_only_moves_start(currency: [u8], written: [u8]) {
  require stage_after(currency) is :currency, not written.has('$')
  decreases written.size

  spec whole = stage_after(currency + written)
  claim match stage_after(written) {
    :start => whole is :currency
    :minus => whole is :currency_minus
    :capital_r | :minus_r | :text => true
    else => whole == stage_after(written)
  }

  if written.size > 0 {
    currency_only_moves_start(currency, written[..written.size - 1])
  }
}
