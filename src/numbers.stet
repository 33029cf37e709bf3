// The number that some digits stand for, with no limit on its size. Only claims use it.

// It's `units` divided by 10 to the power of `decimals`.
pub spec data Number {
  is_negative: Bool = false,
  units: Int = 0,
  is_past_mark: Bool = false,
  decimals: Int = 0,
}

// The decimals begin at `mark`. Anything else that isn't a digit or a minus is passed over.
pub spec fn number_in(text: [u8], mark: u8) -> Number {
  claim result.units >= 0 and result.decimals >= 0
  claim (result.units > 0) == any byte in text { byte is '1'..='9' }
  claim result.is_negative == text.has('-')
  claim result.is_past_mark == text.has(mark) and (result.is_past_mark or result.decimals == 0)

  last = text.last() else return Number {}
  before = number_in(text[..text.size - 1], mark)
  Number {
    is_negative: before.is_negative or last == '-',
    units: if last.is_digit() { 10 * before.units + Int(last) - '0' } else { before.units },
    is_past_mark: before.is_past_mark or last == mark,
    decimals: before.decimals + Int(last.is_digit() and before.is_past_mark),
  }
}

pub spec fn Number.equals(self, other: Number) -> Bool {
  (@units == 0 or @is_negative == other.is_negative)
    and @units * pow10(other.decimals) == other.units * pow10(@decimals)
}

// It's `other` with some zeros after its decimals, if their signs are ignored.
pub spec fn Number.pads(self, other: Number) -> Bool {
  @decimals >= other.decimals >= 0 and @units == other.units * pow10(@decimals - other.decimals)
}

pub proof fn padding_is_exact(first: Number, second: Number, short: Number) {
  require first.pads(short), second.pads(short)
  claim first.units * pow10(second.decimals) == second.units * pow10(first.decimals)

  pow10_of_sum(first.decimals - short.decimals, second.decimals)
  pow10_of_sum(second.decimals - short.decimals, first.decimals)
}

pub proof fn zeros_only_pad(text: [u8], end: Int, mark: u8) {
  require 0 <= end <= text.size, end == text.size or text[..end].has(mark)
  require every at in end..text.size { text[at] == '0' }
  decreases text.size
  claim number_in(text, mark).pads(number_in(text[..end], mark))

  if end < text.size { zeros_only_pad(text[..text.size - 1], end, mark) }
}

// They're the same but for their signs.
pub spec fn Number.agrees_with(self, other: Number) -> Bool {
  @units == other.units and @decimals == other.decimals and @is_past_mark == other.is_past_mark
}

pub proof fn same_digits_agree(written: [u8], lifted: [u8], digits: [u8]) {
  require number_in(written, ',').agrees_with(number_in(lifted, '.'))
  require every byte in digits { byte.is_digit() }
  decreases digits.size
  claim number_in(written + digits, ',').agrees_with(number_in(lifted + digits, '.'))

  if digits.size > 0 {
    same_digits_agree(written, lifted, digits[..digits.size - 1])
  }
}

// `ending` is a point and these decimals, with more or fewer zeros at their end. If they're all
// zeros, it may be empty.
pub spec fn has_decimals(ending: [u8], decimals: [u8]) -> Bool {
  (ending.first() else '.') == '.' and every at in 0..max(ending.size - 1, decimals.size) {
    (ending.get(at + 1) else '0') == (decimals.get(at) else '0')
  }
}

proof fn counts_decimals(text: [u8], at: Int, mark: u8) {
  require 0 <= at < text.size, text[at] == mark, not mark.is_digit(), not text[..at].has(mark)
  require every later in at + 1..text.size { text[later].is_digit() }
  decreases text.size
  claim number_in(text, mark).decimals == text.size - at - 1

  if text.size > at + 1 { counts_decimals(text[..text.size - 1], at, mark) }
}

pub proof fn decimals_are_kept(written: [u8], comma: Int, lifted: [u8], point: Int) {
  require 0 <= comma <= written.size, 0 <= point <= lifted.size

  spec decimals = written[min(comma + 1, written.size)..]
  spec first = number_in(written, ',')
  spec second = number_in(lifted, '.')

  require number_in(written[..comma], ',').agrees_with(number_in(lifted[..point], '.'))
  require not lifted[..point].has('.'), (written.get(comma) else ',') == ','
  require has_decimals(lifted[point..], decimals), every byte in decimals { byte.is_digit() }

  claim first.units * pow10(second.decimals) == second.units * pow10(first.decimals)
  claim second.is_negative == lifted[..point].has('-')
  claim second.decimals == max(lifted.size - point - 1, 0)

  prove every at in point + 1..lifted.size { lifted[at] == (decimals.get(at - point - 1) else '0') }
  prove every at in comma + 1..written.size {
    written[at] == (lifted.get(at - comma + point) else '0')
  }

  if point < lifted.size { counts_decimals(lifted, point, '.') }
  kept = max(min(decimals.size, lifted.size - point - 1), 0)
  written_end = min(comma + 1 + kept, written.size)
  lifted_end = min(point + 1 + kept, lifted.size)
  if kept > 0 {
    same_digits_agree(written[..comma + 1], lifted[..point + 1], decimals[..kept])
  }

  zeros_only_pad(lifted, lifted_end, '.')
  padding_is_exact(first, second, number_in(written[..written_end], ','))
}
