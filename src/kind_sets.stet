// Types all the cells in a window at once, with no branches, as `values.kind_of` does one.
import masks { first_set_bit }
import ./blocks { is_separator }
import ./values { Kind }
import ./windows { mask_at }

// It has a bit for each Kind. A step's hole may hold a different kind in each row.
pub type KindSet = u8

pub inline fn only(kind: Kind) -> KindSet { u8(1) << Int(kind) }

pub inline fn first_kind(kinds: KindSet) -> Kind { Kind.all[kinds.trailing_zeros()] }

// Moves each cursor to the first byte from there on that isn't in `run`.
inline fn skip(cursors: u64, run: u64) -> u64 { (run +% cursors) & ~run }

// A cell's code is four bits, which end at the bar that closes it. A cell is always long enough to
// hold those that are set.
const is_figure = 8
const is_irregular = 4
const has_comma = 2
const is_money = 1

const by_code: List<KindSet> = List.filled_by(16, code => only(kind_for(code)))

fn kind_for(code: Int) -> Kind {
  if (code & is_figure) == 0 { return :text }
  if (code & is_money) != 0 {
    return if (code & is_irregular) != 0 { :bad_amount } else { :amount }
  }

  if (code & is_irregular) != 0 { return :code }
  if (code & has_comma) != 0 { :decimal } else { :integer }
}

// Marks the separators that make a code of what would be a number.
inline fn irregular_separators(text: [u8], at: Size, digits: u64, joints: u64, bodies: u64) -> u64 {
  points = joints & mask_at(text, at, byte => byte == '.')
  commas = joints & mask_at(text, at, byte => byte == ',')
  threes = digits & (digits >> 1) & (digits >> 2)
  fours = threes & (digits >> 3)
  after_zero = skip(bodies & mask_at(text, at, byte => byte == '0'), digits)
  thousands = points & ((threes & ~fours) >> 1) & ~((fours <<% 4) | after_zero)
  joints & (~(thousands | commas) | skip(commas <<% 1, digits))
}

inline fn codes(text: [u8], at: Size, bars: u64) -> u64 {
  spaces = mask_at(text, at, byte => byte == ' ') & ~bars
  minuses = mask_at(text, at, byte => byte == '-')
  currencies =
    mask_at(text, at, byte => byte == 'R') & (mask_at(text, at, byte => byte == '$') >> 1)

  // Each cell has a cursor, which passes over `R$`, `-`, `R$ -` or `-R$`.
  firsts = skip((bars <<% 1) | 1, spaces)
  signed_money = ((firsts & minuses) <<% 1) & currencies
  signs = (firsts & ~currencies) | skip((firsts & currencies) <<% 2, spaces)
  digits = mask_at(text, at, byte => byte is '0'..='9')
  bodies = ((signs +% (signs & minuses)) | skip(signed_money <<% 2, spaces)) & digits

  joints = mask_at(text, at, is_separator) & (digits <<% 1) & (digits >> 1)
  figures = skip(skip(bodies, digits | joints), spaces) & bars
  irregular = irregular_separators(text, at, digits, joints, bodies)
  commas = joints & mask_at(text, at, byte => byte == ',')
  figures
    | ((skip(irregular, ~bars) & figures) >> 1)
    | ((skip(commas, ~bars) & figures) >> 2)
    | ((skip(currencies, ~bars) & figures) >> 3)
}

// Visits the kinds of the cells that begin at `at`, and that end at `bars` in its window. They
// mustn't have backslashes or control characters.
pub inline fn each_kind(text: [u8], at: Size, bars: u64, visit: fn(KindSet)) {
  var unread = codes(text, at, bars), ends = bars
  while ends != 0 {
    visit(by_code[Int((unread <<% (63 - first_set_bit(ends))) >> 60)])
    unread &= ~(ends ^ (ends - 1))
    ends &= ends - 1
  }
}
