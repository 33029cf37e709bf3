// Types many cells at once, as `values.kind_of` does one. Carries through a window's masks type
// all of its cells, and each lane of a vector takes a window.
part proofs/kind_sets

import masks { clear_first_set_bit, first_set_bit }
import ./blocks { is_separator }
import ./figures { Stage, plain_kind, stage_after, with_currency }
import ./source { Span }
import ./tokens { byte_at }
import ./values { Kind }
import ./windows { byte_of, mask_at, trimmed, window_size, without_blanks }

// It has a bit for each Kind. A step's hole may hold a different kind in each row.
pub type KindSet = u8

pub inline fn only(kind: Kind) -> KindSet { u8(1) << Int(kind) }

pub spec fn includes(kinds: KindSet, kind: Kind) -> Bool { (kinds & only(kind)) != 0 }

pub inline fn first_kind(kinds: KindSet) -> Kind {
  claim if (kinds & (kinds -% 1)) == 0 { kinds == only(result) }

  Kind.all[kinds.trailing_zeros()]
}

// Moves each cursor to the first byte from there on that isn't in `run`.
inline fn skip(cursors: u64, run: u64) -> u64 { (run +% cursors) & ~run }

pub const max_cells = 8

// Cells that begin at `at`, and end at the marked bytes of the window there. They have no
// backslashes or control characters, and there are at most `max_cells`.
pub data Cells { at: Size, ends: u64 }

pub spec fn Cells.window(self, text: [u8]) -> [u8] {
  if @at + window_size <= text.size { text[@at..@at + window_size] } else { [] }
}

// One cell's text, without the spaces around it. It's none if the masks can't be used that far.
pub spec fn Cells.written(self, text: [u8], cell: Int) -> [u8]? {
  (window, start, end) =
    (@window(text), cell_start(@ends, cell), first_set_bit(ends_from(@ends, cell)))
  if not (start <= end < window.size and can_end(window, end)) { return none }
  if any k in 0..end { not can_pass(window, @ends, k) } { return none }

  without_blanks(window, start, end)
}

// Each of the first `width` cells has its plain kind in a byte of `kinds`.
pub spec fn Cells.have_kinds(self, text: [u8], width: Int, kinds: u64) -> Bool {
  every cell in 0..min(width, max_cells) {
    if @written(text, cell) is some(written) { byte_of(kinds, cell) == only(plain_kind(written)) }
  }
}

pub const lanes = 16

pub type Lanes = [u64; lanes]

// Give each lane a window by `set`, and then type them all by `kinds`.
pub type Masks {
  ends: Lanes = [0; lanes],
  spaces: Lanes = [0; lanes],
  minuses: Lanes = [0; lanes],
  capital_rs: Lanes = [0; lanes],
  dollars: Lanes = [0; lanes],
  digits: Lanes = [0; lanes],
  zeros: Lanes = [0; lanes],
  separators: Lanes = [0; lanes],
  points: Lanes = [0; lanes],
  commas: Lanes = [0; lanes],
}

pub inline fn Masks.new() -> Masks { Masks {} }

pub inline fn Masks.set(edit self, k: Int, text: [u8], cells: Cells) {
  claim @are_of(k, cells.window(text), cells.ends)
  claim every lane in 0..lanes { lane == k or @lane(lane) == (old self).lane(lane) }

  window = text[cells.at..cells.at + window_size]
  @ends[k] = cells.ends
  @spaces[k] = mask_at(window, 0, byte => byte == ' ')
  @minuses[k] = mask_at(window, 0, byte => byte == '-')
  @capital_rs[k] = mask_at(window, 0, byte => byte == 'R')
  @dollars[k] = mask_at(window, 0, byte => byte == '$')
  @digits[k] = mask_at(window, 0, byte => byte is '0'..='9')
  @zeros[k] = mask_at(window, 0, byte => byte == '0')
  @separators[k] = mask_at(window, 0, is_separator)
  @points[k] = mask_at(window, 0, byte => byte == '.')
  @commas[k] = mask_at(window, 0, byte => byte == ',')
}

// Marks the separators that make a code of what would be a number.
inline fn Masks.irregular(self, k: Int, joints: u64, bodies: u64) -> u64 {
  (digits, commas) = (@digits[k], joints & @commas[k])
  threes = digits & (digits >> 1) & (digits >> 2)
  fours = threes & (digits >> 3)
  after_zero = skip(bodies & @zeros[k], digits)
  thousands = @points[k] & ((threes & ~fours) >> 1) & ~((fours <<% 4) | after_zero)
  joints & (~(thousands | commas) | skip(commas <<% 1, digits))
}

// Each of these marks the ends of the cells that it's true of.
data Traits { is_figure: u64, is_irregular: u64, has_comma: u64, is_money: u64 }

inline fn Masks.traits(self, k: Int) -> Traits {
  (ends, digits, minuses) = (@ends[k], @digits[k], @minuses[k])
  spaces = @spaces[k] & ~ends
  currencies = @capital_rs[k] & (@dollars[k] >> 1) & ~ends

  // Each cell has a cursor, which passes over `R$`, `-`, `R$ -` or `-R$`.
  firsts = skip((ends <<% 1) | 1, spaces)
  signed_money = ((firsts & minuses) <<% 1) & currencies
  signs = (firsts & ~currencies) | skip((firsts & currencies) <<% 2, spaces)
  bodies = ((signs +% (signs & minuses)) | skip(signed_money <<% 2, spaces)) & digits

  joints = @separators[k] & (digits <<% 1) & (digits >> 1)
  Traits {
    is_figure: skip(skip(bodies, digits | joints), spaces),
    is_irregular: skip(@irregular(k, joints, bodies), ~ends),
    has_comma: skip(joints & @commas[k], ~ends),
    is_money: skip(currencies, ~ends),
  }
}

inline fn Traits.kind_at(self, end: u64) -> u64 {
  is_irregular = (@is_irregular & end) != 0
  number = if (@has_comma & end) != 0 { u64(only(:decimal)) } else { u64(only(:integer)) }
  bare = if is_irregular { u64(only(:code)) } else { number }
  money = if is_irregular { u64(only(:bad_amount)) } else { u64(only(:amount)) }
  figure = if (@is_money & end) != 0 { money } else { bare }
  if (@is_figure & end) != 0 { figure } else { u64(only(:text)) }
}

// Returns the kinds of each lane's first `width` cells, one in each byte. `lane_has_its_kinds` says
// what the claim comes to.
pub inline fn Masks.kinds(self, width: Int) -> Lanes {
  require 0 <= width <= max_cells
  claim every k in 0..lanes { @has_typed(k, width, result[k]) }

  var figures = [u64(0); lanes], irregular = [u64(0); lanes]
  var commas = [u64(0); lanes], money = [u64(0); lanes]
  for k in 0..lanes {
    invariant every done in 0..k {
      @traits(done) == Traits {
        is_figure: figures[done],
        is_irregular: irregular[done],
        has_comma: commas[done],
        is_money: money[done],
      }
    }

    traits = @traits(k)
    (figures[k], irregular[k]) = (traits.is_figure, traits.is_irregular)
    (commas[k], money[k]) = (traits.has_comma, traits.is_money)
  }

  var ends = copy @ends, kinds = [u64(0); lanes]
  for cell in 0..width {
    invariant every k in 0..lanes {
      ends[k] == ends_from(@ends[k], cell) and @has_typed(k, cell, kinds[k])
    }

    for k in 0..lanes {
      invariant every lane in 0..lanes {
        done = cell + Int(lane < k)
        ends[lane] == ends_from(@ends[lane], done) and @has_typed(lane, done, kinds[lane])
      }

      traits = Traits {
        is_figure: figures[k],
        is_irregular: irregular[k],
        has_comma: commas[k],
        is_money: money[k],
      }

      later = ends[k] & (ends[k] -% 1)
      proof sets_next_byte(kinds[k], cell, traits.kind_at(ends[k] ^ later))
      kinds[k] |= traits.kind_at(ends[k] ^ later) <<% (8 * cell)
      ends[k] = later
    }
  }

  kinds
}
