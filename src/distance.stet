// Edit distance by Myers's bit-parallel method, which works out 64 cells of the usual table at
// once.

// A text's characters are numbered from 0, so that they can index a table.
pub type Symbol = u32

// A text that's ready to be compared with many others. For each symbol, `positions` has `words`
// masks, which mark where the text has it.
pub type Pattern { size: Size, words: Size, positions: List<u64>, column: List<Deltas> }

// Marks the cells that are one more, and one less, than their neighbors.
data Deltas { rises: u64, falls: u64 }

const first_column = Deltas { rises: ~u64(0), falls: 0 }
const first_row = Deltas { rises: u64(1) << 63, falls: 0 }

pub fn Pattern.new(text: [Symbol], symbol_count: Size) -> Pattern {
  words = text.size.ceil_div(64)
  var positions = List.filled(symbol_count * words, u64(0))
  for at, symbol in text {
    positions[Int(symbol) * words + at / 64] |= u64(1) << (at % 64)
  }

  Pattern { size: text.size, words, positions, column: List.filled(words, first_column) }
}

// Moves 64 cells of a column one to the right. The top bit of `above` says how the cell above them
// changed, and the result says how each of them did.
inline fn advance(edit column: Deltas, equal: u64, above: Deltas) -> Deltas {
  (rise_in, fall_in) = (above.rises >> 63, above.falls >> 63)
  vertical = equal | column.falls
  seeds = equal | fall_in
  horizontal = (((seeds & column.rises) +% column.rises) ^ column.rises) | seeds
  moved = Deltas {
    rises: column.falls | ~(horizontal | column.rises),
    falls: column.rises & horizontal,
  }

  (rises, falls) = ((moved.rises <<% 1) | rise_in, (moved.falls <<% 1) | fall_in)
  column = Deltas { rises: falls | ~(vertical | rises), falls: rises & vertical }
  moved
}

// Counts the fewest insertions, deletions and replacements that turn this text into `other`.
pub fn Pattern.distance_to(edit self, other: [Symbol]) -> Int {
  @column.fill(first_column)
  for symbol in other {
    var above = first_row
    for word, edit cells in @column {
      above = advance(edit cells, @positions[Int(symbol) * @words + word], above)
    }
  }

  var distance: Int = other.size
  for word, cells in @column {
    spare_bits = max(64 * (word + 1) - @size, 0)
    distance += (cells.rises <<% spare_bits).count_ones()
      - (cells.falls <<% spare_bits).count_ones()
  }

  distance
}

// How often a text has each symbol, roughly: symbols share the lanes, and a count stops at 255.
// Both only make two texts look more alike, so `lower_bound` stays one.
pub type Census { counts: [u8; 32] }

pub fn Census.of(text: [Symbol]) -> Census {
  var counts = [u8(0); 32]
  for symbol in text { counts[symbol % 32] = counts[symbol % 32].saturating_add(1) }
  Census { counts }
}

// The distance is at least this, since an edit drops at most one symbol and adds at most one.
inline fn Census.lower_bound(self, other: Census) -> Int {
  var surplus: u16 = 0, shortfall: u16 = 0
  for k in 0..32 {
    surplus += u16(@counts[k].saturating_sub(other.counts[k]))
    shortfall += u16(other.counts[k].saturating_sub(@counts[k]))
  }

  Int(max(surplus, shortfall))
}

pub simd fn Census.lower_bounds(self, others: [Census]) -> List<Int> {
  var bounds = List.filled(others.size, 0)
  for at, other in others { bounds[at] = @lower_bound(other) }
  bounds
}
