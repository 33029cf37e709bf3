// Edit distance by Myers's bit-parallel method, which works out 64 cells of the usual table at
// once.

// A text's characters are numbered from 0, so that they can index a table.
pub type Symbol = u32

// A text that's ready to be compared with many others. For each symbol, `positions` has `words`
// masks, which mark where the text has it.
pub type Pattern { size: Size, words: Size, positions: List<u64>, column: List<Deltas> }

// Marks the cells that are one more, and one less, than their neighbors.
data Deltas { rises: u64, falls: u64 }

inline fn Deltas.total(self, spare_bits: Int) -> Int {
  (@rises <<% spare_bits).count_ones() - (@falls <<% spare_bits).count_ones()
}

const first_column = Deltas { rises: ~u64(0), falls: 0 }
const first_row = Deltas { rises: u64(1) << 63, falls: 0 }

pub fn Pattern.new(text: [Symbol], symbol_count: Size) -> Pattern {
  words = text.size.ceil_div(64)
  var positions = List.filled(symbol_count * words, u64(0))
  for at, symbol in text {
    positions[Int(symbol) * words + at / 64] |= u64(1) << (at % 64)
  }

  Pattern { size: text.size, words, positions, column: List.filled(words, first_column) }
}

// Moves 64 cells of a column one to the right. The top bit of `above` says how the cell above them
// changed, and the result says how each of them did.
inline fn advance(edit column: Deltas, equal: u64, above: Deltas) -> Deltas {
  (rise_in, fall_in) = (above.rises >> 63, above.falls >> 63)
  vertical = equal | column.falls
  seeds = equal | fall_in
  horizontal = (((seeds & column.rises) +% column.rises) ^ column.rises) | seeds
  moved = Deltas {
    rises: column.falls | ~(horizontal | column.rises),
    falls: column.rises & horizontal,
  }

  (rises, falls) = ((moved.rises <<% 1) | rise_in, (moved.falls <<% 1) | fall_in)
  column = Deltas { rises: falls | ~(vertical | rises), falls: rises & vertical }
  moved
}

// Counts the fewest insertions, deletions and replacements that turn this text into `other`.
pub fn Pattern.distance_to(edit self, other: [Symbol]) -> Int {
  @column.fill(first_column)
  for symbol in other {
    var above = first_row
    for word, edit cells in @column {
      above = advance(edit cells, @positions[Int(symbol) * @words + word], above)
    }
  }

  var distance: Int = other.size
  for word, cells in @column { distance += cells.total(max(64 * (word + 1) - @size, 0)) }

  distance
}

// The same distance, with no Pattern to set up. It only looks between the texts' first and last
// differences, and is none if `text` has over 64 symbols there. `positions` has a zero for each
// symbol, before the call and after it.
pub inline fn short_distance(text: [Symbol], other: [Symbol], edit positions: [u64]) -> Int? {
  start = text.common_prefix(other).size
  tail = text[start..].common_suffix(other[start..]).size
  (middle, other_middle) = (text[start..text.size - tail], other[start..other.size - tail])
  if middle.is_empty() { return other_middle.size }
  if middle.size > 64 { return none }

  for at, symbol in middle { positions[symbol] |= u64(1) << at }
  var column = first_column
  for symbol in other_middle { _ = advance(edit column, positions[symbol], first_row) }
  for symbol in middle { positions[symbol] = 0 }
  other_middle.size + column.total(64 - middle.size)
}

// How often a text has each symbol, roughly: symbols share the counts, and each number stops at
// 255. Both only make two texts look more alike, so `lower_bounds` stays true.
pub type Census { counts: [u8; 32], size: u8 }

pub fn Census.of(text: [Symbol]) -> Census {
  var counts = [u8(0); 32]
  for symbol in text { counts[symbol % 32] = counts[symbol % 32].saturating_add(1) }
  Census { counts, size: u8.of(text.size) else 255 }
}

pub const lanes = 64

// The censuses of up to 64 texts, one in each lane.
pub type Censuses { counts: [[u8; lanes]; 32], sizes: [u8; lanes] }

pub fn Censuses.of(texts: [Census]) -> Censuses {
  var all = Censuses { counts: [[0; lanes]; 32], sizes: [0; lanes] }
  for lane, census in texts {
    all.sizes[lane] = census.size
    for symbol, count in census.counts { all.counts[symbol][lane] = count }
  }

  all
}

// Each symbol that `text` has too many of takes a deletion or a replacement, and each that it's
// shorter by takes an insertion.
pub inline fn Censuses.lower_bounds(self, text: Census) -> [u8; lanes] {
  var bounds = [u8(0); lanes]
  for k in 0..lanes { bounds[k] = @sizes[k].saturating_sub(text.size) }
  for symbol in 0..32 {
    count = text.counts[symbol]
    for k in 0..lanes {
      bounds[k] = bounds[k].saturating_add(count.saturating_sub(@counts[symbol][k]))
    }
  }

  bounds
}
