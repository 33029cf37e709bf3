// Edit distance by Myers's bit-parallel method, which works out 64 cells of the usual table at
// once.
part proofs/distance

// A text's characters are numbered from 0, so that they can index a table.
pub type Symbol = u32

// The fewest insertions, deletions and replacements, as the usual table counts them.
pub spec fn edit_distance(text: [Symbol], other: [Symbol]) -> Int {
  claim result >= text.size - other.size and result >= other.size - text.size

  cell(text, other, text.size, other.size)
}

// A text that's ready to be compared with many others. For each symbol, `positions` has `words`
// masks, which mark where the text has it.
pub type Pattern {
  size: Size,
  words: Size,
  positions: List<u64>,
  column: List<Deltas>,
  pub readonly text: ProofOnly<List<Symbol>>,
  symbol_count: ProofOnly<Size>,
}
  claim @size == @text.size and @words == @size.ceil_div(64) and @column.size == @words
  claim @positions.size == @symbol_count * @words
    and has_positions(@positions, @symbol_count, @words, @text)

// Marks the cells that are one more, and one less, than their neighbors.
data Deltas { rises: u64, falls: u64 }

inline fn Deltas.total(self, spare_bits: Int) -> Int {
  (@rises <<% spare_bits).count_ones() - (@falls <<% spare_bits).count_ones()
}

const first_column = Deltas { rises: ~u64(0), falls: 0 }
const first_row = Deltas { rises: u64(1) << 63, falls: 0 }

pub fn Pattern.new(text: [Symbol], symbol_count: Size) -> Pattern {
  claim result.text == text

  words = text.size.ceil_div(64)
  var positions = List.filled(symbol_count * words, u64(0))
  for at, symbol in text {
    invariant has_positions(positions, symbol_count, words, text[..at])

    positions[Int(symbol) * words + at / 64] |= u64(1) << (at % 64)
  }

  Pattern {
    size: text.size,
    words,
    positions,
    column: List.filled(words, first_column),
    text: proof_only(text),
    symbol_count: proof_only(symbol_count),
  }
}

// Moves 64 cells of a column one to the right. The top bit of `above` says how the cell above them
// changed, and the result says how each of them did.
inline fn advance(edit column: Deltas, equal: u64, above: Deltas) -> Deltas {
  proved require column.are_apart() and above.are_apart()
  claim column.are_apart() and result.are_apart() by bits
  claim every k in 0..64 { follows_rule(old column, column, result, equal, above, k) } by bits

  (rise_in, fall_in) = (above.rises >> 63, above.falls >> 63)
  vertical = equal | column.falls
  seeds = equal | fall_in
  horizontal = (((seeds & column.rises) +% column.rises) ^ column.rises) | seeds
  moved = Deltas {
    rises: column.falls | ~(horizontal | column.rises),
    falls: column.rises & horizontal,
  }

  (rises, falls) = ((moved.rises <<% 1) | rise_in, (moved.falls <<% 1) | fall_in)
  column = Deltas { rises: falls | ~(vertical | rises), falls: rises & vertical }
  moved
}

// Counts the fewest insertions, deletions and replacements that turn this text into `other`.
pub fn Pattern.distance_to(edit self, other: [Symbol]) -> Int {
  claim result == edit_distance(@text, other) and @text == old @text

  @column.fill(first_column)

  for at, symbol in other {
    var above = first_row
    for word, edit cells in @column {
      invariant every each, deltas in @column {
        deltas.are_of(@text, other, 64 * each, at + Int(each < word))
      }

      spec before = cells
      equal = @positions[Int(symbol) * @words + word]
      prove symbol < @symbol_count and @positions.get(slot_of(symbol, @words, word)) == equal
      moved = advance(edit cells, equal, above)
      proof column_advances(@text, other, 64 * word, at, before, cells, moved, equal, above)
      above = moved
    }
  }

  var distance: Int = other.size
  for word, cells in @column {
    invariant distance == cell(@text, other, min(64 * word, @size), other.size)

    spare_bits = max(64 * (word + 1) - @size, 0)
    proof deltas_add_up(cells, @text, other, 64 * word, spare_bits)
    distance += cells.total(spare_bits)
  }

  distance
}

// The same distance, with no Pattern to set up. It only looks between the texts' first and last
// differences, and is none if `text` has over 64 symbols there. `positions` has a zero for each
// symbol, before the call and after it.
pub inline fn short_distance(text: [Symbol], other: [Symbol], edit positions: [u64]) -> Int? {
  proved require positions.all(mask => mask == 0)
  claim positions.all(mask => mask == 0)
  claim if result is some(distance) { distance == edit_distance(text, other) }

  start = text.common_prefix(other).size
  tail = text[start..].common_suffix(other[start..]).size
  (middle, other_middle) = (text[start..text.size - tail], other[start..other.size - tail])
  proof {
    tables_agree(text, other, start, middle, other_middle, middle.size, other_middle.size)
    common_end_is_free(text, other, text.size - tail, other.size - tail, tail)
  }

  if middle.is_empty() { return other_middle.size }
  if middle.size > 64 { return none }

  for at, symbol in middle {
    invariant every own, mask in positions { marks_symbol(mask, middle[..at], 0, own) }

    positions[symbol] |= u64(1) << at
  }

  var column = first_column
  for at, symbol in other_middle {
    // The masks stand for one column of the plain table of distances.
    invariant column.are_of(middle, other_middle, 0, at)

    spec before = column
    _moved = advance(edit column, positions[symbol], first_row)
    proof column_advances(
      middle,
      other_middle,
      0,
      at,
      before,
      column,
      _moved,
      positions[symbol],
      first_row,
    )
  }

  for at, symbol in middle {
    invariant every own, mask in positions {
      mask == 0 or any later in at..middle.size { middle[later] == own }
    }

    positions[symbol] = 0
  }

  proof deltas_add_up(column, middle, other_middle, 0, 64 - middle.size)
  other_middle.size + column.total(64 - middle.size)
}

// How often a text has each symbol, roughly: symbols share the counts, and each number stops at
// 255. Both only make two texts look more alike, so `lower_bounds` stays true.
pub type Census { counts: [u8; 32], size: u8 }

pub spec fn Census.is_of(self, text: [Symbol]) -> Bool {
  @size == min(text.size, 255)
    and every bucket, count in @counts { count == min(count_in(text, text.size, bucket), 255) }
}

pub fn Census.of(text: [Symbol]) -> Census {
  claim result.is_of(text)

  var counts = [u8(0); 32]
  for symbol in text { counts[symbol % 32] = counts[symbol % 32].saturating_add(1) }

  Census { counts, size: u8.of(text.size) else 255 }
}

pub const lanes = 64

// The censuses of up to 64 texts, one in each lane.
pub type Censuses { counts: [[u8; lanes]; 32], sizes: [u8; lanes] }

pub spec fn Censuses.has(self, lane: Int, text: [Symbol]) -> Bool {
  0 <= lane < lanes and @sizes[lane] == min(text.size, 255) and every bucket in 0..32 {
    @counts[bucket][lane] == min(count_in(text, text.size, bucket), 255)
  }
}

spec fn Censuses.holds(self, lane: Int, census: Census) -> Bool {
  0 <= lane < lanes
    and @sizes[lane] == census.size
    and every bucket in 0..32 { @counts[bucket][lane] == census.counts[bucket] }
}

pub fn Censuses.of(texts: [Census]) -> Censuses {
  claim every lane, census in texts { result.holds(lane, census) }

  var all = Censuses { counts: [[0; lanes]; 32], sizes: [0; lanes] }
  for lane, census in texts {
    all.sizes[lane] = census.size
    for symbol, count in census.counts { all.counts[symbol][lane] = count }
  }

  all
}

// Each symbol that `text` has too many of takes a deletion or a replacement, and each that it's
// shorter by takes an insertion.
pub inline fn Censuses.lower_bounds(self, text: Census) -> [u8; lanes] {
  claim @are_bounds(text, result)

  var bounds = [u8(0); lanes]
  for k in 0..lanes { bounds[k] = @sizes[k].saturating_sub(text.size) }
  for symbol in 0..32 {
    invariant every lane, bound in bounds { bound <= @bound(lane, text, symbol) }

    count = text.counts[symbol]
    for k in 0..lanes {
      bounds[k] = bounds[k].saturating_add(count.saturating_sub(@counts[symbol][k]))
    }
  }

  bounds
}
