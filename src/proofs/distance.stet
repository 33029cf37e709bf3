// Why the bits follow the usual table, and why a census never overstates a distance.
part of distance

spec fn are_equal(text: [Symbol], other: [Symbol], row: Int, column: Int) -> Bool {
  text.get(row) is some(symbol) and other.get(column) == symbol
}

// The distance between the first `rows` of one text and the first `columns` of the other.
spec fn cell(text: [Symbol], other: [Symbol], rows: Int, columns: Int) -> Int {
  decreases max(rows, 0) + max(columns, 0)
  claim result >= rows - columns and result >= columns - rows

  if rows <= 0 or columns <= 0 { return max(rows - columns, columns - rows) }

  replaced = cell(text, other, rows - 1, columns - 1)
    + Int(not are_equal(text, other, rows - 1, columns - 1))
  min(replaced, min(cell(text, other, rows - 1, columns), cell(text, other, rows, columns - 1)) + 1)
}

proof fn neighbors_are_close(text: [Symbol], other: [Symbol], rows: Int, columns: Int) {
  require rows >= 0, columns >= 0
  decreases rows + columns
  claim cell(text, other, rows, columns) <= cell(text, other, rows + 1, columns) + 1
  claim cell(text, other, rows, columns) <= cell(text, other, rows, columns + 1) + 1

  if rows > 0 { neighbors_are_close(text, other, rows - 1, columns) }
  if columns > 0 { neighbors_are_close(text, other, rows, columns - 1) }
}

proof fn common_end_is_free(text: [Symbol], other: [Symbol], rows: Int, columns: Int, size: Int) {
  require rows >= 0, columns >= 0, size >= 0
  require every row in rows..rows + size { are_equal(text, other, row, row - rows + columns) }
  decreases size
  claim cell(text, other, rows + size, columns + size) == cell(text, other, rows, columns)

  if size > 0 {
    common_end_is_free(text, other, rows, columns, size - 1)
    neighbors_are_close(text, other, rows + size - 1, columns + size - 1)
  }
}

// Past a common start, only which symbols are equal matters.
pub proof fn tables_agree(
  text: [Symbol],
  other: [Symbol],
  start: Int,
  part: [Symbol],
  other_part: [Symbol],
  rows: Int,
  columns: Int,
) {
  require start >= 0, 0 <= rows <= part.size, 0 <= columns <= other_part.size
  require start + rows <= text.size, start + columns <= other.size, text[..start] == other[..start]
  require every row in 0..rows {
    every column in 0..columns {
      (text[start + row] == other[start + column]) == (part[row] == other_part[column])
    }
  }

  decreases rows + columns
  claim cell(text, other, start + rows, start + columns) == cell(part, other_part, rows, columns)

  common_end_is_free(text, other, 0, 0, start)
  if rows > 0 {
    tables_agree(text, other, start, part, other_part, rows - 1, columns)
  }

  if columns > 0 {
    tables_agree(text, other, start, part, other_part, rows, columns - 1)
  }

  if rows > 0 and columns > 0 {
    tables_agree(text, other, start, part, other_part, rows - 1, columns - 1)
  }
}

spec fn Deltas.at(self, k: Int) -> Int { Int(has_bit(@rises, k)) - Int(has_bit(@falls, k)) }

spec fn Deltas.are_apart(self) -> Bool { (@rises & @falls) == 0 }

// One cell of the table follows from its three neighbors.
spec fn follows_rule(
  before: Deltas,
  column: Deltas,
  moved: Deltas,
  equal: u64,
  above: Deltas,
  k: Int,
) -> Bool {
  moved_above = if k == 0 { above.at(63) } else { moved.at(k - 1) }
  diagonal = Int(not has_bit(equal, k) and before.at(k) >= 0 and moved_above >= 0)
  moved.at(k) == diagonal - before.at(k) and column.at(k) == diagonal - moved_above
}

// They're those of the 64 cells below one row, in one of the table's columns.
spec fn Deltas.are_of(self, text: [Symbol], other: [Symbol], top: Int, column: Int) -> Bool {
  opaque

  @are_apart() and every k in 0..64 {
    @at(k) == cell(text, other, top + k + 1, column) - cell(text, other, top + k, column)
  }
}

spec fn marks_symbol(mask: u64, text: [Symbol], top: Int, symbol: Int) -> Bool {
  every k in 0..64 {
    has_bit(mask, k) == (text.get(top + k) is some(own) and own == symbol)
  }
}

spec fn Deltas.end_at(self, text: [Symbol], other: [Symbol], row: Int, column: Int) -> Bool {
  @are_apart() and @at(63) == cell(text, other, row, column + 1) - cell(text, other, row, column)
}

proof fn column_advances(
  text: [Symbol],
  other: [Symbol],
  top: Int,
  at: Int,
  before: Deltas,
  column: Deltas,
  moved: Deltas,
  equal: u64,
  above: Deltas,
) {
  require top >= 0,
    0 <= at < other.size,
    before.are_of(text, other, top, at),
    above.end_at(text, other, top, at)
  require marks_symbol(equal, text, top, other[at]), column.are_apart(), moved.are_apart()
  require every k in 0..64 { follows_rule(before, column, moved, equal, above, k) }
  claim column.are_of(text, other, top, at + 1) and moved.end_at(text, other, top + 64, at)

  prove every k in 0..64 {
    moved.at(k) == cell(text, other, top + k + 1, at + 1) - cell(text, other, top + k + 1, at)
  }
}

proof fn shift_drops_one_bit(mask: u64, spare: Int) {
  require 0 <= spare < 64

  spec fewer = if spare == 63 { 0 } else { (mask <<% (spare + 1)).count_ones() }
  claim (mask <<% spare).count_ones() == fewer + Int(has_bit(mask, 63 - spare))

  cases spare
}

proof fn deltas_add_up(deltas: Deltas, text: [Symbol], other: [Symbol], top: Int, spare: Int) {
  require deltas.are_of(text, other, top, other.size), 0 <= spare < 64
  decreases 64 - spare
  claim deltas.total(spare)
    == cell(text, other, top + 64 - spare, other.size) - cell(text, other, top, other.size)

  prove deltas.at(63 - spare)
    == cell(text, other, top + 64 - spare, other.size)
      - cell(text, other, top + 63 - spare, other.size)

  shift_drops_one_bit(deltas.rises, spare)
  shift_drops_one_bit(deltas.falls, spare)
  if spare < 63 { deltas_add_up(deltas, text, other, top, spare + 1) }
}

spec fn count_in(text: [Symbol], size: Int, bucket: Int) -> Int {
  claim result >= 0

  if size <= 0 { return 0 }
  count_in(text, size - 1, bucket) + Int(bucket_at(text, size - 1) == bucket)
}

spec fn bucket_at(text: [Symbol], at: Int) -> Int { (text.get(at) else 0) % 32 }

// How many symbols one text has too many of, among the first buckets.
spec fn excess(text: [Symbol], other: [Symbol], rows: Int, columns: Int, buckets: Int) -> Int {
  claim result >= 0 and (rows > 0 or result == 0)

  if buckets <= 0 { return 0 }
  excess(text, other, rows, columns, buckets - 1)
    + max(count_in(text, rows, buckets - 1) - count_in(other, columns, buckets - 1), 0)
}

proof fn excess_grows_slowly(
  text: [Symbol],
  other: [Symbol],
  rows: Int,
  columns: Int,
  buckets: Int,
) {
  require rows > 0, columns >= 0, buckets >= 0
  decreases buckets

  spec own = excess(text, other, rows, columns, buckets)
  spec added = Int(bucket_at(text, rows - 1) < buckets)
  claim own <= excess(text, other, rows - 1, columns, buckets) + added
  claim own <= excess(text, other, rows, columns - 1, buckets)
  claim own
    <= excess(text, other, rows - 1, columns - 1, buckets)
      + if are_equal(text, other, rows - 1, columns - 1) { 0 } else { added }

  if buckets > 0 { excess_grows_slowly(text, other, rows, columns, buckets - 1) }
}

proof fn excess_takes_edits(text: [Symbol], other: [Symbol], rows: Int, columns: Int) {
  require rows >= 0, columns >= 0
  decreases rows + columns
  claim excess(text, other, rows, columns, 32) + max(columns - rows, 0)
    <= cell(text, other, rows, columns)

  if rows > 0 {
    excess_grows_slowly(text, other, rows, columns, 32)
    excess_takes_edits(text, other, rows - 1, columns)
    if columns > 0 {
      excess_takes_edits(text, other, rows, columns - 1)
      excess_takes_edits(text, other, rows - 1, columns - 1)
    }
  }
}

// The bound that one lane has after the first buckets, if it didn't stop at 255.
spec fn Censuses.bound(self, lane: Int, text: Census, buckets: Int) -> Int {
  require 0 <= lane < lanes, 0 <= buckets <= 32

  if buckets == 0 { return max(@sizes[lane] - text.size, 0) }
  @bound(lane, text, buckets - 1) + max(text.counts[buckets - 1] - @counts[buckets - 1][lane], 0)
}

pub spec fn Censuses.are_bounds(self, text: Census, bounds: [u8; lanes]) -> Bool {
  every lane, bound in bounds { bound <= @bound(lane, text, 32) }
}

pub proof fn bound_is_no_more_than_distance(
  all: Censuses,
  census: Census,
  bounds: [u8; lanes],
  lane: Int,
  text: [Symbol],
  other: [Symbol],
) {
  require all.are_bounds(census, bounds), census.is_of(text), all.has(lane, other)
  claim bounds[lane] <= edit_distance(text, other)

  excess_takes_edits(text, other, text.size, other.size)
}

spec fn has_positions(positions: [u64], symbol_count: Int, words: Int, text: [Symbol]) -> Bool {
  every symbol in 0..symbol_count {
    every word in 0..words {
      positions.get(slot_of(symbol, words, word)) is some(mask)
        and marks_symbol(mask, text, 64 * word, symbol)
    }
  }
}

spec fn slot_of(symbol: Int, words: Int, word: Int) -> Int { symbol * words + word }
