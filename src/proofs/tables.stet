// Why a table has the cells and the kinds that a plain reading of its rows gives.
part of tables

// The first bar from `at` on that isn't escaped, or else the line's end.
spec fn next_bar(text: [u8], end: Size, at: Int) -> Size {
  require at >= 0
  decreases max(end - at, 0)
  claim min(at, end) <= result <= end and (result == end or is_bar(text, result))
  claim every other in at..result { not is_bar(text, other) }

  if at >= end { end } else if is_bar(text, at) { at } else { next_bar(text, end, at + 1) }
}

spec fn is_bar(text: [u8], at: Int) -> Bool {
  byte_at(text, at) == '|' and not is_escaped(text, at)
}

// The bar that comes before a column's cell.
spec fn bar_before(text: [u8], line: Span, column: Int) -> Size {
  if column <= 0 {
    line.start
  } else {
    next_bar(text, line.end, bar_before(text, line, column - 1) + 1)
  }
}

spec fn has_width(text: [u8], line: Span, width: Int) -> Bool {
  byte_at(text, line.start) == '|'
    and (every column in 1..=width { bar_before(text, line, column) < line.end })
    and bar_before(text, line, width + 1) == line.end
}

spec fn raw_cell(text: [u8], line: Span, column: Int) -> [u8] {
  claim result.size <= text.size

  without_blanks(text, bar_before(text, line, column) + 1, bar_before(text, line, column + 1))
}

spec fn is_cell(span: Span, text: [u8], line: Span, column: Int) -> Bool {
  span.start <= span.end <= text.size and text[span.start..span.end] == raw_cell(text, line, column)
}

spec fn lists_cells(cells: [Span], first: Int, text: [u8], line: Span) -> Bool {
  every index, cell in cells { index < first or is_cell(cell, text, line, index - first) }
}

// This column's cell begins at `start`, and hasn't ended before `at`.
spec fn is_in_cell(text: [u8], line: Span, column: Int, start: Int, at: Int) -> Bool {
  start == bar_before(text, line, column) + 1
    and (every done in 1..=column { bar_before(text, line, done) < line.end })
    and every inside in start..at { not is_bar(text, inside) }
}

spec fn kind_in(text: [u8], line: Span, column: Int) -> KindSet {
  only(plain_kind(unescaped(raw_cell(text, line, column))))
}

// What `finish` writes last at a position in `kinds`, from each of its two lists.
spec fn plain_kind_at(cells: [(Size, Cells)], text: [u8], position: Int, width: Int) -> KindSet? {
  (first, window) = try cells.last()
  if position < first {
    return plain_kind_at(cells[..cells.size - 1], text, position, width)
  }

  if position - first >= min(width, max_cells) { return none }
  only(plain_kind(try window.written(text, position - first)))
}

spec fn other_kind_at(cells: [(Size, KindSet)], position: Int) -> KindSet? {
  claim (result is none) == every cell in cells { cell.0 != position }

  (at, kind) = try cells.last()
  if at == position { kind } else { other_kind_at(cells[..cells.size - 1], position) }
}

spec fn has_plain_kinds_of(
  kinds: [KindSet],
  cells: [(Size, Cells)],
  text: [u8],
  widest: Int,
) -> Bool {
  every position: Size {
    every width in 0..=widest {
      if plain_kind_at(cells, text, position, width) is some(kind) { kinds.get(position) == kind }
    }
  }
}

spec fn Tables.awaited(self, text: [u8], position: Int, width: Int) -> KindSet? {
  other_kind_at(@other_cells, position) else plain_kind_at(@plain_cells, text, position, width)
}

// Where a row's cells begin in `kinds`.
spec fn Table.cells_before(self, row: Int) -> Int {
  @first_cell + (row - @rows.start) * @columns.size()
}

spec fn Tables.awaits_row(self, text: [u8], line: Span, first: Int, width: Int) -> Bool {
  (width <= 0 or has_width(text, line, width)) and every column in 0..width {
    @awaited(text, first + column, width) == kind_in(text, line, column)
  }
}

// The first cells of the row that's being added will get their kinds from `plain_cells`.
spec fn Tables.has_plain_kinds(self, text: [u8], line: Span, count: Int) -> Bool {
  every column in 0..count {
    every width: Size {
      width <= column
        or plain_kind_at(@plain_cells, text, @cell_count + column, width)
          == kind_in(text, line, column)
    }
  }
}

// `finish` will give every cell so far its plain kind.
pub spec fn Tables.await_kinds(self, text: [u8]) -> Bool {
  (every cell in @other_cells { cell.0 < @cell_count })
    and (if @list.last() is some(last) { last.cells_before(last.rows.end) == @cell_count })
    and (every table in @list { @has_distinct_names(text, table) })
    and every table in @list {
      every row in table.rows.start..table.rows.end {
        table.cells_before(row) + table.columns.size() <= @cell_count
          and @awaits_row(text, @line_of(row), table.cells_before(row), table.columns.size())
      }
    }
}

pub spec fn Tables.awaits_header(self) -> Bool {
  @list.last() is some(last) and last.rows.is_empty() and last.columns.start == @names.size
}

spec fn Tables.line_of(self, row: Int) -> Span { @rows.get(row)?.text else Span.empty_at(0) }

// Only the cells of the row that's being added have changed.
spec fn Tables.keeps(self, before: Tables, text: [u8]) -> Bool {
  @list == before.list
    and @names == before.names
    and @rows == before.rows
    and @cell_count == before.cell_count
    and (every position in 0..@cell_count {
      other_kind_at(@other_cells, position) == other_kind_at(before.other_cells, position)
    })
    and every position in 0..@cell_count {
      every width: Size {
        plain_kind_at(@plain_cells, text, position, width)
          == plain_kind_at(before.plain_cells, text, position, width)
      }
    }
}

spec fn is_ordinary(text: [u8], start: Int, end: Int) -> Bool {
  every at in start..end { byte_at(text, at) >= ' ' and byte_at(text, at) != '\\' }
}

// A window that follows a bar has the row's next cells, as far as its last end.
spec fn divides(cells: Cells, text: [u8], line: Span) -> Bool {
  size = cells.ends.bit_width()
  cells.at + window_size <= text.size
    and cells.at + size <= line.end
    and is_ordinary(text, cells.at - 1, cells.at + size)
    and every k in 0..64 {
      has_bit(cells.ends, k) == (k < size and byte_at(text, cells.at + k) == '|')
    }
}

proof fn window_has_bar(cells: Cells, text: [u8], line: Span, column: Int, cell: Int) {
  require divides(cells, text, line), column >= 0, cells.at == bar_before(text, line, column) + 1
  require 0 <= cell <= cells.ends.count_ones()
  decreases cell
  claim ends_from(cells.ends, cell).count_ones() == cells.ends.count_ones() - cell
  claim bar_before(text, line, column + cell) + 1 == cells.at + cell_start(cells.ends, cell)
  claim cell == 0 or has_bit(cells.ends, cell_start(cells.ends, cell) - 1)

  if cell > 0 {
    window_has_bar(cells, text, line, column, cell - 1)
    kind_sets.ends_are_in_order(cells.ends, cell - 1)
    windows.clearing_counts_down(ends_from(cells.ends, cell - 1))
    end = first_set_bit(ends_from(cells.ends, cell - 1))
    prove is_bar(text, cells.at + end)
    prove every at in cells.at + cell_start(cells.ends, cell - 1)..cells.at + end {
      not is_bar(text, at)
    } by {
      prove not has_bit(ends_from(cells.ends, cell - 1), at - cells.at)
    }
  }
}

proof fn window_has_cell(cells: Cells, text: [u8], line: Span, column: Int, cell: Int) {
  require divides(cells, text, line), column >= 0, cells.at == bar_before(text, line, column) + 1
  require 0 <= cell < cells.ends.count_ones()
  claim cells.written(text, cell) == unescaped(raw_cell(text, line, column + cell))
  claim bar_before(text, line, column + cell + 1) < line.end

  window_has_bar(cells, text, line, column, cell)
  window_has_bar(cells, text, line, column, cell + 1)
  windows.clearing_counts_down(ends_from(cells.ends, cell))
  (window, start, end) =
    (cells.window(text), cell_start(cells.ends, cell), first_set_bit(ends_from(cells.ends, cell)))
  prove start <= end < 64 and every k in 0..64 { byte_at(window, k) == byte_at(text, cells.at + k) }
  prove every k in 0..end { kind_sets.can_pass(window, cells.ends, k) }
  prove window[start..end] == text[cells.at + start..cells.at + end]
  raw = raw_cell(text, line, column + cell)
  only_backslashes_escape(raw, raw.size)
}

proof fn window_has_cells(cells: Cells, text: [u8], line: Span, column: Int) {
  require divides(cells, text, line),
    column >= 0,
    cells.at == bar_before(text, line, column) + 1,
    cells.ends != 0

  spec count = cells.ends.count_ones()
  claim every next in column..column + count {
    cells.written(text, next - column) == unescaped(raw_cell(text, line, next))
  } by {
    window_has_cell(cells, text, line, column, next - column)
  }

  claim every next in column + 1..=column + count { bar_before(text, line, next) < line.end } by {
    window_has_cell(cells, text, line, column, next - column - 1)
  }

  claim bar_before(text, line, column + count) + 1 == cells.at + cells.ends.bit_width()

  window_has_bar(cells, text, line, column, count)
  kind_sets.ends_are_in_order(cells.ends, count)
  windows.clearing_counts_down(ends_from(cells.ends, count))
  windows.width_ends_at_last_bit(cells.ends)
}

spec fn spelled(names: [Span], text: [u8]) -> Names { names.map(name => spelling(name, text)) }

spec fn spelling(name: Span, text: [u8]) -> [u8] { text.slice(name.start, name.end) else [] }

spec fn are_distinct(names: Names) -> Bool {
  every column, name in names {
    every earlier in 0..column { names[earlier] != name }
  }
}

spec fn Tables.has_distinct_names(self, text: [u8], table: Table) -> Bool {
  table.columns.end <= @names.size and are_distinct(@names_of(text, table))
}

spec fn plain_tag(name: [u8]) -> u32 {
  opaque

  first = (name.first_items(7) + repeated_byte(0, 8)).load_le64(0)
  mixed(first, u64(name.last() else 0), u64.wrap(name.size))
}

proof fn head_is_the_names_own(text: [u8], name: Span) {
  require name.start <= name.end <= text.size, name.start + 8 <= text.size

  spec size = min(name.size(), 7)
  spec padded = spelling(name, text).first_items(7) + repeated_byte(0, 8)
  claim (text.load_le64(name.start) & low_bits(8 * size)) == padded.load_le64(0)

  prove every k in 0..8 {
    padded[k] == if k < size { text[name.start + k] } else { 0 }
  }

  cases size
}

spec fn Examples.has_row(self, index: Int, row: [Cell]) -> Bool {
  row.size == @columns.names.size
    and every column, cell in row { @cells.get(index * row.size + column) == cell }
}

spec fn Tables.lists_rows(self, cells: [Span], text: [u8], table: Table, count: Int) -> Bool {
  width = table.columns.size()
  cells.size == count * width and every row in 0..count {
    every column in 0..width {
      cells.get(row * width + column) is some(cell)
        and is_cell(cell, text, @line_of(table.rows.start + row), column)
    }
  }
}

spec fn Tables.has_kinds_among(self, table: Table, row: Int, kinds: [KindSet]) -> Bool {
  every column, among in kinds {
    @kinds.get(table.cells_before(row) + column) is some(kind) and (among & kind) == kind
  }
}
