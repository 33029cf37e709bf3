// Example tables, and the placeholders that name their columns.
import ./source { Mistake, Source, Span }

// A cell as it's written in its row, with its escapes.
pub data Cell { raw: [u8] }

pub fn Cell.add_to(self, edit out: List<u8>) {
  var rest = @raw
  while rest.cut('\\') is (plain, some(escaped)) {
    out.extend(plain)
    (meaning, size) = match escaped.get(0) {
      some('|') => ("|", 1)
      some('n') => ("\n", 1)
      some('\\') => ("\\", 1)
      else => ("\\", 0)
    }

    out.extend(meaning)
    rest = escaped[size..]
  }

  out.extend(rest)
}

// Visits the cells of a line that begins with a bar.
inline fn each_cell<E>(source: Source, number: Int, line: Span, visit: fn(Span) fails E) {
  var start = line.start + 1
  loop {
    end = source.find(start, line.end, block => block.bars)
    cell = source.trim(Span { start, end })
    if end == line.end {
      if cell.is_empty() or source.text[cell.start] == '#' { return }
      fail Mistake { line: number, message: "a table's row has to end with |" }
    }

    visit(cell)
    start = end + 1
  }
}

// A name's position in the map is its column.
pub type Columns { names: Map<Str, ()> }

pub fn Columns.empty() -> Columns { Columns { names: Map() } }

pub fn Columns.is_empty(self) -> Bool { @names.is_empty() }

pub data Placeholder { column: Size, end: Size }

// Only a column's name makes a placeholder, so `saldo < 10` and `<b>` are left as they are.
pub fn Columns.placeholder_at(self, source: Source, at: Size, end: Size) -> Placeholder? {
  if at >= end or source.text[at] != '<' { return none }

  close = source.find(at + 1, end, block => block.angles)
  if close == end or source.text[close] != '>' { return none }
  Placeholder { column: try @names.position(source.text[at + 1..close]), end: close + 1 }
}

pub type Table {
  pub readonly columns: Columns,
  pub readonly row_lines: List<Int>,
  cells: List<Cell>,  // One row after another.
}

pub fn Table.empty() -> Table { Table { columns: Columns.empty(), row_lines: [], cells: [] } }

// A scenario without examples runs once, as if it had one row with no cells.
pub fn Table.single_row(line: Int) -> Table {
  Table { columns: Columns.empty(), row_lines: [line], cells: [] }
}

pub fn Table.from_header(source: Source, number: Int, line: Span) -> Table {
  var names = Map<Str, ()>()
  each_cell(source, number, line, cell => {
    name = source.slice(cell)
    if names.has(name) {
      fail Mistake { line: number, message: "two columns are named <{name}>" }
    }

    names.put(name, ())
  })

  Table { columns: Columns { names }, row_lines: [], cells: [] }
}

pub fn Table.add_row(edit self, source: Source, number: Int, line: Span) {
  from source

  first = @cells.size
  each_cell(source, number, line, cell => @cells.push(Cell { raw: source.slice(cell) }))
  count = @cells.size - first
  if count != @columns.names.size {
    message =
      "this row has {count.with_noun("cell", "cells")}, and its header has {@columns.names.size}"
    fail Mistake { line: number, message }
  }

  @row_lines.push(number)
}

pub fn Table.row(self, index: Int) -> [Cell] {
  width = @columns.names.size
  @cells[index * width..(index + 1) * width]
}
