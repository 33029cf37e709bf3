// Example tables, and the placeholders that name their columns.
part proofs/tables

import masks { bitmask_x16, clear_first_set_bit, first_set_bit }
import ./blocks { find_escapes }
import ./figures { plain_kind }
import ./kind_sets {
  Cells, KindSet, Masks, cell_start, ends_from, includes, lanes, max_cells, only,
}
import ./source { Mistake, Source, Span }
import ./tokens { Plain, byte_at, is_escaped }
import ./values { kind_of }
import ./windows { differences, low_bits, mask_at, padding, trim, window_size, without_blanks }

// A cell as it's written in its row, with its escapes.
pub data Cell { raw: [u8] }

pub spec fn unescaped(raw: [u8]) -> [u8] {
  match raw {
    [] => []
    ['\\', 'n', ..] => ['\n'] + unescaped(raw[2..])
    ['\\', '|' | '\\', ..] => [raw[1]] + unescaped(raw[2..])
    else => [raw[0]] + unescaped(raw[1..])
  }
}

pub proof fn only_backslashes_escape(raw: [u8], count: Int) {
  require 0 <= count <= raw.size, not raw[..count].has('\\')
  decreases count
  claim unescaped(raw) == raw[..count] + unescaped(raw[count..])

  if count > 0 { only_backslashes_escape(raw[1..], count - 1) }
}

pub fn Cell.add_to(self, edit out: List<u8>) {
  claim out == old out + unescaped(@raw)

  var rest = @raw
  while rest.cut('\\') is (plain, some(escaped)) {
    invariant out + unescaped(rest) == old out + unescaped(@raw)

    proof only_backslashes_escape(rest, plain.size)
    out.extend(plain)
    (meaning, size) = match escaped.get(0) {
      some('|') => ("|", 1)
      some('n') => ("\n", 1)
      some('\\') => ("\\", 1)
      else => ("\\", 0)
    }

    out.extend(meaning)
    rest = escaped[size..]
  }

  proof only_backslashes_escape(rest, rest.size)
  out.extend(rest)
}

// Appends the cells of a line that begins with a bar. Returns false if the last one isn't closed.
inline fn add_cells(text: [u8], line: Span, edit cells: List<Span>) -> Bool {
  spec first = old cells.size
  require text[line.start] == '|'
  claim (old cells).is_prefix_of(cells) and lists_cells(cells, first, text, line)
  claim has_width(text, line, cells.size - first)

  var start = line.start + 1, is_first_escaped = false
  for at in line.start + 1..line.end by window_size {
    // The cells so far are those of a plain reading, and `start` begins the next.
    invariant (old cells).is_prefix_of(cells) and lists_cells(cells, first, text, line)
    invariant start <= at and is_in_cell(text, line, cells.size - first, start, min(at, line.end))
    invariant is_first_escaped == is_escaped(text, at)

    escapes = find_escapes(mask_at(text, at, byte => byte == '\\'), is_first_escaped)
    prove every k in 0..64 { has_bit(escapes.escaped, k) == is_escaped(text, at + k) }
    is_first_escaped = escapes.escapes_next
    var bars = mask_at(text, at, byte => byte == '|') & ~escapes.escaped
    if line.end - at < window_size { bars &= low_bits(line.end - at) }
    while bars != 0 {
      invariant (old cells).is_prefix_of(cells) and lists_cells(cells, first, text, line)
      invariant start <= at + window_size and is_in_cell(text, line, cells.size - first, start, at)
      invariant every bar in at..at + window_size {
        has_bit(bars, bar - at) == (start <= bar < line.end and is_bar(text, bar))
      }

      end = at + first_set_bit(bars)
      prove end == next_bar(text, line.end, start)
      cell = trim(text, Span { start, end })
      proof windows.has_one_trim(text, Span { start, end }, cell)
      cells.push(cell)
      (start, bars) = (end + 1, clear_first_set_bit(bars))
    }
  }

  start == line.end or text[trim(text, Span { start, end: line.end }).start] == '#'
}

fn unclosed_row(number: Int) -> Mistake {
  Mistake { line: number, message: "a table's row has to end with |" }
}

// A name's position in the map is its column.
pub type Columns { names: Map<[u8], ()> = Map(), has_unusual: Bool = false }
  claim @has_unusual or every name in @list() { not is_unusual(name) }

// The names as they're written in their header.
pub type Names = [[u8]]

pub spec fn Columns.list(self) -> Names { @names.entry_list().map(entry => entry.key) }

inline fn is_unusual_byte(byte: u8) -> Bool { byte is '<' | '>' | '\\' }

spec fn is_unusual(name: [u8]) -> Bool { name.any(is_unusual_byte) }

pub fn Columns.empty() -> Columns { Columns {} }

pub fn Columns.of(names: [Str]) -> Columns {
  var columns = Columns {}
  for name in names { columns.add(name) }
  columns
}

inline fn Columns.add(edit self, name: [u8]) {
  from name
  claim (old self).list().has(name) or @list() == (old self).list() + [name]

  @has_unusual |= name.any(is_unusual_byte)
  @names.put(name, ())
}

pub data Placeholder { column: Size, end: Size }

// Its column, and how far it ends from `start`.
spec fn extent(placeholder: Placeholder?, start: Int) -> (Int, Int)? {
  found = try placeholder
  (found.column, found.end - start)
}

// Only a column's name makes a placeholder, so `saldo < 10` and `<b>` are left as they are. `text`
// begins with `<`, and has its next angle bracket or its end at `angle`. Returns the column, and
// the placeholder's size.
pub spec fn named(names: Names, text: [u8], angle: Int) -> (Int, Int)? {
  require 1 <= angle <= text.size
  claim if result is some((_, size)) { 0 < size <= text.size }

  name = text[1..angle]
  if text.get(angle) == '>' and not name.has('\\') and names.find(name) is some(column) {
    return (column, angle + 1)
  }

  column = try names.find_where(other => is_unusual(other) and text.starts_with(in_angles(other)))
  (column, in_angles(names[column]).size)
}

spec fn in_angles(name: [u8]) -> [u8] { ['<'] + unescaped(name) + ['>'] }

inline fn Columns.placeholder_in(self, text: [u8], start: Size, angle: Size) -> Placeholder? {
  claim start < angle <= text.size
    and extent(result, start) == named(@list(), text[start..], angle - start)

  name = text[start + 1..angle]
  if text.get(angle) == '>' and not name.has('\\') and @names.position(name) is some(column) {
    return Placeholder { column, end: angle + 1 }
  }

  if not @has_unusual { return none }

  // A name that has an angle bracket or an escape can't be looked up.
  for column in 0..@names.size {
    if unusual_placeholder(@names.key_at(column)) is some(whole)
        and text[start..].starts_with(whole) {
      return Placeholder { column, end: start + whole.size }
    }
  }

  none
}

fn unusual_placeholder(name: [u8]) -> List<u8>? {
  claim if result is some(whole) {
    is_unusual(name) and whole == in_angles(name)
  } else {
    not is_unusual(name)
  }

  if not name.any(is_unusual_byte) { return none }

  var whole: List<u8> = ['<']
  Cell { raw: name }.add_to(edit whole)
  whole.push('>')
  whole
}

pub fn Columns.placeholder_at(self, source: Source, at: Size, end: Size) -> Placeholder? {
  proved require end <= source.text.size
  claim extent(result, 0) == Plain { text: source.text, end, columns: @list() }.placeholder(at)

  if at >= end or source.text[at] != '<' { return none }
  @placeholder_in(source.text.bytes[..end], at, source.find(at + 1, end, block => block.angles))
}

// Finds the first placeholder in text that has no masks, and where it starts.
pub inline fn Columns.first_placeholder(self, text: [u8]) -> (Size, Placeholder)? {
  if @names.is_empty() { return none }

  var start = text.find_or_end('<')
  while start < text.size {
    angle = start + 1 + text[start + 1..].find_in_or_end(ascii_set("<>"))
    if text[start] == '<' and @placeholder_in(text, start, angle) is some(placeholder) {
      return (start, placeholder)
    }

    start = angle
  }

  none
}

pub data Row { line: Int, text: Span }

// A table is a run of its file's columns, and a run of its rows. It's a draft if its own heading is
// tagged as one, or that of its scenario, its rule or its feature.
pub data Table { columns: Span, rows: Span, first_cell: Size, is_draft: Bool = false }

// At most `count` of the rows, from `first` on, as a table of their own.
pub fn Table.page(self, first: Size, count: Size) -> Table {
  start = @rows.start + first
  rows = Span { start, end: min(start + count, @rows.end) }
  Table { ..self, rows, first_cell: @first_cell + first * @columns.size() }
}

// Stands for a background's table, since its steps are the same in every scenario.
pub const once = Table { columns: Span.empty_at(0), rows: Span { start: 0, end: 1 }, first_cell: 0 }

// A table's names and cells, which are only gathered if they're needed.
pub type Examples { pub readonly columns: Columns, cells: List<Cell> }

pub fn Examples.row(self, index: Int) -> [Cell] {
  width = @columns.names.size
  @cells[index * width..(index + 1) * width]
}

// All the tables in a file. A header or a row is added to the last of them.
pub type Tables {
  pub readonly list: List<Table> = [],
  pub readonly rows: List<Row> = [],
  names: List<Span> = [],
  tags: List<u32> = [],       // Of each name, and then some padding.
  kinds: List<KindSet> = [],  // Of each cell, row after row, and then some padding.
  cell_count: Size = 0,

  // These wait for `finish`, each with its position in `kinds`.
  plain_cells: List<(Size, Cells)> = [],
  other_cells: List<(Size, KindSet)> = [],
}
  // Each row is in exactly one table.
  claim every index, table in @list {
    rows_before(@list, index) == table.rows.start <= table.rows.end
  }
  claim rows_before(@list, @list.size) == @rows.size

pub spec fn rows_before(tables: [Table], index: Int) -> Int {
  tables.get(index - 1)?.rows.end else 0
}

pub fn Tables.new() -> Tables { Tables {} }

pub fn Tables.clear(edit self) {
  @list.clear()
  @rows.clear()
  @names.clear()
  @cell_count = 0
  @plain_cells.clear()
  @other_cells.clear()
}

inline fn Tables.last(self) -> edit Table { @list[@list.size - 1] }

pub fn Tables.begin(edit self, is_draft: Bool) {
  @list.push(Table {
    columns: Span.empty_at(@names.size),
    rows: Span.empty_at(@rows.size),
    first_cell: @cell_count,
    is_draft,
  })
}

// A scenario without examples runs once, as if it had one row with no cells.
pub fn Tables.add_single_row(edit self, number: Int, is_draft: Bool) {
  @begin(is_draft)
  @rows.push(Row { line: number, text: Span.empty_at(0) })
  @last().rows.end += 1
}

pub simd fn Tables.add_header(edit self, text: [u8], number: Int, line: Span) {
  proved require byte_at(text, line.start) == '|' and @await_kinds(text) and @awaits_header()
  claim if succeeds { @await_kinds(text) }
  claim @list.size == old @list.size and @rows == old @rows

  first = @names.size
  is_closed = add_cells(text, line, edit @names)
  @tags.grow_to(@names.size + quick_columns, 0)
  for name in first..@names.size {
    invariant every done in first..name {
      @tags.get(done) == plain_tag(spelling(@names[done], text))
    }

    @tags[name] = tag_of(text, @names[name])
  }

  @last().columns.end = @names.size
  columns = @last().columns
  if may_repeat(columns.of(@tags)) and repeated_name(text, columns.of(@names)) is some(name) {
    fail Mistake { line: number, message: "two columns are named <{name.text_in(text)}>" }
  }

  if not is_closed { fail unclosed_row(number) }
}

// Equal names have equal tags, and different names seldom do.
inline fn tag_of(text: [u8], name: Span) -> u32 {
  claim result == plain_tag(spelling(name, text))

  head = text.load_le64(name.start) & low_bits(8 * min(name.size(), 7))
  last = if name.is_empty() { 0 } else { u64(text[name.end - 1]) }
  proof head_is_the_names_own(text, name)
  mixed(head, last, u64(name.size()))
}

inline fn mixed(head: u64, last: u64, size: u64) -> u32 {
  u32(((head ^ (last <<% 56) ^ size) *% 0x9E37_79B9_7F4A_7C15) >> 32)
}

inline fn may_repeat(tags: [u32]) -> Bool {
  claim result or every index, tag in tags { not tags[..index].has(tag) }

  if tags.size > quick_columns { return true }
  for index, tag in tags {
    if tags[..index].has(tag) { return true }
  }

  false
}

fn repeated_name(text: [u8], names: [Span]) -> Span? {
  claim result is not none or are_distinct(spelled(names, text))

  var seen = Set<[u8]>()
  for index, name in names {
    invariant are_distinct(spelled(names[..index], text))
    invariant every done in names[..index] { seen.has(spelling(done, text)) }

    if not seen.add(name.of(text)) { return name }
  }

  none
}

pub inline fn Tables.add_row(edit self, text: [u8], number: Int, line: Span) {
  proved require byte_at(text, line.start) == '|' and @await_kinds(text)
  claim if succeeds { @await_kinds(text) }
  claim @list.size == old @list.size
  claim if succeeds { @rows == old @rows + [Row { line: number, text: line }] }

  width = @last().columns.size()
  if @add_plain_cells(text, line) != width { @add_any_cells(text, number, line) }
  prove @keeps(old self, text) and @awaits_row(text, line, @cell_count, width)

  @cell_count += width
  @rows.push(Row { line: number, text: line })
  @last().rows.end += 1
  prove every table in @list { @has_distinct_names(text, table) }
  prove every index, table in @list {
    every row in table.rows.start..table.rows.end {
      table.cells_before(row) == (old @list)[index].cells_before(row)
        and table.cells_before(row) + table.columns.size() <= @cell_count
        and (row == old @rows.size or @line_of(row) == (old self).line_of(row))
    }
  }
}

// Adds and counts a row's cells, unless it has an escape, a tab, a comment or a very long cell.
inline fn Tables.add_plain_cells(edit self, text: [u8], line: Span) -> Int? {
  proved require byte_at(text, line.start) == '|'
  claim @keeps(old self, text) and @other_cells == old @other_cells
  claim if result is some(width) {
    width >= 0 and has_width(text, line, width) and @has_plain_kinds(text, line, width)
  }

  var at = line.start + 1, cell = @cell_count
  while at < line.end {
    spec column = cell - @cell_count

    invariant @keeps(old self, text) and @has_plain_kinds(text, line, column)
    invariant column >= 0
      and is_in_cell(text, line, column, at, at)
      and is_ordinary(text, at - 1, at)

    inside = ~u64(0) >> max(window_size - (line.end - at), 0)
    var bars = mask_at(text, at, byte => byte == '|') & inside
    unusual = mask_at(text, at, byte => (byte < ' ') | (byte == '\\')) & inside
    if bars == 0 or unusual != 0 { return none }

    proof windows.width_ends_at_last_bit(bars)
    while bars.count_ones() > max_cells {
      invariant bars != 0 and divides(Cells { at, ends: bars }, text, line)

      proof windows.width_ends_at_last_bit(bars)
      bars &= low_bits(bars.bit_width() - 1)
      proof windows.width_ends_at_last_bit(bars)
    }

    proof window_has_cells(Cells { at, ends: bars }, text, line, column)
    @plain_cells.push((cell, Cells { at, ends: bars }))
    cell += bars.count_ones()
    at += bars.bit_width()
  }

  cell - @cell_count
}

simd fn Tables.add_any_cells(edit self, text: [u8], number: Int, line: Span) {
  spec wanted = ((old @list).last() else once).columns.size()
  proved require byte_at(text, line.start) == '|'
    and every cell in @other_cells { cell.0 < @cell_count }
  claim @keeps(old self, text)
  claim if succeeds {
    @awaits_row(text, line, @cell_count, wanted)
      and every cell in @other_cells { cell.0 < @cell_count + wanted }
  }

  var cells = List<Span>(), written = List<u8>()
  is_closed = add_cells(text, line, edit cells)
  for column, cell in cells {
    invariant @keeps(old self, text)
      and every other in @other_cells { other.0 < @cell_count + column }
    invariant every done in 0..column {
      other_kind_at(@other_cells, @cell_count + done) == kind_in(text, line, done)
    }

    written.clear()
    Cell { raw: cell.of(text) }.add_to(edit written)
    @other_cells.push((@cell_count + column, only(kind_of(written))))
  }

  if not is_closed { fail unclosed_row(number) }

  (count, width) = (cells.size, @last().columns.size())
  if count != width {
    message = "this row has {count.with_noun("cell", "cells")}, and its header has {width}"
    fail Mistake { line: number, message }
  }
}

// Types the cells, once the last row has been added.
pub simd fn Tables.finish(edit self, text: [u8]) {
  proved require @await_kinds(text)
  claim @list == old @list
    and @rows == old @rows
    and every table in @list { @has_kinds(text, table) }

  var widest = 0
  for index, table in @list {
    invariant widest >= 0 and every done in @list[..index] { done.columns.size() <= widest }

    widest = max(widest, table.columns.size())
  }

  @kinds.grow_to(@cell_count + padding, 0)
  edit kinds = @kinds[..]
  plain = @plain_cells[..]
  var masks = Masks()
  for first in 0..plain.size by lanes {
    invariant has_plain_kinds_of(kinds, plain[..min(first, plain.size)], text, widest)

    used = min(plain.size - first, lanes)
    for k in 0..used {
      invariant every lane in 0..k {
        masks.are_of(lane, plain[first + lane].1.window(text), plain[first + lane].1.ends)
      }

      masks.set(k, text, plain[first + k].1)
    }

    found = masks.kinds(min(widest, max_cells))
    for k in 0..used {
      invariant has_plain_kinds_of(kinds, plain[..first + k], text, widest)

      proof kind_sets.lane_has_its_kinds(
        masks,
        k,
        text,
        plain[first + k].1,
        min(widest, max_cells),
        found[k],
      )
      windows.store_word(edit kinds, plain[first + k].0, found[k])
    }
  }

  spec typed = kinds
  for index, (cell, kind) in @other_cells {
    invariant kinds.size == typed.size
    invariant every done in @other_cells[..index] { done.0 < kinds.size }
    invariant every at, now in kinds {
      now == (other_kind_at(@other_cells[..index], at) else typed[at])
    }

    kinds[cell] = kind
  }

  prove every table in @list { @has_distinct_names(text, table) }
}

// The table's names are all different, and each of its cells has its plain kind.
pub spec fn Tables.has_kinds(self, text: [u8], table: Table) -> Bool {
  @has_distinct_names(text, table) and every row in table.rows.start..table.rows.end {
    (table.columns.is_empty() or has_width(text, @line_of(row), table.columns.size()))
      and every column in 0..table.columns.size() {
        @kinds.get(table.cells_before(row) + column) == kind_in(text, @line_of(row), column)
      }
  }
}

// The cells that a plain reading finds in one of the file's rows.
pub spec fn Tables.cells(self, text: [u8], table: Table, row: Int) -> [Cell] {
  range_list(0, table.columns.size())
    .map(column => Cell { raw: raw_cell(text, @line_of(row), column) })
}

pub spec fn Tables.names_of(self, text: [u8], table: Table) -> Names {
  spelled(@names.slice(table.columns.start, table.columns.end) else [], text)
}

pub spec fn Tables.has_examples(self, text: [u8], table: Table, examples: Examples) -> Bool {
  examples.columns.list() == @names_of(text, table) and every row in 0..table.rows.size() {
    examples.has_row(row, @cells(text, table, table.rows.start + row))
  }
}

pub inline fn Tables.columns(self, text: [u8], table: Table) -> Columns {
  from text
  claim if @has_kinds(text, table) { result.list() == @names_of(text, table) }

  var columns = Columns {}
  columns.names.reserve(table.columns.size())
  for index, name in table.columns.of(@names) {
    invariant if @has_kinds(text, table) { columns.list() == @names_of(text, table)[..index] }

    columns.add(name.of(text))
  }

  columns
}

pub simd fn Tables.examples(self, text: [u8], table: Table) -> Examples {
  from text
  claim if @has_kinds(text, table) { @has_examples(text, table, result) }

  columns = @columns(text, table)
  var cells = List<Span>()
  if not table.columns.is_empty() {
    cells.reserve_exact(table.columns.size() * table.rows.size())
    for index, row in table.rows.of(@rows) {
      invariant if @has_kinds(text, table) { @lists_rows(cells, text, table, index) }

      _ = add_cells(text, row.text, edit cells)
    }
  }

  Examples { columns, cells: cells.map(cell => Cell { raw: cell.of(text) }) }
}

const quick_columns = 16

// A table's first columns, as vectors. `kinds` has those of each column's cells.
pub type Header {
  text: [u8],
  names: [Span],
  tags: [u32; quick_columns] = [0; quick_columns],
  pub readonly kinds: [KindSet; quick_columns] = [0; quick_columns],
}

// It has these columns' names, and each of the row's cells is of one of its column's kinds.
pub spec fn Header.covers(self, names: Names, row: [Cell]) -> Bool {
  names == spelled(@names, @text)
    and are_distinct(names)
    and row.size == @names.size
    and every column in 0..min(row.size, quick_columns) {
      includes(@kinds[column], plain_kind(unescaped(row[column].raw)))
    }
}

pub spec fn Tables.has_header(self, text: [u8], table: Table, header: Header) -> Bool {
  every row in table.rows.start..table.rows.end {
    header.covers(@names_of(text, table), @cells(text, table, row))
  }
}

pub inline fn Tables.header(self, text: [u8], table: Table) -> Header {
  claim if @has_kinds(text, table) { @has_header(text, table, result) }

  var header = Header { text, names: table.columns.of(@names) }
  if table.columns.is_empty() { return header }

  header.tags.copy_from(@tags[table.columns.start..table.columns.start + quick_columns])
  for row in 0..table.rows.size() {
    invariant every done in 0..row {
      @has_kinds_among(table, table.rows.start + done, header.kinds)
    }

    first = table.first_cell + row * table.columns.size()
    cells = @kinds[first..first + quick_columns]
    spec before = header.kinds
    for k in 0..quick_columns {
      invariant every at in 0..quick_columns {
        header.kinds[at] == if at < k { before[at] | cells[at] } else { before[at] }
      }

      header.kinds[k] |= cells[k]
    }
  }

  header
}

pub spec fn Header.is_named(self, column: Int, bytes: [u8], name: Span) -> Bool {
  0 <= column < min(@names.size, quick_columns)
    and name.start <= name.end <= bytes.size
    and @text.slice(@names[column].start, @names[column].end) == bytes[name.start..name.end]
    and every at in name.start..name.end { bytes[at] is not '<' | '>' }
}

pub proof fn name_is_a_placeholder(
  header: Header,
  columns: Names,
  row: [Cell],
  column: Int,
  bytes: [u8],
  name: Span,
  text: [u8],
) {
  require header.covers(columns, row), header.is_named(column, bytes, name)
  require text.get(name.size() + 1) == '>', text[1..name.size() + 1] == bytes[name.start..name.end]
  require not bytes[name.start..name.end].has('\\')
  claim named(columns, text, name.size() + 1) == (column, name.size() + 2)
}

// Finds the column that a placeholder names. It may miss one, but never returns the wrong one.
pub inline fn Header.column_named(self, bytes: [u8], name: Span) -> Size? {
  claim if result is some(column) { @is_named(column, bytes, name) }

  tag = tag_of(bytes, name)
  column = bitmask_x16(k => @tags[k] == tag).trailing_zeros()
  if column >= min(@names.size, quick_columns) { return none }
  if name.size() != @names[column].size() or name.size() >= window_size { return none }

  wrong = differences(bytes, name.start, @text, @names[column].start)
    | mask_at(bytes, name.start, byte => (byte == '<') | (byte == '>'))
  if (wrong & low_bits(name.size())) == 0 { column } else { none }
}
