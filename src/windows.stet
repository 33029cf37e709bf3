// Vector operations on a window of 64 bytes. A window may reach past the part of a buffer that
// matters, so each buffer has `padding` more bytes than it uses.
import masks { bitmask_x64, clear_first_set_bit, first_set_bit }
import ./source { Span }
import ./tokens { byte_at }

pub const window_size = 64
pub const padding = 192

// Marks the bytes that pass a test, in the window that begins at `at`.
pub inline fn mask_at(bytes: [u8], at: Size, test: fn(u8) -> Bool) -> u64 {
  claim at + window_size <= bytes.size
  claim every k in 0..64 { has_bit(result, k) == test(bytes[at + k]) }

  window = bytes[at..at + window_size]
  bitmask_x64(k => test(window[k]))
}

pub inline fn low_bits(count: Int) -> u64 {
  require 0 <= count < window_size
  claim every k in 0..64 { has_bit(result, k) == (k < count) }

  ~(~u64(0) <<% count)
}

pub spec fn byte_of(word: u64, index: Int) -> u8 {
  require 0 <= index < 8

  u8.wrap(word >> (8 * index))
}

pub proof fn loads_bytes(bytes: [u8], at: Int) {
  require 0 <= at, at + 8 <= bytes.size
  claim every k in 0..8 { byte_of(bytes.load_le64(at), k) == bytes[at + k] }
}

pub inline fn store_word(edit bytes: [u8], at: Size, word: u64) {
  claim at + 8 <= bytes.size
  claim every index, byte in bytes {
    byte == if at <= index < at + 8 { byte_of(word, index - at) } else { (old bytes)[index] }
  }

  bytes.store_le64(at, word)
}

// Returns the first position in the span whose byte passes the test, or else the span's end.
pub inline fn find_in(bytes: [u8], span: Span, test: fn(u8) -> Bool) -> Size {
  claim every at in span.start..result { at < bytes.size and not test(bytes[at]) }
  claim result == span.end
    or (span.start <= result < min(span.end, bytes.size) and test(bytes[result]))

  var at = span.start
  loop {
    marks = mask_at(bytes, at, test)
    at += first_set_bit(marks)
    if (marks != 0) | (at >= span.end) { return min(at, span.end) }
  }
}

// The positions of the marks among a window's first `count` bytes.
pub spec fn marked(at: Int, marks: u64, count: Int) -> [Int] {
  if count <= 0 { return [] }
  marked(at, marks, count - 1) + if has_bit(marks, count - 1) { [at + count - 1] } else { [] }
}

// `room` begins with the first `done` marks, which are those before `from`, and `left` has the
// rest.
spec fn has_listed(room: [Size], done: Int, at: Int, marks: u64, from: Int, left: u64) -> Bool {
  listed = marked(at, marks, from)
  0 <= from <= window_size
    and listed.size == min(done, marks.count_ones()) <= room.size
    and listed.size + left.count_ones() == marks.count_ones()
    and (every index, position in listed { room[index] == position })
    and every k in 0..64 { has_bit(left, k) == (k >= from and has_bit(marks, k)) }
}

proof fn skips_unmarked(at: Int, marks: u64, from: Int, end: Int) {
  require 0 <= from <= end, every k in from..end { not has_bit(marks, k) }
  decreases end
  claim marked(at, marks, end) == marked(at, marks, from)

  if end > from { skips_unmarked(at, marks, from, end - 1) }
}

pub proof fn clearing_counts_down(left: u64) {
  claim clear_first_set_bit(left).count_ones() == max(left.count_ones() - 1, 0)
  claim (left.count_ones() == 0) == (left == 0)
}

// Writes where a window's marks are after the first `count` positions, and returns the new count.
// Always writing the `usual` number, whether or not they're there, saves a hard-to-predict branch.
pub inline fn add_positions<usual>(
  edit positions: List<Size>,
  count: Size,
  at: Size,
  marks: u64,
) -> Size {
  spec added = marked(at, marks, window_size)
  claim result == count + added.size <= positions.size
  claim every index in 0..min(count, old positions.size) {
    positions[index] == (old positions)[index]
  }

  claim every index, position in added { positions[count + index] == position }

  if count + window_size > positions.size { positions.grow_by(8 * window_size, 0) }

  edit room = positions[count..count + window_size]
  var left = marks
  spec var from = 0
  for k in 0..usual {
    invariant has_listed(room, k, at, marks, from, left)

    proof {
      skips_unmarked(at, marks, from, first_set_bit(left))
      clearing_counts_down(left)
    }

    spec from = min(first_set_bit(left) + 1, window_size)
    room[k] = at + first_set_bit(left)
    left = clear_first_set_bit(left)
  }

  for k in usual..marks.count_ones() {
    invariant has_listed(room, k, at, marks, from, left)

    proof {
      skips_unmarked(at, marks, from, first_set_bit(left))
      clearing_counts_down(left)
    }

    spec from = min(first_set_bit(left) + 1, window_size)
    room[k] = at + first_set_bit(left)
    left = clear_first_set_bit(left)
  }

  proof {
    clearing_counts_down(left)
    skips_unmarked(at, marks, from, window_size)
  }

  count + marks.count_ones()
}

// Copies a span to `at`, and returns where it ends there. It overwrites some of what follows.
pub inline fn copy_span(bytes: [u8], span: Span, edit to: [u8], at: Size) -> Size {
  require span.start <= span.end
  claim result == at + span.size() <= to.size and span.end <= bytes.size
  claim to[..result] == (old to)[..at] + bytes[span.start..span.end]

  short = 2 * window_size
  to[at..at + short].copy_from(bytes[span.start..span.start + short])
  if span.size() > short { to[at..at + span.size()].copy_from(span.of(bytes)) }
  at + span.size()
}

// Appends a span. If it's short, copying a whole window saves the branches on its size.
pub inline fn append_span(edit out: List<u8>, bytes: [u8], span: Span) {
  if span.size() > window_size { return out.extend(span.of(bytes)) }

  end = out.size + span.size()
  out.extend(bytes[span.start..span.start + window_size])
  out.truncate(end)
}

// Marks where two windows differ.
pub inline fn differences(bytes: [u8], at: Size, others: [u8], other_at: Size) -> u64 {
  claim at + window_size <= bytes.size and other_at + window_size <= others.size
  claim every k in 0..64 {
    has_bit(result, k) == (bytes[at + k] != others[other_at + k])
  }

  (window, other) = (bytes[at..at + window_size], others[other_at..other_at + window_size])
  bitmask_x64(k => window[k] != other[k])
}

pub inline fn is_blank(byte: u8) -> Bool { (byte == ' ') | (byte == '\t') | (byte == '\r') }

inline fn leading_spaces(word: u64) -> Int {
  claim 0 <= result <= 8
  claim every k in 0..8 { k >= result or byte_of(word, k) == ' ' }

  first_set_bit(word ^ 0x2020_2020_2020_2020) / 8
}

// Returns where a run of spaces and tabs ends. Indents are short, so a word is quicker here than a
// vector.
pub inline fn skip_blanks(bytes: [u8], start: Size) -> Size {
  claim start <= result < bytes.size and bytes[result] is not ' ' | '\t'
  claim every at in start..result { bytes[at] is ' ' | '\t' }

  var at = start + leading_spaces(bytes.load_le64(start))

  while bytes[at] is ' ' | '\t' { at += 1 }
  at
}

const blanks = ascii_set(" \t\r")

pub spec fn without_blanks(bytes: [u8], start: Int, end: Int) -> [u8] {
  if 0 <= start <= end <= bytes.size { bytes[start..end].trim_chars(blanks) } else { [] }
}

// Where `without_blanks` is in the bytes.
pub spec fn trimmed(bytes: [u8], span: Span) -> Span {
  require span.start <= span.end <= bytes.size
  claim is_trim(bytes, span, result)
  claim bytes[result.start..result.end] == without_blanks(bytes, span.start, span.end)

  kept = bytes[span.start..span.end].trim_end_chars(blanks)
  Span { start: span.start + kept.skip(0, blanks), end: span.start + kept.size }
}

pub proof fn has_one_trim(bytes: [u8], span: Span, kept: Span) {
  require is_trim(bytes, span, kept), span.end <= bytes.size
  claim bytes[kept.start..kept.end] == without_blanks(bytes, span.start, span.end)

  prove kept == trimmed(bytes, span) or (kept.is_empty() and trimmed(bytes, span).is_empty())
}

pub proof fn width_ends_at_last_bit(mask: u64) {
  claim mask == 0 or has_bit(mask, mask.bit_width() - 1)
  claim every k in 0..64 { k < mask.bit_width() or not has_bit(mask, k) }
}

pub spec fn is_trim(bytes: [u8], span: Span, kept: Span) -> Bool {
  span.start <= kept.start <= kept.end <= span.end
    and (every at in span.start..span.end {
      kept.start <= at < kept.end or is_blank(byte_at(bytes, at))
    })
    and (kept.is_empty()
      or not (is_blank(byte_at(bytes, kept.start)) or is_blank(byte_at(bytes, kept.end - 1))))
}

// Drops the blanks around part of a line.
pub inline fn trim(bytes: [u8], span: Span) -> Span {
  claim span.end <= bytes.size and is_trim(bytes, span, result)

  marks = ~mask_at(bytes, span.start, is_blank)
  if span.size() >= window_size { return trim_slowly(bytes, span) }

  inside = marks & low_bits(span.size())
  proof width_ends_at_last_bit(inside)
  prove every at in span.start..span.end {
    has_bit(inside, at - span.start) != is_blank(byte_at(bytes, at))
  }

  end = span.start + inside.bit_width()
  Span { start: min(span.start + first_set_bit(inside), end), end }
}

pub fn trim_slowly(bytes: [u8], span: Span) -> Span {
  require span.start <= span.end <= bytes.size
  claim is_trim(bytes, span, result)

  var start = span.start, end = span.end
  while start < end and is_blank(bytes[start]) { start += 1 }
  while start < end and is_blank(bytes[end - 1]) { end -= 1 }
  Span { start, end }
}
