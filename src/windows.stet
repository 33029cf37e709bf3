// Vector operations on a window of 64 bytes. A window may reach past the part of a buffer that
// matters, so each buffer has `padding` more bytes than it uses.
import masks { bitmask_x64, clear_first_set_bit, first_set_bit }
import ./source { Span }

pub const window_size = 64
pub const padding = 192

// Marks the bytes that pass a test, in the window that begins at `at`.
pub inline fn mask_at(bytes: [u8], at: Size, test: fn(u8) -> Bool) -> u64 {
  claim at + window_size <= bytes.size
  claim every k in 0..64 { has_bit(result, k) == test(bytes[at + k]) }

  window = bytes[at..at + window_size]
  bitmask_x64(k => test(window[k]))
}

pub inline fn low_bits(count: Int) -> u64 {
  require 0 <= count < window_size

  ~(~u64(0) <<% count)
}

// Returns the first position in the span whose byte passes the test, or else the span's end.
pub inline fn find_in(bytes: [u8], span: Span, test: fn(u8) -> Bool) -> Size {
  claim every at in span.start..result { at < bytes.size and not test(bytes[at]) }
  claim result == span.end
    or (span.start <= result < min(span.end, bytes.size) and test(bytes[result]))

  var at = span.start
  loop {
    invariant span.start <= at
      and every done in span.start..at { done < bytes.size and not test(bytes[done]) }

    marks = mask_at(bytes, at, test)
    at += first_set_bit(marks)
    if (marks != 0) | (at >= span.end) { return min(at, span.end) }
  }
}

// Writes where a window's marks are after the first `count` positions, and returns the new count.
// Always writing the `usual` number, whether or not they're there, saves a hard-to-predict branch.
pub inline fn add_positions<usual>(
  edit positions: List<Size>,
  count: Size,
  at: Size,
  marks: u64,
) -> Size {
  if count + window_size > positions.size { positions.grow_by(8 * window_size, 0) }

  edit room = positions[count..count + window_size]
  var left = marks
  for k in 0..usual {
    room[k] = at + first_set_bit(left)
    left = clear_first_set_bit(left)
  }

  for k in usual..marks.count_ones() {
    room[k] = at + first_set_bit(left)
    left = clear_first_set_bit(left)
  }

  count + marks.count_ones()
}

// Copies a span to `at`, and returns where it ends there. It overwrites some of what follows.
pub inline fn copy_span(bytes: [u8], span: Span, edit to: [u8], at: Size) -> Size {
  short = 2 * window_size
  to[at..at + short].copy_from(bytes[span.start..span.start + short])
  if span.size() > short { to[at..at + span.size()].copy_from(span.of(bytes)) }
  at + span.size()
}

// Appends a span. If it's short, copying a whole window saves the branches on its size.
pub inline fn append_span(edit out: List<u8>, bytes: [u8], span: Span) {
  if span.size() > window_size { return out.extend(span.of(bytes)) }

  end = out.size + span.size()
  out.extend(bytes[span.start..span.start + window_size])
  out.truncate(end)
}

// Marks where two windows differ.
pub inline fn differences(bytes: [u8], at: Size, others: [u8], other_at: Size) -> u64 {
  claim at + window_size <= bytes.size and other_at + window_size <= others.size
  claim every k in 0..64 {
    has_bit(result, k) == (bytes[at + k] != others[other_at + k])
  }

  (window, other) = (bytes[at..at + window_size], others[other_at..other_at + window_size])
  bitmask_x64(k => window[k] != other[k])
}

pub inline fn is_blank(byte: u8) -> Bool { (byte == ' ') | (byte == '\t') | (byte == '\r') }

// Returns where a run of spaces and tabs ends. Indents are short, so a word is quicker here than a
// vector.
pub inline fn skip_blanks(bytes: [u8], start: Size) -> Size {
  var at = start + first_set_bit(bytes.load_le64(start) ^ 0x2020_2020_2020_2020) / 8
  while bytes[at] is ' ' | '\t' { at += 1 }
  at
}

// Drops the blanks around part of a line.
pub inline fn trim(bytes: [u8], span: Span) -> Span {
  marks = ~mask_at(bytes, span.start, is_blank)
  if span.size() >= window_size { return trim_slowly(bytes, span) }

  inside = marks & low_bits(span.size())
  end = span.start + inside.bit_width()
  Span { start: min(span.start + first_set_bit(inside), end), end }
}

pub fn trim_slowly(bytes: [u8], span: Span) -> Span {
  var start = span.start, end = span.end
  while start < end and is_blank(bytes[start]) { start += 1 }
  while start < end and is_blank(bytes[end - 1]) { end -= 1 }
  Span { start, end }
}
