// Vector operations on a window of 64 bytes. A window may reach past the part of a buffer that
// matters, so each buffer has `padding` more bytes than it uses.
import masks { bitmask_x64, first_set_bit }
import ./source { Span }

pub const window_size = 64
pub const padding = 192

// Marks the bytes that pass a test, in the window that begins at `at`.
pub inline fn mask_at(bytes: [u8], at: Size, test: fn(u8) -> Bool) -> u64 {
  window = bytes[at..at + window_size]
  bitmask_x64(k => test(window[k]))
}

pub inline fn low_bits(count: Int) -> u64 {
  require 0 <= count < window_size

  ~(~u64(0) <<% count)
}

pub inline fn is_blank(byte: u8) -> Bool { (byte == ' ') | (byte == '\t') | (byte == '\r') }

// Drops the blanks around part of a line.
pub inline fn trim(bytes: [u8], span: Span) -> Span {
  marks = ~mask_at(bytes, span.start, is_blank)
  if span.size() >= window_size { return trim_slowly(bytes, span) }

  inside = marks & low_bits(span.size())
  end = span.start + inside.bit_width()
  Span { start: min(span.start + first_set_bit(inside), end), end }
}

pub fn trim_slowly(bytes: [u8], span: Span) -> Span {
  var start = span.start, end = span.end
  while start < end and is_blank(bytes[start]) { start += 1 }
  while start < end and is_blank(bytes[end - 1]) { end -= 1 }
  Span { start, end }
}
