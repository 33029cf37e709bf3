// What each of the masks in `Regions.find` says of one byte, and why.
part of regions

// The last byte of the closer that's awaited before this byte is read.
pub spec fn awaited(stream: [u8], at: Int) -> u8? {
  claim result is none | some('"' | '\'' | 0x9D)

  if at <= lead { return none }

  (byte, before) = (byte_at(stream, at - 1), byte_at(stream, at - 2))
  closer = awaited(stream, at - 1) else {
    is_after_word = tokens.follows_word(stream, at - 1) and before != '\n'
    if byte == '"' or (byte == '\'' and not is_after_word) { return byte }
    return if is_curly(stream, at - 1, 0x9C) { curly_last } else { none }
  }

  is_closer = match closer {
    '"' => byte == '"'
    '\'' => byte == '\'' and not tokens.is_in_word(byte_at(stream, at))
    else => is_curly(stream, at - 3, curly_last)
  }

  if is_closer or byte == '\n' { none } else { closer }
}

pub spec fn is_curly(stream: [u8], at: Int, last: u8) -> Bool {
  byte_at(stream, at) == curly_first
    and byte_at(stream, at + 1) == 0x80
    and byte_at(stream, at + 2) == last
}

proof fn waits_on(stream: [u8], start: Int, end: Int) {
  require lead <= start <= end, every at in start..end { not may_toggle(byte_at(stream, at)) }
  decreases end
  claim every at in start..end + 1 { awaited(stream, at) == awaited(stream, start) }

  if end > start { waits_on(stream, start, end - 1) }
}

pub spec fn is_open_after(stream: [u8], at: Int) -> Bool { awaited(stream, at + 1) is not none }

pub spec fn is_quoted(stream: [u8], at: Int) -> Bool {
  is_open_after(stream, at) or is_open_after(stream, at - 1)
}

pub spec fn is_in_angles(stream: [u8], at: Int) -> Bool {
  at >= lead
    and ((byte_at(stream, at) == '<' and not is_quoted(stream, at))
      or (is_in_angles(stream, at - 1) and byte_at(stream, at - 1) is not '>' | '\n'))
}

pub spec fn is_in_figure(stream: [u8], at: Int) -> Bool {
  (before, byte, next) = (byte_at(stream, at - 1), byte_at(stream, at), byte_at(stream, at + 1))
  byte is '0'..='9' | '>' | '$'
    or (byte == '-' and next > ' ' and (before <= ' ' or before is '(' | '$'))
    or (byte == 'R' and next == '$')
    or (byte == ' ' and before == '$')
    or (tokens.is_separator(byte) and before is '0'..='9' | '>' and next is '0'..='9' | '<')
}

pub spec fn is_feed(stream: [u8], at: Int) -> Bool { byte_at(stream, at) == '\n' }

pub spec fn is_in_value(stream: [u8], at: Int) -> Bool {
  at >= lead
    and not is_feed(stream, at)
    and (is_quoted(stream, at) or is_in_angles(stream, at) or is_in_figure(stream, at))
}

pub spec fn is_odd_byte(stream: [u8], at: Int) -> Bool {
  match byte_at(stream, at) {
    '\n' => is_open_after(stream, at - 1)
    ' ' => byte_at(stream, at + 1) == ' '
    else => byte_at(stream, at) is 0..=0x1F | '\\'
  }
}

pub spec fn is_beside_quote(stream: [u8], at: Int) -> Bool {
  (is_open_after(stream, at) and not is_open_after(stream, at - 1))
    or (is_quoted(stream, at - 1) and is_in_value(stream, at) and not is_quoted(stream, at))
}

pub spec fn may_be_in_word(stream: [u8], at: Int) -> Bool {
  before = byte_at(stream, at - 1)
  is_in_figure(stream, at) and (is_letter(before) or before >= 0x80)
}

pub spec fn is_odd_edge(stream: [u8], at: Int) -> Bool {
  if is_in_value(stream, at - 1) { is_beside_quote(stream, at) } else { may_be_in_word(stream, at) }
}

pub spec fn is_odd(stream: [u8], at: Int) -> Bool {
  is_odd_byte(stream, at) or is_odd_edge(stream, at)
}

pub type Edge = start | end | feed

spec fn is_edge(stream: [u8], edge: Edge, at: Int) -> Bool {
  (was_value, is_value) = (is_in_value(stream, at - 1), is_in_value(stream, at))
  match edge {
    :start => (is_value and not was_value) or is_feed(stream, at)
    :end => (was_value and not is_value) or is_feed(stream, at - 1)
    :feed => is_feed(stream, at)
  }
}

// The edges of one sort that come before `end`.
spec fn edges(stream: [u8], edge: Edge, end: Int) -> [Int] {
  if end <= lead { return [] }
  edges(stream, edge, end - 1) + if is_edge(stream, edge, end - 1) { [end - 1] } else { [] }
}

// Which step a byte is in.
pub spec fn step_at(stream: [u8], at: Int) -> Int {
  claim result == edges(stream, :feed, at).size

  if at <= lead { 0 } else { step_at(stream, at - 1) + Int(is_feed(stream, at - 1)) }
}

spec fn lists(positions: [Size], count: Int, wanted: [Int]) -> Bool {
  count == wanted.size <= positions.size
    and every index, position in wanted { positions[index] == position }
}

spec fn lists_odd(odd_steps: [Size], stream: [u8], end: Int) -> Bool {
  every at in lead..end {
    not is_odd(stream, at) or any step in odd_steps { step == step_at(stream, at) }
  }
}

// It has blanks, then whole steps, and then padding.
pub spec fn is_stream(stream: [u8], size: Int) -> Bool {
  lead <= size
    and stream.get(0) == ' '
    and stream.get(1) == ' '
    and (size == lead or is_feed(stream, size - 1))
    and every at in size..size + 2 * window_size { stream.get(at) == 'x' }
}

// The masks that the window before `at` hands on.
spec fn Marks.lead_to(self, stream: [u8], at: Int) -> Bool {
  has_bit(@inside, 63) == is_open_after(stream, at - 1)
    and @closer == (awaited(stream, at) else '"')
    and has_bit(@quoted, 63) == is_quoted(stream, at - 1)
    and has_bit(@unclosed, 63)
      == (is_in_angles(stream, at - 1) and byte_at(stream, at - 1) is not '>' | '\n')
    and has_bit(@parts, 63) == (byte_at(stream, at - 1) is '0'..='9' | '>')
    and has_bit(@values, 63) == is_in_value(stream, at - 1)
    and has_bit(@line_feeds, 63) == is_feed(stream, at - 1)
}

spec fn Marks.describe(self, stream: [u8], at: Int) -> Bool {
  (every k in 0..64 { has_bit(@line_feeds, k) == is_feed(stream, at + k) })
    and (every k in 0..64 { has_bit(@inside, k) == is_open_after(stream, at + k) })
    and (every k in 0..64 { has_bit(@quoted, k) == is_quoted(stream, at + k) })
    and (every k in 0..64 { has_bit(@figures, k) == is_in_figure(stream, at + k) })
    and every k in 0..64 { has_bit(@values, k) == is_in_value(stream, at + k) }
}

spec fn marks_edges(mask: u64, stream: [u8], edge: Edge, at: Int) -> Bool {
  every k in 0..64 { has_bit(mask, k) == is_edge(stream, edge, at + k) }
}

proof fn adds_edges(mask: u64, stream: [u8], edge: Edge, at: Int, count: Int) {
  require at >= lead, 0 <= count <= 64, marks_edges(mask, stream, edge, at)
  decreases count
  claim edges(stream, edge, at + count) == edges(stream, edge, at) + windows.marked(at, mask, count)

  if count > 0 { adds_edges(mask, stream, edge, at, count - 1) }
}

proof fn counts_one_more(mask: u64, k: Int) {
  require 0 <= k < 64

  spec wider = if k == 63 { mask } else { mask & low_bits(k + 1) }
  claim wider.count_ones() == (mask & low_bits(k)).count_ones() + Int(has_bit(mask, k))
}

proof fn counts_feeds(mask: u64, stream: [u8], at: Int, count: Int) {
  require at >= lead, 0 <= count <= 64, marks_edges(mask, stream, :feed, at)
  decreases count

  spec before = if count == 64 { mask } else { mask & low_bits(count) }
  claim step_at(stream, at + count) == step_at(stream, at) + before.count_ones()

  if count > 0 {
    counts_feeds(mask, stream, at, count - 1)
    counts_one_more(mask, count - 1)
  }
}

proof fn padding_has_no_edges(stream: [u8], size: Int, end: Int) {
  require is_stream(stream, size), size < end <= size + window_size
  decreases end
  claim awaited(stream, end) is none
    and not is_in_angles(stream, end - 1)
    and not is_in_value(stream, end - 1)
  claim edges(stream, :start, end) == edges(stream, :start, size)
  claim edges(stream, :end, end) == edges(stream, :end, size + 1)

  if end > size + 1 { padding_has_no_edges(stream, size, end - 1) }
}

pub spec fn is_gap(stream: [u8], start: Int, end: Int) -> Bool {
  lead <= start <= end
    and every at in start..end { not is_in_value(stream, at) and not is_feed(stream, at) }
}

pub spec fn is_run(stream: [u8], start: Int, end: Int) -> Bool {
  start < end
    and not is_in_value(stream, start - 1)
    and every at in start..end { is_in_value(stream, at) }
}

// A line feed, or a whole run of bytes that may be a value.
pub spec fn is_region(stream: [u8], start: Int, end: Int) -> Bool {
  if is_feed(stream, start) {
    end == start + 1
  } else {
    is_run(stream, start, end) and not is_in_value(stream, end)
  }
}

proof fn edges_alternate(stream: [u8], at: Int) {
  require at >= lead, not is_feed(stream, lead - 1)
  decreases at

  spec starts = edges(stream, :start, at)
  spec ends = edges(stream, :end, at + 1)
  spec is_inside = is_in_value(stream, at - 1) and is_in_value(stream, at)
  claim starts.size == ends.size + Int(is_inside)
    and (every index, end in ends {
      end <= at
        and is_gap(stream, ends.get(index - 1) else lead, starts[index])
        and is_region(stream, starts[index], end)
    })
    and is_gap(stream, ends.last() else lead, starts.get(ends.size) else at)
    and (not is_inside or is_run(stream, starts[ends.size], at))

  if at > lead { edges_alternate(stream, at - 1) }
}
