// Finds where the values are in a stream of steps, each of which ends with a line feed.
//
// A region is a run of bytes that may be a value. Every value lies in one, and a region that has
// the form of a value is exactly that value. Neither holds in a step that's listed as odd.
part proofs/regions

import masks { bitmask_x64, clear_first_set_bit, first_set_bit }
import ./blocks { is_separator }
import ./tokens { byte_at }
import ./windows { add_positions, low_bits, mask_at, window_size }

// A stream has this many blanks before its first step, so that any byte can look behind it.
pub const lead = 2

// Each line feed is a region too. The lists of positions are longer than `count`.
pub type Regions {
  pub readonly count: Size = 0,
  pub readonly starts: List<Size> = [],
  pub readonly ends: List<Size> = [],
  pub readonly odd_steps: List<Size> = [],
}

pub fn Regions.new() -> Regions { Regions {} }

inline fn after(mask: u64, previous: u64) -> u64 { (mask <<% 1) | (previous >> 63) }

// Marks the bytes from each toggle that opens a quote up to the one that closes it.
inline fn between(toggles: u64, previous: u64) -> u64 {
  claim every k in 0..64 {
    has_bit(result, k) == (has_bit(toggles, k) != has_bit(after(result, previous), k))
  } by bits

  var inside = toggles
  for doubling in 0..6 { inside ^= inside <<% (1 << doubling) }
  inside ^ (0 -% (previous >> 63))
}

inline fn is_letter(byte: u8) -> Bool { ((byte | 0x20) is 'a'..='z') | (byte == '_') }

// Marks the signs, currencies and separators of figures. `near` begins a byte before the window,
// and `ends` marks the bytes that follow a digit or a placeholder.
inline fn joiners(near: [u8], ends: u64) -> u64 {
  proved require near.size == window_size + 2
  proved require every k in 0..64 { has_bit(ends, k) == (near[k] is '0'..='9' | '>') }
  claim every k in 0..64 {
    (has_bit(result, k) or near[k + 1] is '0'..='9' | '>') == is_in_figure(near, k + 1)
  }

  before_figure =
    mask_at(near, 2, byte => byte is '0'..='9') | mask_at(near, 2, byte => byte == '<')
  after_dollar = mask_at(near, 0, byte => byte == '$')
  may_sign = mask_at(near, 0, byte => (byte <= ' ') | (byte == '(')) | after_dollar
  signs = bitmask_x64(k => (near[k + 1] == '-') & (near[k + 2] > ' ')) & may_sign
  currencies = bitmask_x64(k => (near[k + 1] == 'R') & (near[k + 2] == '$'))
    | mask_at(near, 1, byte => byte == '$')
    | (mask_at(near, 1, byte => byte == ' ') & after_dollar)
  signs | currencies | (mask_at(near, 1, is_separator) & ends & before_figure)
}

// One window's masks, which the next one goes on from. `closer` is the last byte of the quote
// that's awaited at its end, or `"` if none is.
data Marks {
  line_feeds: u64 = 0,
  inside: u64 = 0,
  closer: u8 = '"',
  quoted: u64 = 0,
  unclosed: u64 = 0,
  parts: u64 = 0,
  values: u64 = 0,
  starts: u64 = 0,
  ends: u64 = 0,
  figures: u64 = 0,
}

// Marks the bytes after which a quote is open, and returns the awaited closer too.
inline fn open_quotes(stream: [u8], at: Size, before: Marks) -> (u64, u8) {
  proved require at >= lead and before.lead_to(stream, at)
  claim every k in 0..64 { has_bit(result.0, k) == is_open_after(stream, at + k) }
  claim result.1 == (awaited(stream, at + window_size) else '"')

  doubled = between(mask_at(stream, at, byte => byte == '"'), before.inside)
  other_quotes = mask_at(stream, at, byte => (byte == '\'') | (byte == curly_first))
  doubts = other_quotes | (doubled & mask_at(stream, at, byte => byte == '\n'))
  if doubts == 0 and before.closer == '"' {
    prove every k in 0..64 {
      awaited(stream, at + k + 1) == if has_bit(doubled, k) { some(u8('"')) } else { none }
    }

    return (doubled, '"')
  }

  (toggles, closer) =
    pair_quotes(stream, at, if (before.inside >> 63) != 0 { before.closer } else { none })
  inside = between(toggles, before.inside)
  (inside, closer)
}

// The addition carries from each `<` to the next `>`, or to the end of the step.
inline fn through_names(angles: u64, names: u64) -> u64 {
  claim every k in 0..64 {
    has_bit(result, k) == (has_bit(angles, k) or (has_bit(result, k - 1) and has_bit(names, k - 1)))
      or (angles & ~names) > 1
  } by bits

  ((names +% angles) ^ names) | angles
}

inline fn Marks.next(self, stream: [u8], at: Size) -> Marks {
  proved require at >= lead and @lead_to(stream, at)
  claim result.lead_to(stream, at + window_size)
  claim marks_edges(result.starts, stream, :start, at)
  claim marks_edges(result.ends, stream, :end, at)
  claim marks_edges(result.line_feeds, stream, :feed, at)
  claim result.describe(stream, at)

  near = stream[at - 1..at + window_size + 1]
  line_feeds = mask_at(near, 1, byte => byte == '\n')
  prove every k in 0..64 { has_bit(line_feeds, k) == is_feed(stream, at + k) }
  (inside, closer) = open_quotes(stream, at, self)
  were_inside = after(inside, @inside)
  quoted = inside | were_inside

  closers = mask_at(near, 1, byte => byte == '>')
  names = ~(closers | line_feeds)
  prove every k in 0..64 {
    has_bit(names, k) == (byte_at(stream, at + k) is not '>' | '\n')
  }

  angles = (mask_at(near, 1, byte => byte == '<') & ~quoted & names) | (@unclosed >> 63)
  placeholders = through_names(angles, names)
  prove every k in 0..64 { has_bit(placeholders, k) == is_in_angles(stream, at + k) }

  parts = mask_at(near, 1, byte => byte is '0'..='9') | closers
  prove every k in 0..64 { has_bit(parts, k) == (near[k + 1] is '0'..='9' | '>') }
  figures = parts | joiners(near, after(parts, @parts))
  prove every k in 0..64 { has_bit(figures, k) == is_in_figure(stream, at + k) }
  values = (quoted | placeholders | figures) & ~line_feeds
  prove every k in 0..64 { has_bit(values, k) == is_in_value(stream, at + k) }
  after_value = after(values, @values)

  Marks {
    line_feeds,
    inside,
    closer,
    quoted,
    unclosed: placeholders & names,
    parts,
    values,
    starts: (values & ~after_value) | line_feeds,
    ends: (after_value & ~values) | after(line_feeds, @line_feeds),
    figures,
  }
}

// Marks the bytes that make a step odd.
inline fn Marks.odd(self, before: Marks, stream: [u8], at: Size) -> u64 {
  proved require before.lead_to(stream, at) and @describe(stream, at)
  claim every k in 0..64 { has_bit(result, k) == is_odd(stream, at + k) }

  near = stream[at - 1..at + window_size + 1]
  (were_inside, were_quoted) = (after(@inside, before.inside), after(@quoted, before.quoted))
  after_value = after(@values, before.values)

  controls = mask_at(near, 1, byte => (byte < ' ') | (byte == '\\'))
  odd_bytes = (controls & (were_inside | ~@line_feeds))
    | bitmask_x64(k => (near[k + 1] == ' ') & (near[k + 2] == ' '))
  beside_quote = (@inside & ~were_inside) | (were_quoted & @values & ~@quoted)
  in_word = @figures & mask_at(near, 0, byte => is_letter(byte) | (byte >= 0x80))
  odd_bytes | (beside_quote & after_value) | (in_word & ~after_value)
}

pub spec fn Regions.start(self, index: Int) -> Int { @starts.get(index) else 0 }

// Before the first region, this is where the first step begins.
pub spec fn Regions.end(self, index: Int) -> Int { @ends.get(index) else lead }

// It has every region that a plain reading finds, in order, and every odd step.
pub spec fn Regions.divide(self, stream: [u8], size: Int) -> Bool {
  @count <= min(@starts.size, @ends.size)
    and @end(@count - 1) == size
    and lists_odd(@odd_steps, stream, size)
    and every index in 0..@count {
      @end(index) <= size
        and is_gap(stream, @end(index - 1), @start(index))
        and is_region(stream, @start(index), @end(index))
    }
}

pub simd fn Regions.find(edit self, stream: [u8], size: Size) {
  proved require is_stream(stream, size)
  claim @divide(stream, size)

  @odd_steps.clear()
  var start_count: Size = 0, end_count: Size = 0, step: Size = 0, marks = Marks {}, at: Size = lead
  while at <= size {
    // The last window's marks have all that this one needs to know about the bytes before it.
    invariant lead <= at <= size + window_size and marks.lead_to(stream, at)
    invariant lists(@starts, start_count, edges(stream, :start, at))
    invariant lists(@ends, end_count, edges(stream, :end, at))
    invariant step == step_at(stream, at) and lists_odd(@odd_steps, stream, at)

    before = marks
    marks = before.next(stream, at)
    proof {
      adds_edges(marks.starts, stream, :start, at, window_size)
      adds_edges(marks.ends, stream, :end, at, window_size)
      counts_feeds(marks.line_feeds, stream, at, window_size)
    }

    start_count = add_positions<6>(edit @starts, start_count, at, marks.starts)
    end_count = add_positions<6>(edit @ends, end_count, at, marks.ends)
    var odd = marks.odd(before, stream, at)
    spec var from = 0
    while odd != 0 {
      invariant 0 <= from and lists_odd(@odd_steps, stream, at + from)
      invariant every byte in at..at + window_size {
        has_bit(odd, byte - at) == (byte >= at + from and is_odd(stream, byte))
      }

      proof counts_feeds(marks.line_feeds, stream, at, first_set_bit(odd))
      spec from = first_set_bit(odd) + 1
      @odd_steps.push(step + (marks.line_feeds & low_bits(first_set_bit(odd))).count_ones())
      odd = clear_first_set_bit(odd)
    }

    step += marks.line_feeds.count_ones()
    at += window_size
  }

  proof {
    padding_has_no_edges(stream, size, at)
    edges_alternate(stream, size)
  }

  @count = start_count
}

pub const curly_first: u8 = 0xE2  // “ begins with this byte,
const curly_last: u8 = 0x9D       // and ” ends with this one.

inline fn may_toggle(byte: u8) -> Bool {
  (byte == '"') | (byte == '\'') | (byte == '\n') | (byte == curly_first) | (byte == curly_last)
}

// Pairs a window's quotes one by one. `open` is the last byte of the closer that's awaited at its
// start. Returns the toggles, and the closer that's awaited at its end, or `"` if none is.
simd fn pair_quotes(stream: [u8], start: Size, open: u8?) -> (u64, u8) {
  proved require start >= lead and open == awaited(stream, start)
  claim every k in 0..64 {
    has_bit(result.0, k)
      == (is_open_after(stream, start + k) != is_open_after(stream, start + k - 1))
  }

  claim result.1 == (awaited(stream, start + window_size) else '"')

  var toggles: u64 = 0, closer = open
  var marks = mask_at(stream, start, may_toggle)
  spec var from = 0
  while marks != 0 {
    invariant 0 <= from <= window_size and closer == awaited(stream, start + from)
    invariant every at in start..start + window_size {
      has_bit(marks, at - start) == (at >= start + from and may_toggle(byte_at(stream, at)))
    }

    invariant every k in 0..64 {
      has_bit(toggles, k)
        == (k < from and is_open_after(stream, start + k) != is_open_after(stream, start + k - 1))
    }

    at = start + first_set_bit(marks)
    proof waits_on(stream, start + from, at)
    next = match closer {
      some(last) => if closes(stream, at, last) { none } else { closer }
      none => closer_for(stream, at)
    }

    prove next == awaited(stream, at + 1)
    spec from = first_set_bit(marks) + 1
    if next != closer { toggles |= marks ^ clear_first_set_bit(marks) }
    (closer, marks) = (next, clear_first_set_bit(marks))
  }

  proof waits_on(stream, start + from, start + window_size)
  (toggles, closer else '"')
}

fn is_in_word(byte: u8) -> Bool { is_letter(byte) or byte is '0'..='9' | 0xC3..=0xDF }

fn closer_for(stream: [u8], at: Size) -> u8? {
  match stream[at] {
    '"' => '"'
    '\'' if stream[at - 1] == '\n' => '\''
    '\'' if not is_in_word(stream[at - 1]) and stream[at - 2] is not 0xC3..=0xDF => '\''
    regions.curly_first if stream[at..].starts_with("“") => curly_last
    else => none
  }
}

fn closes(stream: [u8], at: Size, closer: u8) -> Bool {
  match stream[at] {
    '\n' => true
    '\'' => closer == '\'' and not is_in_word(stream[at + 1])
    regions.curly_last => closer == curly_last and stream[..at + 1].ends_with("”")
    else => closer == stream[at]
  }
}
