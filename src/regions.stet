// Finds where the values are in a stream of steps, each of which ends with a line feed.
//
// A region is a run of bytes that may be a value. Every value lies in one, and a region that has
// the form of a value is exactly that value. Neither holds in a step that's listed as odd.
import masks { bitmask_x64, clear_first_set_bit, first_set_bit }
import ./blocks { is_separator }
import ./windows { add_positions, low_bits, mask_at, window_size }

// A stream has this many blanks before its first step, so that any byte can look behind it.
pub const lead = 2

// Each line feed is a region too. The lists of positions are longer than `count`.
pub type Regions {
  pub readonly count: Size = 0,
  pub readonly starts: List<Size> = [],
  pub readonly ends: List<Size> = [],
  pub readonly odd_steps: List<Size> = [],
}

pub fn Regions.new() -> Regions { Regions {} }

inline fn after(mask: u64, previous: u64) -> u64 { (mask <<% 1) | (previous >> 63) }

// Marks the bytes from each toggle that opens a quote up to the one that closes it.
inline fn between(toggles: u64, previous: u64) -> u64 {
  var inside = toggles
  for doubling in 0..6 { inside ^= inside <<% (1 << doubling) }
  inside ^ (0 -% (previous >> 63))
}

inline fn is_letter(byte: u8) -> Bool { ((byte | 0x20) is 'a'..='z') | (byte == '_') }

// Marks the signs, currencies and separators of figures. `near` begins a byte before the window,
// and `ends` marks the bytes that follow a digit or a placeholder.
inline fn joiners(near: [u8], ends: u64) -> u64 {
  before_figure =
    mask_at(near, 2, byte => byte is '0'..='9') | mask_at(near, 2, byte => byte == '<')
  after_dollar = mask_at(near, 0, byte => byte == '$')
  may_sign = mask_at(near, 0, byte => (byte <= ' ') | (byte == '(')) | after_dollar
  signs = bitmask_x64(k => (near[k + 1] == '-') & (near[k + 2] > ' ')) & may_sign
  currencies = bitmask_x64(k => (near[k + 1] == 'R') & (near[k + 2] == '$'))
    | mask_at(near, 1, byte => byte == '$')
    | (mask_at(near, 1, byte => byte == ' ') & after_dollar)
  signs | currencies | (mask_at(near, 1, is_separator) & ends & before_figure)
}

pub simd fn Regions.find(edit self, stream: [u8], size: Size) {
  @odd_steps.clear()
  var start_count: Size = 0, end_count: Size = 0, step: Size = 0, closer: u8 = '"'
  var inside: u64 = 0, quoted: u64 = 0, unclosed: u64 = 0
  var parts: u64 = 0, values: u64 = 0, line_feeds: u64 = 0
  for at in lead..=size by window_size {
    (were_quoted, were_values, were_line_feeds) = (quoted, values, line_feeds)
    near = stream[at - 1..at + window_size + 1]
    line_feeds = mask_at(near, 1, byte => byte == '\n')
    var odd = (mask_at(near, 1, byte => (byte < ' ') | (byte == '\\')) & ~line_feeds)
      | bitmask_x64(k => (near[k + 1] == ' ') & (near[k + 2] == ' '))

    var toggles = mask_at(near, 1, byte => byte == '"'), opened = between(toggles, inside)
    other_quotes = mask_at(near, 1, byte => (byte == '\'') | (byte == curly_first))
    if (other_quotes | (opened & line_feeds)) != 0 or closer != '"' {
      (toggles, closer) = pair_quotes(stream, at, if (inside >> 63) != 0 { closer } else { none })
      opened = between(toggles, inside)
      odd |= toggles & line_feeds
    }

    inside = opened
    quoted = inside | toggles

    // The addition carries from each `<` to the next `>`, or to the end of the step.
    closers = mask_at(near, 1, byte => byte == '>')
    names = ~(closers | line_feeds)
    angles = (mask_at(near, 1, byte => byte == '<') & ~quoted) | (unclosed >> 63)
    placeholders = ((names +% angles) ^ names) | angles
    unclosed = placeholders & names

    were_parts = parts
    parts = mask_at(near, 1, byte => byte is '0'..='9') | closers
    figures = parts | joiners(near, after(parts, were_parts))
    values = (quoted | placeholders | figures) & ~line_feeds
    after_value = after(values, were_values)
    starts = values & ~after_value
    odd |= (toggles & inside & after_value)
      | (after(quoted & values, were_quoted & were_values) & values & ~quoted)
      | (starts & figures & bitmask_x64(k => is_letter(near[k]) | (near[k] >= 0x80)))

    ends = (after_value & ~values) | after(line_feeds, were_line_feeds)
    start_count = add_positions<6>(edit @starts, start_count, at, starts | line_feeds)
    end_count = add_positions<6>(edit @ends, end_count, at, ends)
    while odd != 0 {
      @odd_steps.push(step + (line_feeds & low_bits(first_set_bit(odd))).count_ones())
      odd = clear_first_set_bit(odd)
    }

    step += line_feeds.count_ones()
  }

  @count = start_count
}

pub const curly_first: u8 = 0xE2  // “ begins with this byte,
const curly_last: u8 = 0x9D       // and ” ends with this one.

// Pairs a window's quotes one by one. `open` is the last byte of the closer that's awaited at its
// start. Returns the toggles, and the closer that's awaited at its end, or `"` if none is.
simd fn pair_quotes(stream: [u8], start: Size, open: u8?) -> (u64, u8) {
  var toggles: u64 = 0, closer = open
  var marks = mask_at(stream, start, byte => {
    (byte == '"') | (byte == '\'') | (byte == '\n') | (byte == curly_first) | (byte == curly_last)
  })

  while marks != 0 {
    at = start + first_set_bit(marks)
    next = match closer {
      some(awaited) => if closes(stream, at, awaited) { none } else { closer }
      none => closer_for(stream, at)
    }

    if next != closer { toggles |= marks & ~(marks - 1) }
    (closer, marks) = (next, clear_first_set_bit(marks))
  }

  (toggles, closer else '"')
}

fn is_in_word(byte: u8) -> Bool { is_letter(byte) or byte is '0'..='9' | 0xC3..=0xDF }

fn closer_for(stream: [u8], at: Size) -> u8? {
  match stream[at] {
    '"' => '"'
    '\'' if not is_in_word(stream[at - 1]) and stream[at - 2] is not 0xC3..=0xDF => '\''
    regions.curly_first if stream[at..].starts_with("“") => curly_last
    else => none
  }
}

fn closes(stream: [u8], at: Size, closer: u8) -> Bool {
  match stream[at] {
    '\n' => true
    '\'' => closer == '\'' and not is_in_word(stream[at + 1])
    regions.curly_last => closer == curly_last and stream[..at + 1].ends_with("”")
    else => closer == stream[at]
  }
}
