// A file's text, padded for vector code and divided into lines.
import masks { bitmask_x64, first_set_bit }
import ./source { Span, decode }
import ./tokens { is_well_encoded, is_within_line }
import ./windows { add_positions, is_blank, padding, skip_blanks, window_size }

// It's reused from file to file, so `line_ends` may have more than `line_count`.
pub type Document {
  pub readonly bytes: List<u8> = [],
  pub readonly line_count: Size = 0,
  line_ends: List<Size> = [],
}
  // Once it's loaded, it has every line that a plain reading finds, and no other.
  claim @line_count <= @line_ends.size
  claim @line_count == 0 or lists_line_ends(@line_ends[..@line_count], @bytes, @bytes.size)

pub spec fn Document.is_decoded(self) -> Bool {
  every at in 0..@bytes.size { is_well_encoded(@bytes, at) }
}

pub fn Document.new() -> Document { Document {} }

pub fn Document.of(bytes: [u8]) -> Document {
  var document = Document()
  document.load(bytes)
  document
}

pub fn Document.load(edit self, take file: List<u8>) {
  claim if succeeds { @is_decoded() }

  size = file.size
  (@bytes, @line_count) = (file, 0)
  if @find_lines(size) is :decoded { return }

  @line_count = 0
  @bytes.truncate(size)
  @bytes = decode(@bytes.take()).into_bytes()
  _ = @find_lines(@bytes.size)
}

// Most files have nothing for `decode` to change or refuse: only ASCII, and two-byte characters
// below U+0300 other than the no-break space.
type Encoding = decoded | unchecked

inline fn is_continuation(byte: u8) -> Bool { (byte & 0xC0) == 0x80 }

inline fn needs_decoding(byte: u8, next: u8) -> Bool {
  ((byte >= 0xC0) != is_continuation(next))
    | (byte >= 0xCC)
    | ((byte & 0xFE) == 0xC0)
    | ((byte == 0xC2) & (next == 0xA0))
}

spec fn ends_line(bytes: [u8], at: Int) -> Bool {
  bytes.get(at) == '\n' or (bytes.get(at) == '\r' and bytes.get(at + 1) != '\n')
}

// Where the lines end in the first `count` bytes, read one at a time.
spec fn plain_line_ends(bytes: [u8], count: Int) -> [Int] {
  claim every end in result { 0 <= end < count and ends_line(bytes, end) }
  claim every index in 0..=result.size {
    every at in (result.get(index - 1) else -1) + 1..(result.get(index) else count) {
      not ends_line(bytes, at)
    }
  }

  if count <= 0 { return [] }
  plain_line_ends(bytes, count - 1) + if ends_line(bytes, count - 1) { [count - 1] } else { [] }
}

spec fn lists_line_ends(listed: [Size], bytes: [u8], count: Int) -> Bool {
  ends = plain_line_ends(bytes, count)
  listed.size == ends.size and every index, end in ends { listed[index] == end }
}

simd fn Document.find_lines(edit self, size: Size) -> Encoding {
  proved require size == @bytes.size
  claim (old @bytes + ['\n']).is_prefix_of(@bytes)
  claim @line_count > 0
  claim if result is :decoded or is_utf8(old @bytes) { @is_decoded() }

  @bytes.reserve_exact(padding)
  @bytes.grow_by(padding, ' ')
  @bytes[size] = '\n'

  var count: Size = 0, doubts = u64(is_continuation(@bytes[0]))
  for at in 0..=size by window_size {
    invariant count <= @line_ends.size and lists_line_ends(@line_ends[..count], @bytes, at)
    invariant doubts != 0 or every done in 0..at { is_well_encoded(@bytes, done) }

    window = @bytes[at..at + window_size + 1]
    undecoded = bitmask_x64(k => needs_decoding(window[k], window[k + 1]))
    prove every byte in at..at + window_size {
      has_bit(undecoded, byte - at) or is_well_encoded(@bytes, byte)
    }

    doubts |= undecoded
    ends = bitmask_x64(k => (window[k] == '\n') | ((window[k] == '\r') & (window[k + 1] != '\n')))
    prove every k in 0..window_size + 1 {
      plain_line_ends(@bytes, at + k) == plain_line_ends(@bytes, at) + windows.marked(at, ends, k)
    }

    count = add_positions<3>(edit @line_ends, count, at, ends)
  }

  prove every end in size + 1..@bytes.size + 1 {
    plain_line_ends(@bytes, end) == plain_line_ends(@bytes, size + 1)
  }

  @line_count = count
  if doubts == 0 { :decoded } else { :unchecked }
}

pub spec fn Document.line_start(self, number: Int) -> Int {
  if @line_ends.get(number - 2) is some(end) { end + 1 } else { 0 }
}

pub spec fn Document.is_blank_between(self, start: Int, end: Int) -> Bool {
  every at in start..end { @bytes.get(at) is some(' ' | '\t' | '\r') }
}

pub spec fn Document.is_blank_line(self, number: Int) -> Bool {
  @is_blank_between(@line_start(number), @line_start(number + 1) - 1)
}

// The span is all of that line but for some blanks around it.
pub spec fn Document.is_line(self, number: Int, line: Span) -> Bool {
  @line_start(number) <= line.start <= line.end < @line_start(number + 1)
    and @is_blank_between(@line_start(number), line.start)
    and @is_blank_between(line.end, @line_start(number + 1) - 1)
}

// Returns a line without the blanks around it, or none if it's blank. The first has the number 1.
pub inline fn Document.line(self, number: Int) -> Span? {
  proved require 1 <= number <= @line_count
  claim if result is some(line) { @is_line(number, line) } else { @is_blank_line(number) }
  claim if @is_decoded() and result is some(line) { is_within_line(@bytes, line.start, line.end) }

  start = if number == 1 { 0 } else { @line_ends[number - 2] + 1 }
  var line = Span { start: skip_blanks(@bytes, start), end: @line_ends[number - 1] }
  if line.is_empty() or @bytes[line.start] == '\r' { return none }

  while is_blank(@bytes[line.end - 1]) { line.end -= 1 }

  line
}

// Visits each line that isn't blank, with its number.
pub inline fn Document.each_line<E>(self, visit: fn(Int, Span) fails E) {
  for number in 1..@line_count + 1 {
    if @line(number) is some(line) { visit(number, line) }
  }
}
