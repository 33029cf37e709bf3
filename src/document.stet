// A file's text, padded for vector code and divided into lines.
import masks { bitmask_x64, first_set_bit }
import ./source { Span, decode }
import ./windows { add_positions, is_blank, padding, skip_blanks, window_size }

// It's reused from file to file, so `line_ends` may have more than `line_count`.
pub type Document {
  pub readonly bytes: List<u8> = [],
  pub readonly line_count: Size = 0,
  line_ends: List<Size> = [],
}

pub fn Document.new() -> Document { Document {} }

pub fn Document.of(bytes: [u8]) -> Document {
  var document = Document()
  document.load(bytes)
  document
}

pub fn Document.load(edit self, take file: List<u8>) {
  size = file.size
  @bytes = file
  if @find_lines(size) is :decoded { return }

  @bytes.truncate(size)
  @bytes = decode(@bytes.take()).into_bytes()
  _ = @find_lines(@bytes.size)
}

// Most files have nothing for `decode` to change or refuse: only ASCII, and two-byte characters
// below U+0300 other than the no-break space.
type Encoding = decoded | unchecked

inline fn is_continuation(byte: u8) -> Bool { (byte & 0xC0) == 0x80 }

inline fn needs_decoding(byte: u8, next: u8) -> Bool {
  ((byte >= 0xC0) != is_continuation(next))
    | (byte >= 0xCC)
    | ((byte & 0xFE) == 0xC0)
    | ((byte == 0xC2) & (next == 0xA0))
}

simd fn Document.find_lines(edit self, size: Size) -> Encoding {
  @bytes.reserve_exact(padding)
  @bytes.grow_by(padding, ' ')
  @bytes[size] = '\n'

  var count: Size = 0, doubts = u64(is_continuation(@bytes[0]))
  for at in 0..=size by window_size {
    window = @bytes[at..at + window_size + 1]
    doubts |= bitmask_x64(k => needs_decoding(window[k], window[k + 1]))
    ends = bitmask_x64(k => (window[k] == '\n') | ((window[k] == '\r') & (window[k + 1] != '\n')))
    count = add_positions<3>(edit @line_ends, count, at, ends)
  }

  @line_count = count
  if doubts == 0 { :decoded } else { :unchecked }
}

// Visits each line that isn't blank, with its number and without the blanks around it.
pub inline fn Document.each_line<E>(self, visit: fn(Int, Span) fails E) {
  var start: Size = 0
  for index, end in @line_ends[..@line_count] {
    var line = Span { start: skip_blanks(@bytes, start), end }
    start = end + 1
    if line.is_empty() or @bytes[line.start] == '\r' { continue }

    while is_blank(@bytes[line.end - 1]) { line.end -= 1 }
    visit(index + 1, line)
  }
}
