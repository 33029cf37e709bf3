// A step's text together with its masks, and the searches that use them.
import masks { first_set_bit }
import unicode
import ./blocks { Block, block_size }
import ./tokens { byte_at }

pub data Span { start: Size, end: Size }

pub inline fn Span.empty_at(at: Size) -> Span { Span { start: at, end: at } }
pub inline fn Span.is_empty(self) -> Bool { @start >= @end }
pub inline fn Span.size(self) -> Int { @end - @start }

pub inline fn Span.of<T: Any>(self, items: [T]) -> [T] {
  from items

  items[@start..@end]
}

pub fn Span.text_in(self, bytes: [u8]) -> Str {
  from bytes

  @of(bytes).utf8() else panic("text is only divided between its characters")
}

// Why a file can't be used. Lines are counted from 1.
pub data Mistake { line: Int, message: Text }

// Returns a file's text in one spelling, so that steps which look alike have the same bytes. Some
// editors save ã as two characters, and spreadsheets put a no-break space after R$.
pub fn decode(take bytes: List<u8>) -> Text {
  if bytes.find_invalid_utf8() is some(at) {
    fail Mistake { line: 1 + bytes[..at].count(byte => byte == '\n'), message: "this isn't UTF-8" }
  }

  var text = bytes.into_text() else panic("the bytes are valid UTF-8")
  if text.starts_with("\u{feff}") { text = copy text.trim_prefix("\u{feff}") }
  if text.contains("\u{a0}") { text = text.replace("\u{a0}", " ") }
  composed(text)
}

pub fn composed(take text: Text) -> Text {
  if may_need_composing(text) { unicode.nfc(text) } else { text }
}

// Text below U+0300, whose first byte is 0xCC, is always in its composed form.
simd fn may_need_composing(text: [u8]) -> Bool {
  var highest: u8 = 0
  for byte in text { highest = max(highest, byte) }
  highest >= 0xCC
}

pub type Source { pub readonly text: Str, blocks: List<Block> }
  claim blocks.describe(@blocks, @text, @text.size)

pub fn Source.new(text: Str) -> Source { Source { text, blocks: blocks.scan(text) } }

pub fn Source.whole(self) -> Span { Span { start: 0, end: @text.size } }

pub fn Source.slice(self, span: Span) -> Str { @text[span.start..span.end] }

spec fn Source.marks(self, at: Int, mask: fn(Block) -> u64) -> Bool {
  @blocks.get(at / block_size) is some(block) and has_bit(mask(block), at % block_size)
}

// Returns the first position from `start` on that the mask marks, or `end` if there's none before
// it.
pub inline fn Source.find(self, start: Size, end: Size, mask: fn(Block) -> u64) -> Size {
  claim every at in start..result { not @marks(at, mask) }
  claim result == end or (start <= result < end and @marks(result, mask))

  var at = start
  while at < end {
    ahead = mask(@blocks[at / block_size]) >> (at % block_size)
    if ahead != 0 { return min(at + first_set_bit(ahead), end) }
    at += block_size - at % block_size
  }

  end
}

pub inline fn Source.skip_blanks(self, start: Size, end: Size) -> Size {
  proved require start <= end <= @text.size
  claim start <= result <= end and (result == end or not tokens.is_blank(@text[result]))
  claim every at in start..result { tokens.is_blank(byte_at(@text, at)) }

  @find(start, end, block => ~block.blanks)
}

pub inline fn Source.skip_number(self, start: Size, end: Size) -> Size {
  proved require start <= end <= @text.size
  claim start <= result <= end and every at in start..result { blocks.is_in_number(@text, at) }

  @find(start, end, block => ~block.numbers)
}
