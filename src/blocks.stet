// The general tokenizer's vector pass. It turns each 64 bytes of a step into masks, in which bit k
// describes byte k. Everything later jumps from one set bit to the next, and doesn't look at the
// bytes in between.
import masks { bitmask_x64 }
import ./tokens { byte_at, follows_word, is_blank, is_escaped, is_in_word, is_sign }

pub const block_size = 64

pub data Block {
  blanks: u64,
  stops: u64,    // Where a value may begin, or blanks have to be reduced to one space.
  closers: u64,  // Where a quoted region may end.
  angles: u64,   // The brackets of placeholders.
  numbers: u64,  // Digits, and the separators that stand between two of them.
}

pub spec fn is_stop(text: [u8], at: Int) -> Bool {
  match byte_at(text, at) {
    '"' | blocks.curly_quote_lead => not is_escaped(text, at)
    '\'' => not is_escaped(text, at) and not follows_word(text, at)
    '0'..='9' => not follows_word(text, at)
    'R' => byte_at(text, at + 1) == '$' and not follows_word(text, at)
    '-' => is_sign(text, at)
    ' ' => is_blank(byte_at(text, at + 1))
    '<' | '>' | '\t' => true
    else => false
  }
}

pub spec fn is_closer(text: [u8], at: Int) -> Bool {
  match byte_at(text, at) {
    '"' | blocks.curly_quote_lead => not is_escaped(text, at)
    '\'' => not is_escaped(text, at) and not is_in_word(byte_at(text, at + 1))
    else => false
  }
}

pub spec fn is_in_number(text: [u8], at: Int) -> Bool {
  is_between_digits = byte_at(text, at - 1).is_digit() and byte_at(text, at + 1).is_digit()
  byte_at(text, at).is_digit() or (tokens.is_separator(byte_at(text, at)) and is_between_digits)
}

// Bit k of each mask says what a plain reading does of the byte at `at`.
spec fn Block.describes(self, k: Int, text: [u8], at: Int) -> Bool {
  has_bit(@blanks, k) == is_blank(byte_at(text, at))
    and has_bit(@stops, k) == is_stop(text, at)
    and has_bit(@closers, k) == is_closer(text, at)
    and has_bit(@angles, k) == (byte_at(text, at) is '<' | '>')
    and has_bit(@numbers, k) == is_in_number(text, at)
}

pub spec fn describe(all: [Block], text: [u8], count: Int) -> Bool {
  count <= all.size * block_size
    and every at in 0..count { all[at / block_size].describes(at % block_size, text, at) }
}

// What each byte is by itself, before its neighbors are considered.
data Classes {
  line_feeds: u64,
  returns: u64,
  spaces: u64,
  tabs: u64,
  backslashes: u64,
  quotes: u64,
  apostrophes: u64,
  angles: u64,
  digits: u64,
  separators: u64,
  minuses: u64,
  parentheses: u64,
  capital_rs: u64,
  dollars: u64,
  ascii_letters: u64,
  wide_letters: u64,  // The first of the two bytes of a letter such as ç.
}

spec fn Classes.are_of(self, text: [u8], start: Int) -> Bool {
  every k in 0..64 {
    byte = byte_at(text, start + k)
    has_bit(@line_feeds, k) == (byte == '\n')
      and has_bit(@returns, k) == (byte == '\r')
      and has_bit(@spaces, k) == (byte == ' ')
      and has_bit(@tabs, k) == (byte == '\t')
      and has_bit(@backslashes, k) == (byte == '\\')
      and has_bit(@quotes, k) == (byte == '"' or byte == curly_quote_lead)
      and has_bit(@apostrophes, k) == (byte == '\'')
      and has_bit(@angles, k) == (byte is '<' | '>')
      and has_bit(@digits, k) == byte.is_digit()
      and has_bit(@separators, k) == tokens.is_separator(byte)
      and has_bit(@minuses, k) == (byte == '-')
      and has_bit(@parentheses, k) == (byte == '(')
      and has_bit(@capital_rs, k) == (byte == 'R')
      and has_bit(@dollars, k) == (byte == '$')
      and has_bit(@ascii_letters, k) == (byte is 'a'..='z' | 'A'..='Z' | '_')
      and has_bit(@wide_letters, k) == tokens.is_wide_letter(byte)
  }
}

// Both “ and ” begin with this byte. So do other characters, which the tokenizer passes over.
const curly_quote_lead: u8 = 0xE2

// These join digits into one value, as in 1.234,56 or 07/01/2027.
pub inline fn is_separator(byte: u8) -> Bool { (byte is ','..='/') | (byte == ':') }

inline fn classify(bytes: [u8]) -> Classes {
  require bytes.size == block_size
  claim result.are_of(bytes, 0)

  Classes {
    line_feeds: bitmask_x64(k => bytes[k] == '\n'),
    returns: bitmask_x64(k => bytes[k] == '\r'),
    spaces: bitmask_x64(k => bytes[k] == ' '),
    tabs: bitmask_x64(k => bytes[k] == '\t'),
    backslashes: bitmask_x64(k => bytes[k] == '\\'),
    quotes: bitmask_x64(k => (bytes[k] == '"') | (bytes[k] == curly_quote_lead)),
    apostrophes: bitmask_x64(k => bytes[k] == '\''),
    angles: bitmask_x64(k => (bytes[k] == '<') | (bytes[k] == '>')),
    digits: bitmask_x64(k => bytes[k] is '0'..='9'),
    separators: bitmask_x64(k => is_separator(bytes[k])),
    minuses: bitmask_x64(k => bytes[k] == '-'),
    parentheses: bitmask_x64(k => bytes[k] == '('),
    capital_rs: bitmask_x64(k => bytes[k] == 'R'),
    dollars: bitmask_x64(k => bytes[k] == '$'),
    ascii_letters: bitmask_x64(k => ((bytes[k] | 0x20) is 'a'..='z') | (bytes[k] == '_')),
    wide_letters: bitmask_x64(k => bytes[k] is 0xC3..=0xDF),
  }
}

// Marks the bytes that come `distance` after a marked one, which may be in the block before.
inline fn after(mask: u64, previous: u64, distance: Int = 1) -> u64 {
  require 1 <= distance <= 2

  (mask <<% distance) | (previous >> (64 - distance))
}

// Marks the bytes that come just before a marked one, which may be in the next block.
inline fn before(mask: u64, next: u64) -> u64 { (mask >> 1) | (next <<% 63) }

inline fn Classes.blanks(self) -> u64 { @spaces | @tabs | @returns | @line_feeds }
inline fn Classes.word_characters(self) -> u64 { @ascii_letters | @wide_letters | @digits }
inline fn Classes.allows_sign(self) -> u64 { @blanks() | @parentheses }

pub data Escapes { escaped: u64, escapes_next: Bool }

// Marks each byte that follows an odd run of backslashes. The subtraction carries through a whole
// run at once, and leaves a pattern that depends on whether the run began at an odd position.
pub inline fn find_escapes(backslashes: u64, is_first_escaped: Bool) -> Escapes {
  claim has_bit(result.escaped, 0) == is_first_escaped
  claim every k in 0..63 {
    has_bit(result.escaped, k + 1) == (has_bit(backslashes, k) and not has_bit(result.escaped, k))
  } by bits

  claim result.escapes_next
    == (has_bit(backslashes, 63) and not has_bit(result.escaped, 63)) by bits

  odd_bits: u64 = 0xAAAA_AAAA_AAAA_AAAA
  first: u64 = if is_first_escaped { 1 } else { 0 }
  runs = backslashes & ~first
  pattern = (((runs <<% 1) | odd_bits) -% runs) ^ odd_bits
  Escapes {
    escaped: pattern ^ (backslashes | first),
    escapes_next: ((pattern & backslashes) >> 63) != 0,
  }
}

inline fn combine(previous: Classes, here: Classes, next: Classes, escaped: u64) -> Block {
  after_word = after(here.word_characters(), previous.word_characters())
    | after(here.wide_letters, previous.wide_letters, 2)
  before_word = before(here.word_characters(), next.word_characters())
  between_digits = after(here.digits, previous.digits) & before(here.digits, next.digits)

  // The apostrophe in d'água neither opens a quoted region nor closes one.
  openers = (here.quotes | (here.apostrophes & ~after_word)) & ~escaped
  closers = (here.quotes | (here.apostrophes & ~before_word)) & ~escaped

  currencies = here.capital_rs & before(here.dollars, next.dollars)
  signs = here.minuses & after(here.allows_sign(), previous.allows_sign())
  number_starts = signs | ((here.digits | currencies) & ~after_word)
  uneven_blanks = here.tabs | (here.spaces & before(here.blanks(), next.blanks()))

  Block {
    blanks: here.blanks(),
    stops: openers | here.angles | number_starts | uneven_blanks,
    closers,
    angles: here.angles,
    numbers: here.digits | (here.separators & between_digits),
  }
}

proof fn combines_plainly(
  previous: Classes,
  here: Classes,
  next: Classes,
  escaped: u64,
  text: [u8],
  at: Int,
) {
  require previous.are_of(text, at - block_size),
    here.are_of(text, at),
    next.are_of(text, at + block_size)
  require every k in 0..64 { has_bit(escaped, k) == is_escaped(text, at + k) }
  claim every k in 0..64 {
    combine(previous, here, next, escaped).describes(k, text, at + k)
  }
}

// Classifies the block that begins at `at`, as if the text were followed by spaces.
inline fn classify_at(text: [u8], at: Size) -> Classes {
  claim result.are_of(text, at)

  if at + block_size <= text.size { return classify(text[at..at + block_size]) }

  var padded = [u8(' '); block_size]
  if at < text.size { padded[..text.size - at].copy_from(text[at..]) }
  classify(padded)
}

pub simd fn scan(text: [u8]) -> List<Block> {
  claim describe(result, text, text.size)

  var blocks = List<Block>()
  blocks.reserve(text.size.ceil_div(block_size))

  var previous = classify([u8(' '); block_size]), here = classify_at(text, 0)
  var is_first_escaped = false
  for at in 0..text.size by block_size {
    invariant blocks.size * block_size == at and describe(blocks, text, at)

    // All that one block hands on to the next.
    invariant previous.are_of(text, at - block_size) and here.are_of(text, at)
    invariant is_first_escaped == is_escaped(text, at)

    next = classify_at(text, at + block_size)
    escapes = find_escapes(here.backslashes, is_first_escaped)
    proof combines_plainly(previous, here, next, escapes.escaped, text, at)
    blocks.push(combine(previous, here, next, escapes.escaped))
    (previous, here, is_first_escaped) = (here, next, escapes.escapes_next)
  }

  blocks
}
