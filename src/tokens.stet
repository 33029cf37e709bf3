// The plain tokenizer that claims compare the two fast ones with. It reads one byte at a time, and
// is never built.

// A text is read as if it had spaces on both sides.
pub spec fn byte_at(text: [u8], at: Int) -> u8 { text.get(at) else ' ' }

pub spec fn is_blank(byte: u8) -> Bool { byte is ' ' | '\t' | '\r' | '\n' }

pub spec fn is_separator(byte: u8) -> Bool { byte is '.' | ',' | '/' | ':' | '-' }

// A letter such as ç has two bytes, and this is the first.
pub spec fn is_wide_letter(byte: u8) -> Bool { byte is 0xC3..=0xDF }

pub spec fn is_in_word(byte: u8) -> Bool {
  byte is 'a'..='z' | 'A'..='Z' | '0'..='9' | '_' or is_wide_letter(byte)
}

pub spec fn follows_word(text: [u8], at: Int) -> Bool {
  is_in_word(byte_at(text, at - 1)) or is_wide_letter(byte_at(text, at - 2))
}

pub spec fn is_escaped(text: [u8], at: Int) -> Bool {
  at > 0 and byte_at(text, at - 1) == '\\' and not is_escaped(text, at - 1)
}

pub spec fn is_sign(text: [u8], at: Int) -> Bool {
  before = byte_at(text, at - 1)
  byte_at(text, at) == '-' and (is_blank(before) or before == '(')
}
