// The plain tokenizer, which reads one character at a time. It's the model that the masks are
// tested against, so it must not share code with them.
import random

pub type Token = wording(Char) | value(kind: Text, written: Text)

// A row of examples, as each column's name and its cell.
pub type Row = [(Text, Text)]

type Reader { chars: List<Char>, row: Row }

fn Reader.has(self, at: Int, text: Str) -> Bool {
  for offset, char in text.char_list() {
    if @chars.get(at + offset) != char { return false }
  }

  true
}

fn Reader.is_one_of(self, at: Int, choices: Str) -> Bool {
  @chars.get(at) is some(char) and choices.char_list().has(char)
}

fn Reader.is_in_word(self, at: Int) -> Bool {
  @chars.get(at) is some('a'..='z' | 'A'..='Z' | '0'..='9' | '_' | '\u{c0}'..='\u{7ff}')
}

fn Reader.is_escaped(self, at: Int) -> Bool { @has(at - 1, "\\") and not @is_escaped(at - 1) }

// Each method below returns what it read at `at`, and where that ends.
fn Reader.placeholder(self, at: Int) -> (Text, Int)? {
  fitting = @row.filter(((name, _)) => @has(at, "<{name}>"))
  (name, cell) = try fitting.min_by(((name, _)) => name.find_in(ascii_set("<>|\\\n")) is not none)
  (cell, at + name.char_count() + 2)
}

fn Reader.figure_part(self, at: Int) -> (Text, Int)? {
  if @is_one_of(at, "0123456789") { ("{@chars[at]}", at + 1) } else { @placeholder(at) }
}

fn Reader.bare_value(self, start: Int) -> (Text, Int)? {
  var at = start
  is_signed = @has(at, "-") and (at == 0 or @is_one_of(at - 1, " \t("))
  if is_signed { at += 1 }
  if @is_in_word(at - 1) and @placeholder(at) is none { return none }
  if @has(at, "R$") {
    at += 2
    while @is_one_of(at, " \t") { at += 1 }
    if not is_signed and @has(at, "-") { at += 1 }
  }

  _ = try @figure_part(at)
  var written = Text.from_chars(@chars[start..at])
  while @figure_part(at) is some((part, end)) {
    written.add(part)
    at = end
    if @is_one_of(at, ".,/:-") and @figure_part(at + 1) is not none {
      written.push_char(@chars[at])
      at += 1
    }
  }

  (written, at)
}

fn Reader.quoted_value(self, start: Int) -> (Text, Int)? {
  if @is_escaped(start) { return none }
  closer = match @chars[start] {
    '"' => "\""
    '“' => "”"
    '\'' if not @is_in_word(start - 1) => "'"
    else => return none
  }

  var last = start + 1
  while not @has(last, closer) or @is_escaped(last) or (closer == "'" and @is_in_word(last + 1)) {
    if last == @chars.size { return none }
    last += 1
  }

  var text = "", at = start + 1
  while at < last {
    if @placeholder(at) is some((cell, end)) and end <= last {
      text.add(cell)
      at = end
    } else {
      if @has(at, "\\\\") or @has(at, "\\{closer}") { at += 1 }
      text.push_char(@chars[at])
      at += 1
    }
  }

  (text, last + 1)
}

fn is_digits(text: Str) -> Bool { text.size > 0 and text.bytes.all(byte => byte.is_digit()) }

fn is_whole(text: Str) -> Bool {
  groups = text.split('.').list()
  is_digits(text)
    or (groups.all(group => is_digits(group))
      and groups[0].size <= 3
      and not text.starts_with("0")
      and groups[1..].all(group => group.size == 3))
}

fn is_decimal(text: Str) -> Bool {
  text.cut(',') is (whole, some(places)) and is_whole(whole) and is_digits(places)
}

fn is_code(text: Str) -> Bool {
  text.split_in(ascii_set(".,/:-")).all(group => is_digits(group))
}

// `is_money` says that the step itself, and not a cell, begins it with R$ or -R$.
fn typed(written: Str, is_money: Bool) -> Token {
  if written.split('"').list() is ["", text, ""] { return :value("texto", text) }

  money = written.strip_prefix("-R$").map(rest => rest.trim_start())
    else written.strip_prefix("R$").map(rest => rest.trim_start().trim_prefix("-"))
  number = written.trim_prefix("-")
  kind = match money {
    some(figure) if is_whole(figure) or is_decimal(figure) => "valor"
    some(figure) if is_code(figure) => "valor inválido"
    none if is_whole(number) => "inteiro"
    none if is_decimal(number) => "número"
    none if is_code(number) => "código"
    _ if is_money => "valor inválido"
    else => "texto"
  }

  :value(kind, written)
}

// The `value` that expand gives for a token.
pub fn lifted(kind: Str, written: Str) -> Text {
  if kind is not "inteiro" | "número" | "valor" { return written }

  figure = Text.from_chars(written.char_list().filter(char => char is '0'..='9' | ','))
  (before, after) = figure.cut(',')
  (whole, places) = (before.trim_start_chars("0"), (after else "").trim_end_chars("0"))
  sign = if written.has('-') and whole + places != "" { "-" } else { "" }
  padded = places.pad_end(if kind == "valor" { 2 } else { 0 }, '0')
  "{sign}{whole.pad_start(1, '0')}.{padded}".trim_suffix(".")
}

pub fn tokenize(step: Str, row: Row) -> List<Token> {
  reader = Reader { chars: step.char_list(), row }
  var tokens = List<Token>(), at = 0
  while at < reader.chars.size {
    if reader.quoted_value(at) is some((text, end)) {
      tokens.push(:value("texto", text))
      at = end
    } else if reader.bare_value(at) is some((written, end)) {
      tokens.push(typed(written, reader.has(at, "R$") or reader.has(at, "-R$")))
      at = end
    } else if reader.is_one_of(at, " \t") {
      tokens.push(:wording(' '))
      while reader.is_one_of(at, " \t") { at += 1 }
    } else {
      tokens.push(:wording(reader.chars[at]))
      at += 1
    }
  }

  tokens
}

pub fn edit_distance<T: Equal>(first: [T], second: [T]) -> Int {
  var above = List.filled_by(second.size + 1, column => Int(column))
  for index, item in first {
    var row: List<Int> = [index + 1]
    for column, other in second {
      row.push(min(above[column] + Int(item != other), min(above[column + 1], row[column]) + 1))
    }

    above = row
  }

  above[second.size]
}

// Divided by ~. They include the bytes on either side of each range that the masks test for.
const fragments: List<Text> = (
  " ~ ~ ~\t~a~pagamento~ção~º~—~€~_~R~$~R$~R$ ~-~(~0~12~345~.000~,50~"
    + `.~,~/~:~"~"~'~“~”~\~|~<~>~<a>~<a>~<nº b>~<c>~@~[~z~{~9~+~;`
).split('~').map(part => copy part)

pub fn random_text(edit rng: random.Rng, max_fragments: Int) -> Text {
  var text = ""
  for _ in 0..rng.below(max_fragments + 1) { text.add(fragments[rng.below(fragments.size)]) }
  text.trim()
}

// One of each thing that a tokenizer tells apart. Ý ends with the same byte as ”.
const atoms: List<Text> =
  `a~ ~1~-~,~(~R$~$~"~'~“~”~\~<~>~<a>~Ý~💳`.split('~').map(part => copy part)

// Every step of up to four atoms that begins with one that `each` chooses.
pub fn short_steps() -> List<Text> {
  var steps: List<Text> = [atoms[each(0..atoms.size)]], longest = copy steps
  for _ in 0..3 {
    longest = longest.flat_map(start => atoms.map(atom => start + atom))
    steps.extend(longest)
  }

  steps.filter(step => step == step.trim())
}
