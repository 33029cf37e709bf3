// Tells a phrase's slots and quotes from the rest of its text.
import ./source { Source, Span }
import ./templates
import ./values { Kind }

pub const slot_kinds: [Kind] = [:text, :integer, :decimal, :amount, :code]

// As they're written, in the same order.
pub const slot_names = slot_kinds.map(kind => "\{{kind.label}}")

// The kind of the slot that a text ends with.
pub fn last_slot(text: [u8]) -> Kind? {
  slot_kinds[try slot_names.find_where(name => text.ends_with(name))]
}

// In a step, the apostrophe of {inteiro}' follows a digit, and so opens no quote.
pub fn is_apostrophe_after_number(text: [u8], at: Size) -> Bool {
  text.get(at) == '\'' and last_slot(text[..at]) is some(kind) and kind is not :text
}

// Finds the first pair of braces that has no other brace between them.
pub fn find_slot(source: Source, rest: Span) -> Span? {
  claim if result is some(slot) { source.text.get(slot.start) == '{' }

  var start: Size? = none
  for at in rest.start..rest.end {
    invariant if start is some(open) { source.text.get(open) == '{' }

    if source.text[at] == '{' { start = at }
    if source.text[at] == '}' and start is some(open) { return Span { start: open, end: at + 1 } }
  }

  none
}

// Goes through a phrase or a form from left to right, passing over what's in quotes.
pub type Scanner { source: read Source, may_close: [Bool; 3] = [true; 3] }

pub fn Scanner.new(source: Source) -> Scanner { Scanner { source } }

// Returns the end of the quoted text that begins at `at`, or else of that one byte.
pub fn Scanner.skip(edit self, at: Size) -> Size {
  if is_apostrophe_after_number(@source.text, at) { return at + 1 }
  templates.quoted_end(@source, at, edit @may_close) else (at + 1)
}

pub fn has_slot_in_quotes(form: Source) -> Bool {
  var scanner = Scanner(form), at: Size = 0
  loop {
    start = form.find(at, form.text.size, block => block.stops)
    if start == form.text.size { return false }

    // {texto}'de {inteiro}' is let through, and both of its apostrophes are then wording.
    is_let_through = form.text.bytes[..start + 1].ends_with("}'")
    at = if is_let_through { start + 1 } else { scanner.skip(start) }
    if find_slot(form, Span { start, end: at }) is not none { return true }
  }
}
