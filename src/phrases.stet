// The team's phrases, as they're written in their file.
import ./choices
import ./document { Document }
import ./figures { plain_kind }
import ./phrase_syntax { find_slot, slot_kinds, slot_names }
import ./source { Mistake, Source, Span }
import ./tables { Cell, Columns }
import ./templates { Template, hole_mark }
import ./tokens { Tokens }
import ./values { Kind, Value, Values }

// What a form takes at one of its holes. A value that it spells out, as in `o status 200`, is
// exact.
pub type Slot = of_kind(Kind) | exactly(kind: Kind, lifted: Text)

pub fn Slot.takes_kind(self, given: Kind) -> Bool {
  match self {
    :of_kind(kind) => given == kind or (given is :integer and kind is :decimal | :code)
    :exactly(kind, _) => given == kind
  }
}

spec fn Slot.takes(self, value: Value) -> Bool {
  @takes_kind(value.kind)
    and if self is :exactly(_, lifted) { value.lifted() returns _ and value.lifted() == lifted }
}

pub fn Slot.accepts(self, value: Value) -> Bool {
  claim result == @takes(value)

  if not @takes_kind(value.kind) { return false }
  if self is :exactly(_, lifted) { value.lifted() == lifted } else { true }
}

// Whatever the cells hold, a value that the step begins with R$ fills no slot but {valor}, and that
// one just if it's well formed.
pub proof fn money_only_fills_amounts(step: Tokens, row: [Cell], given: Values, hole: Size) {
  require step.has_values(row, given), hole < step.blanks.size, step.blanks[hole].is_money()

  spec written = tokens.filled(step.blanks[hole].parts, row)
  claim every kind in slot_kinds {
    Slot.of_kind(kind).takes(given.at(hole)) == (kind is :amount and plain_kind(written) is :amount)
  }
}

pub data Phrase { line: Int, text: Text }

// One way to say a phrase, which is what a step is compared with.
pub data Form {
  phrase: Size,
  options: List<Span>,  // The part of the phrase's text that it takes from each choice.
  text: Text,
  wording: List<u8> = [],
  slots: List<Slot> = [],
}

// The id of a phrase or a form is its position in its list.
pub type Phrases { pub readonly list: List<Phrase>, pub readonly forms: List<Form> }
  // The forms are in the order of their phrases.
  claim every later, form in @forms {
    form.phrase < @list.size and every earlier in 0..later { @forms[earlier].phrase <= form.phrase }
  }

// It spells out no value, so only the kinds of a step's values matter to it.
pub spec fn Form.goes_by_kinds(self) -> Bool {
  every slot in @slots { slot is :of_kind(_) }
}

pub spec fn Form.takes(self, values: Values) -> Bool {
  @slots.size == values.count() and every index, slot in @slots { slot.takes(values.at(index)) }
}

pub spec fn Form.fits(self, wording: [u8], values: Values) -> Bool {
  @wording == wording and @takes(values)
}

pub fn Form.accepts(self, values: Values) -> Bool {
  claim result == @takes(values)

  if @slots.size != values.count() { return false }
  for index, slot in @slots {
    if not slot.accepts(values.at(index)) { return false }
  }

  true
}

// Reads a phrase from each line, apart from blank ones and comments.
pub fn parse(file: [u8]) -> Phrases {
  document = Document.of(file)
  var phrases = Phrases { list: [], forms: [] }
  document.each_line((number, line) => {
    text = line.text_in(document.bytes)
    if text[0] != '#' { phrases.add(text, number) }
  })

  phrases
}

fn Phrases.add(edit self, text: Str, line: Int) {
  found = choices.find(text) catch flaw { fail Mistake { line, message: flaw.message } }
  phrase = @list.size
  @list.push(Phrase { line, text })

  // A form that repeats an earlier one is never listed or suggested, and decides no match.
  var seen = Set<Text>()
  for options in choices.combinations(found) {
    spelled = choices.spell(text, found, options)
    if spelled.is_empty() {
      fail Mistake { line, message: "the choices give an empty form" }
    }

    if not seen.add(spelled) { continue }

    var form = Form { phrase, options, text: spelled }
    form.read(Source(spelled), line) catch mistake {
      // Without choices there's only one form, so a refusal needn't show it.
      if found.is_empty() { fail mistake }
      fail Mistake { line, message: "{mistake.message} (in the form: {spelled})" }
    }

    @forms.push(form)
  }
}

fn Form.read(edit self, source: Source, number: Int) {
  if phrase_syntax.has_slot_in_quotes(source) {
    message = `a slot can't be inside quotes; write {texto}, which includes them`
    fail Mistake { line: number, message }
  }

  var rest = source.whole()
  while find_slot(source, rest) is some(slot) {
    before = Span { start: rest.start, end: slot.start }
    rest.start = slot.end
    if ends_with_currency(source.slice(before)) {
      fail Mistake { line: number, message: `leave out R$, and write {valor}, which includes it` }
    }

    @add_fixed_text(source, before)
    @add_slot(source.slice(slot), number)
    if phrase_syntax.is_apostrophe_after_number(source.text, rest.start) {
      @wording.push('\'')
      rest.start += 1
    }
  }

  @add_fixed_text(source, rest)
}

// It asks the tokenizer, so that they agree on what's a currency.
fn ends_with_currency(text: Str) -> Bool {
  text.trim_end().ends_with("R$") and values_in("{text}1").kinds().last() == :amount
}

fn values_in(step: Str) -> Values {
  source = Source(step)
  var template = Template(), values = Values()
  template.reduce(source, source.whole(), Columns.empty())
  template.fill(source, [], edit values)
  values
}

// The text between slots is reduced just as a step is.
fn Form.add_fixed_text(edit self, source: Source, text: Span) {
  proved require templates.can_end_at(source, text.end)

  var template = Template(), values = Values()
  template.reduce(source, text, Columns.empty())
  template.fill(source, [], edit values)
  @wording.extend(template.wording)
  for value in values.list() { @slots.push(:exactly(value.kind, value.lifted())) }
}

fn Form.add_slot(edit self, written: Str, line: Int) {
  kind = phrase_syntax.last_slot(written)
    else fail Mistake { line, message: "{written} isn't one of the slots {slot_names.join(" ")}" }

  @wording.push(hole_mark)
  @slots.push(:of_kind(kind))
}
