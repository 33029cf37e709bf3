// Finds the choices in a phrase, such as [o|a], and spells out its forms.
import ./phrase_syntax { Scanner }
import ./source { Source, Span, composed }
import ./templates

const max_forms = 1000

pub table Flaw    | message: Str {
  unclosed        | "a choice is never closed"
  holds_brackets  | "a choice can't hold brackets"
  inside_brackets | "a choice can't be inside brackets"
  too_many_forms  | "the choices give more than 1,000 forms"
}

// These are parts of the phrase. `whole` includes the brackets.
pub data Choice { whole: Span, options: List<Span> }

// A bracket that hasn't been closed yet, and the bars that belong to it.
data Bracket { start: Size, bars: List<Size> = [] }

pub fn find(phrase: Str) -> List<Choice> {
  var choices = List<Choice>()
  if not phrase.has('|') { return choices }

  source = Source(phrase)
  var scanner = Scanner(source), open = List<Bracket>()
  var at: Size = 0, last_opened: Size = 0
  while at < phrase.size {
    match phrase[at] {
      '[' => {
        open.push(Bracket { start: at })
        last_opened = at
      }
      '|' => if edit open.last() is some(bracket) { bracket.bars.push(at) }
      ']' => if open.pop() is some(bracket) {
        if not bracket.bars.is_empty() {
          if last_opened != bracket.start { fail Flaw.holds_brackets }
          choices.push(bracket.choice_up_to(at))
          if form_count(choices) > max_forms { fail Flaw.too_many_forms }
        } else if choices.last() is some(inner) and inner.whole.start > bracket.start {
          fail Flaw.inside_brackets
        }
      }
      else => {}
    }

    at = if is_apostrophe_after_choice(phrase, choices, at) { at + 1 } else { scanner.skip(at) }
  }

  if open.any(bracket => not bracket.bars.is_empty()) { fail Flaw.unclosed }
  choices
}

fn Bracket.choice_up_to(self, closer: Size) -> Choice {
  var options = List<Span>(), start = @start + 1
  for end in @bars + [closer] {
    options.push(Span { start, end })
    start = end + 1
  }

  Choice { whole: Span { start: @start, end: closer + 1 }, options }
}

fn form_count(choices: [Choice]) -> Int {
  var count = 1
  for choice in choices { count *= choice.options.size }
  count
}

// The one in [5|10]' follows a bracket here, but a word in every form, and so opens no quote.
fn is_apostrophe_after_choice(phrase: Str, choices: [Choice], at: Size) -> Bool {
  if phrase[at] != '\'' or choices.last()?.whole.end != at { return false }

  combinations(choices).all(options => {
    start = joined(phrase[..at + 1], choices, options)
    not templates.may_begin_value(Source(start), start.size - 1)
  })
}

// Every way to take one option from each choice, with the leftmost changing slowest.
pub fn combinations(choices: [Choice]) -> List<List<Span>> {
  var all: List<List<Span>> = [[]]
  for choice in choices {
    all = all.flat_map(taken => choice.options.map(option => taken + [option]))
  }

  all
}

// The form that has these options in place of the choices. An option may be just a letter's accent.
pub fn spell(phrase: Str, choices: [Choice], options: [Span]) -> Text {
  tidy(composed(joined(phrase, choices, options)))
}

fn joined(phrase: Str, choices: [Choice], options: [Span]) -> Text {
  var text = "", from: Size = 0
  for index, choice in choices {
    text.add(phrase[from..choice.whole.start])
    text.add(options[index].text_in(phrase))
    from = choice.whole.end
  }

  text + phrase[from..]
}

pub const blanks = ascii_set(" \t")

// Trims a form, and makes each run of blanks outside quotes one space.
pub fn tidy(form: Str) -> Text {
  text = form.trim_chars(blanks)
  if not text.has('\t') and not text.contains("  ") { return text }

  source = Source(text)
  var scanner = Scanner(source), tidied = "", from: Size = 0, at: Size = 0
  while at < text.size {
    if blanks.has(text[at]) {
      tidied.add("{text[from..at]} ")
      at = text.bytes.skip(at, blanks)
      from = at
    } else {
      at = scanner.skip(at)
    }
  }

  tidied + text[from..]
}
