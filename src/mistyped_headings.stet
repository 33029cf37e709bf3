// Guesses whether a line of a description was meant as a heading. The likelier it is to be prose,
// the more has to follow it before its file is refused.
import text_search
import unicode

// When the line gets its file refused.
pub type Refusal =
  | at_once
  | if_step_follows  // Anywhere before the next heading.
  | if_step_is_next

// The first guess that fits decides. An inner description is a scenario's, a background's or a
// table's. It's held to more than a feature's or a rule's, which may list their scenarios in prose.
pub fn refusal_of(line: Str, is_inner: Bool) -> Refusal? {
  if is_sentence(line) { return none }

  // `Regra 2: atual`, in any description.
  if is_rule_with_slips(line) { return :at_once }

  // `Cenário Pix agendado`, only in an inner description.
  folded = text_search.fold(line)
  if is_inner and first_words.any(word => folded.starts_with(word)) { return :at_once }

  // `Cenário 1: Pix`. In an inner description, that leaves just lines such as `do Cenário:`.
  if is_keyword_with_slips(folded) { return :if_step_follows }

  // `Cenário de teste: Pix`. In an inner description, no such line is left.
  if usual_keywords.any(keyword => folded.starts_with(keyword)) { return :if_step_is_next }

  none
}

// The keywords of the headings above steps, in lower case and without accents.
const usual_keywords: [Str] = ["cenario", "esquema do cenario"]

const keywords = usual_keywords + [
  "delineacao do cenario",
  "exemplo",
  "contexto",
  "fundo",
  "cenario de fundo",
  "scenario",
  "scenario outline",
  "example",
  "background",
]

const first_words = keywords.map(keyword => copy keyword.cut(' ').0)
const short_keywords = keywords.map(keyword => without_prepositions(keyword))

fn without_prepositions(words: Str) -> Text {
  var kept = ""
  for word in words.words() {
    if word is "de" | "do" { continue }
    if not kept.is_empty() { kept.push(' ') }
    kept.add(word)
  }

  kept
}

fn is_sentence(line: Str) -> Bool {
  line.bytes.last() is some('.' | '!' | '?') and not line.has(':')
}

fn is_rule_with_slips(line: Str) -> Bool {
  (label, some(_)) = line.cut(':') else return false
  ["regra", "rule"].any(word => {
    label.bytes.first_items(word.size).equals_no_case_ascii(word)
      and not label[word.size..].chars.any(unicode.is_letter)
  })
}

// Whether the line would be a heading above steps, but for its case, its accents, a number, its
// colon, a plural, `de` and `do`, or being in English.
fn is_keyword_with_slips(folded: Str) -> Bool {
  rest = folded.trim_start_chars(ascii_set("abcdefghijklmnopqrstuvwxyz \t"))
  if rest.get(0) is some('.' | ',') { return false }  // It's part of a sentence.

  label = without_prepositions(folded[..folded.size - rest.size])
  singular = label.trim_suffix("s")
  short_keywords.any(keyword => keyword == singular)
}
