// Compares the whole output of `check` and `expand` with the plain matcher's, on generated suites.
import random
import ./catalog { Catalog }
import ./document { Document }
import ./gherkin { Feature }
import ./listing
import ./phrases
import ./plain
import ./plain_matcher { Known, expect_plain_listing, expected_report }
import ./report { reported }
import ./samples { Block, Sample }
import ./shortcuts { Matcher, Shortcuts }

// There are so few words that steps often fit phrases, and cells often spell their wording.
const phrase_words = [`pago`, `é`, `{texto}`, `{inteiro}`, `{número}`, `{valor}`, `{código}`, `2`]
const step_words = [`pago`, `é`, `"pago"`, `2`, `2,5`, `R$ 2`, `<a>`, `<b>`, `"<a>"`, `R$ <b>`]
const cells = [`pago`, `é 2`, "", `2`, `3`, `2,5`, `R$ 2`, `1.5`, `<b>`, `" é "`]

fn pick(edit rng: random.Rng, words: [Str], max_words: Int) -> Text {
  List.filled_by(1 + rng.below(max_words), _ => words[rng.below(words.size)]).join(" ")
}

// One outline, whose steps begin on line 3. Its rows are on every other line, so they form no
// ranges.
data Suite { known: List<Known>, steps: List<Text>, rows: List<List<(Text, Text)>> }

fn Suite.random(edit rng: random.Rng) -> Suite {
  Suite {
    known: List.filled_by(
      1 + rng.below(25),
      at => Known.of(at + 1, pick(edit rng, phrase_words, 2)),
    ),
    steps: List.filled_by(rng.below(8), _ => pick(edit rng, step_words, 2)),
    rows: List.filled_by(2 + rng.below(4), _ => {
      ["a", "b"].map(name => (copy name, pick(edit rng, cells, 1)))
    }),
  }
}

fn Suite.sample(self) -> Sample {
  var sample = Sample {}, outline = Block {}
  _ = sample.add("Funcionalidade:")
  _ = sample.add("Esquema do Cenário:")
  for step in @steps { outline.steps.push((sample.add("Dado {step}"), step)) }
  _ = sample.add("Exemplos:")
  _ = sample.add("| a | b |")
  for row in @rows {
    outline.rows.push((sample.add("| {row[0].1} | {row[1].1} |"), row))
    _ = sample.add("")
  }

  sample.outlines.push(outline)
  sample
}

fn Suite.seeded(seed: u32) -> Suite {
  var rng = random.new(seed)
  Suite.random(edit rng)
}

fn expect_plain_answers_for(known: [Known], sample: Sample) {
  catalog = Catalog(phrases.parse(known.map(phrase => phrase.text).join("\n")))
  document = Document.of(sample.text)
  feature = Feature.of(document)
  expect reported(catalog, document) == expected_report(known, sample)

  shortcuts = Shortcuts(catalog)
  var matcher = Matcher(shortcuts), out = List<u8>()
  listing.add_lines(edit matcher, "f", document.bytes, feature, edit out, (edit _out) => {})
  expect_plain_listing(out.utf8_lossy(), known, sample)
}

fn expect_plain_answers(suite: Suite) { expect_plain_answers_for(suite.known, suite.sample()) }

test "both commands give the plain matcher's answers" (seed: u32) {
  expect_plain_answers(Suite.seeded(seed))
}

test "a suggestion doesn't depend on which of a group's steps comes first" {
  expect_plain_answers(Suite.seeded(18))
}

test "the plain matcher agrees when columns of one kind let rows be judged together" (seed: u32) {
  var suite = Suite.seeded(seed), rng = random.new(seed)
  alike = [["2", "3"], ["2,5", "-0,5"], ["R$ 2", "R$ 3"], ["1.5", "1/2"], ["pago", `" é "`]]
  for column in 0..2 {
    choices = alike[rng.below(alike.size)]
    for edit row in suite.rows { row[column].1 = choices[rng.below(2)] }
  }

  expect_plain_answers(suite)
}

test "the plain matcher agrees on backgrounds, rules, drafts and several tables" (seed: u32) {
  var rng = random.new(seed)
  expect_plain_answers_for(Suite.seeded(seed).known, Sample.random(edit rng))
}

test "the plain matcher agrees on an integer in any slot, however it's written" (seed: u32) {
  var rng = random.new(seed)
  slots = [`{código}`, `{código}`, `{inteiro}`, `{número}`, `{texto}`, `7`]
  values = [`007`, `1.234`, `-0`, `<a>`, `<a>`, `0<a>`, `-<a>`, `"<a>"`]
  for _ in 0..20 {
    // A cell of another kind, or one with a quote, changes how the whole table is written out.
    integers = ["007", "1.234", "-05", samples.one_of(edit rng, ["0", "0042-7"])]
    other = samples.one_of(edit rng, ["é", `"é"`])
    expect_plain_answers(Suite {
      known: List.filled_by(6, at => Known.of(at + 1, pick(edit rng, slots, 2))),
      steps: List.filled_by(6, _ => pick(edit rng, values, 2)),
      rows: List.filled_by(3, _ => [("a", integers[rng.below(4)]), ("b", other)]),
    })
  }
}

// Its forms often repeat, or share a wording and overlap. None is empty.
fn phrase_with_choices(edit rng: random.Rng, words: [Str]) -> Text {
  var parts = List.filled_by(1 + rng.below(2), part => {
    options = List.filled_by(1 + rng.below(3), _ => {
      option = if part > 0 and rng.below(2) == 0 {
        ""
      } else {
        pick(edit rng, words, 1 + rng.below(2))
      }

      option.replace(" ", samples.one_of(edit rng, [" ", "  "])) + " ".repeat(rng.below(2))
    })

    if options is [only] { copy only } else { "[{options.join("|")}]" }
  })

  rng.shuffle(edit parts)
  parts.join(" ").trim()
}

fn known_with_choices(edit rng: random.Rng, words: [Str], most: Int) -> List<Known> {
  List.filled_by(1 + rng.below(most), at => Known.of(at + 1, phrase_with_choices(edit rng, words)))
}

test "the plain matcher agrees when phrases have choices" (seed: u32) {
  var rng = random.new(seed)
  known = known_with_choices(edit rng, phrase_words + [`"pago"`], 8)
  expect_plain_answers(Suite { ..Suite.random(edit rng), known })
  expect_plain_answers_for(known, Sample.random(edit rng))
}

test "the plain matcher agrees when the first form that fits differs between rows" (seed: u32) {
  var rng = random.new(seed)
  for _ in 0..5 {
    expect_plain_answers(Suite {
      known: known_with_choices(edit rng, [`{código}`, `{inteiro}`, `{número}`, `7`, `8`], 2),
      steps: List.filled_by(4, _ => pick(edit rng, [`007`, `<a>`, `<b>`], 2)),
      rows: List.filled_by(3, _ => [
        ("a", samples.one_of(edit rng, ["007", "08", "1.234"])),
        ("b", samples.one_of(edit rng, ["07", "0042-7", "2,5"])),
      ]),
    })
  }
}

fn expect_plain_answers_with_column(name: Str, step: Str) {
  var sample = Sample {}, outline = Block {}
  for line in ["Funcionalidade:", "Cenário:"] { _ = sample.add(line) }
  outline.steps.push((sample.add("E {step}"), step))
  for line in ["Exemplos:", "| {samples.escaped(name)} |"] { _ = sample.add(line) }
  outline.rows.push((sample.add("| 2 |"), [(name, "2")]))
  sample.outlines.push(outline)
  expect_plain_answers_for(Suite.seeded(0).known, sample)
}

test "the plain matcher agrees whatever a column is named" (seed: u32) {
  var rng = random.new(seed)
  for _ in 0..20 {
    name = plain.random_text(edit rng, 3)
    (left, right) = [("", ""), ("\"", "\""), ("'", "'"), ("“", "”")][rng.below(4)]
    around = List.filled_by(2, _ => plain.random_text(edit rng, 2))
    expect_plain_answers_with_column(name, "{left}{around[0]}<{name}>{around[1]}{right}")
  }
}

test "a column's name may have an angle bracket, an escape or a quote" {
  name = each("saldo > 0", ">a", "<a>", "a|b", `a\b`, `tela 15"`)
  expect_plain_answers_with_column(name, each("pago <{name}>", "pago \"<{name}>\""))
}
