// Compares whole reports and listings with a plain matcher's. That has no masks and no index: it
// tokenizes each step again for each row, and tries it against every phrase.
import json
import random
import ./catalog { Catalog }
import ./survey { Surveyor }
import ./gherkin { Feature }
import ./listing
import ./document { Document }
import ./plain { Token }
import ./shortcuts { Matcher, Shortcuts }

// There are so few words that steps often fit phrases, and cells often spell their wording.
const phrase_words = [`pago`, `é`, `{texto}`, `{inteiro}`, `{número}`, `{valor}`, `{código}`, `2`]
const step_words = [`pago`, `é`, `"pago"`, `2`, `2,5`, `R$ 2`, `<a>`, `<b>`, `"<a>"`, `R$ <b>`]
const cells = [`pago`, `é 2`, "", `2`, `3`, `2,5`, `R$ 2`, `1.5`, `<b>`, `" é "`]

fn pick(edit rng: random.Rng, words: [Str], max_words: Int) -> Text {
  List.filled_by(1 + rng.below(max_words), _ => words[rng.below(words.size)]).join(" ")
}

fn phrase_tokens(phrase: Str) -> List<Token> {
  words = phrase.split(' ').map(word => {
    if word.starts_with(`{`) {
      List.filled(1, Token.value("slot", word))
    } else {
      plain.tokenize(word, [])
    }
  })

  words.join([Token.wording(' ')])
}

fn token_fits(step: Token, phrase: Token) -> Bool {
  match (step, phrase) {
    (:value("inteiro", _), :value("slot", `{número}` | `{código}`)) => true
    (:value(kind, _), :value("slot", slot)) => slot == "\{{kind}}"
    else => step == phrase
  }
}

fn fits(step: [Token], phrase: [Token]) -> Bool {
  step.size == phrase.size and fitting_tokens(step, phrase) == step.size
}

fn fitting_tokens(step: [Token], phrase: [Token]) -> Int {
  List.filled_by(min(step.size, phrase.size), at => Int(token_fits(step[at], phrase[at]))).sum()
}

// Only the kinds of values count toward a suggestion.
fn without_spelling(token: Token) -> Token? {
  match token {
    :wording(_) => none
    :value("slot", _) => token
    :value(kind, _) => :value(kind, "")
  }
}

fn remoteness(step: [Token], phrase: [Token]) -> (Int, Int) {
  both = [step, phrase]
  chars = both.map(tokens => tokens.map(token => if token is :wording(char) { char } else { '•' }))
  values = both.map(tokens => tokens.filter_map(without_spelling))
  (plain.edit_distance(chars[0], chars[1]), -fitting_tokens(values[0], values[1]))
}

data Known { line: Int, text: Text, tokens: List<Token> }

fn Known.shown(self) -> Text { "p:{@line}: {@text}\n" }

fn problem_heading(step: [Token], known: [Known], fitting: [Known]) -> Text {
  shape = step
    .map(token => match token {
      :wording(char) => "{char}"
      :value(kind, _) => "\{{kind}}"
    })
    .join("")

  if fitting.is_empty() {
    nearest =
      known.min_by(phrase => remoteness(step, phrase.tokens)) else panic("there are phrases")
    "Unknown step: {shape}\n  nearest {nearest.shown()}"
  } else {
    "Ambiguous step: {shape}\n" + fitting.map(phrase => "  fits {phrase.shown()}").join("")
  }
}

// One outline, whose steps begin on line 3. Its rows are on every other line, so they form no
// ranges.
data Suite { known: List<Known>, steps: List<Text>, rows: List<List<(Text, Text)>> }

fn Suite.random(edit rng: random.Rng) -> Suite {
  Suite {
    known: List.filled_by(1 + rng.below(25), at => {
      phrase = pick(edit rng, phrase_words, 2)
      Known { line: at + 1, text: phrase, tokens: phrase_tokens(phrase) }
    }),
    steps: List.filled_by(rng.below(8), _ => pick(edit rng, step_words, 2)),
    rows: List.filled_by(2 + rng.below(4), _ => {
      ["a", "b"].map(name => (copy name, pick(edit rng, cells, 1)))
    }),
  }
}

fn Suite.feature_text(self) -> Text {
  steps = @steps.map(step => "Dado {step}\n").join("")
  rows = @rows.map(row => "| {row[0].1} | {row[1].1} |\n\n").join("")
  "Funcionalidade:\nEsquema do Cenário:\n{steps}Exemplos:\n| a | b |\n{rows}"
}

fn Suite.row_line(self, index: Int) -> Int { @steps.size + 5 + 2 * index }

fn Suite.fitting(self, step: [Token]) -> List<Known> {
  @known.filter(phrase => fits(step, phrase.tokens))
}

fn Suite.expected_report(self) -> Text {
  var problems = Map<Text, Map<Int, List<Text>>>(), unused = copy @known, counts = [0; 3]
  for step_index, step in @steps {
    for row_index, row in @rows {
      tokens = plain.tokenize(step, row)
      fitting = @fitting(tokens)
      counts[min(fitting.size, 2)] += 1
      unused.retain(phrase => not fitting.has(phrase))
      if fitting.size == 1 { continue }

      edit places = problems.get_or_insert(problem_heading(tokens, @known, fitting), Map())
      places.get_or_insert(step_index + 3, []).push("{@row_line(row_index)}")
    }
  }

  var report = ""
  for (heading, places) in problems.into_list()
      .sorted_by(problem => problem.0.starts_with("Unknown")) {
    report.add(heading)
    for line, rows in places {
      noun = if rows.size == 1 { "row on line" } else { "rows on lines" }
      report.add("  at f:{line}, with the {noun} {rows.join(", ")}\n")
    }

    report.add("\n")
  }

  if not unused.is_empty() {
    report.add("Unused phrases:\n{unused.map(phrase => "  {phrase.shown()}").join("")}\n")
  }

  report
    + "{@rows.size} scenarios in 1 file. "
    + "Steps: {counts[1]} matched, {counts[0]} unknown, {counts[2]} ambiguous.\n"
}

fn reported(catalog: Catalog, document: Document) -> Text {
  (shortcuts, finder) = (Shortcuts(catalog), Finder(catalog.phrases))
  var surveyor = Surveyor(shortcuts), found = Findings(catalog.phrases.size)
  found.add(0, surveyor.survey(document.bytes, Feature.of(document)))
  found.mark_used(surveyor.is_used)

  files: List<Text> = ["f"]
  report = Report { phrases: catalog.phrases, phrase_file: "p", files, findings: found, finder }
  (report.part(report.order()) + report.ending(0)).utf8_lossy()
}

test "rows on neighboring lines are shown as a range" {
  document = Document.of(
    "Funcionalidade:\nCenário:\nE <a>\nExemplos:\n|a|\n|1|\n|1|\n|1|\n|a|\n|1|\n\n|1|\n|1|"
  )
  expect reported(Catalog([]), document).contains("with the rows on lines 6-8, 10, 12-13\n")
}

fn Suite.seeded(seed: u32) -> Suite {
  var rng = random.new(seed)
  Suite.random(edit rng)
}

fn expect_plain_answers(suite: Suite) {
  catalog = Catalog(phrases.parse(suite.known.map(phrase => phrase.text).join("\n")))
  feature_text = suite.feature_text()
  document = Document.of(feature_text)
  feature = Feature.of(document)
  expect reported(catalog, document) == suite.expected_report()

  shortcuts = Shortcuts(catalog)
  var matcher = Matcher(shortcuts), out = List<u8>()
  listing.add_lines(edit matcher, "f", document.bytes, feature, edit out, (edit _out) => {})
  listed = out.utf8_lossy()
  lines = listed.lines()
  expect lines.size == suite.rows.size
  for row_index, row in suite.rows {
    scenario = json.parse(lines[row_index])
    expect scenario.at("line").int() == suite.row_line(row_index)
    expect scenario.at("steps").items().map(step => step.at("phrases").decode<List<Int>>())
      == suite.steps.map(
        step => suite.fitting(plain.tokenize(step, row)).map(phrase => phrase.line)
      )

    for index, step in scenario.at("steps").items() {
      listed_values = step.at("values").decode<List<Map<Text, Text>>>()
      expect listed_values.map(value => Token.value(value["kind"], value["written"]))
        == plain.tokenize(suite.steps[index], row).filter(token => token is :value(_, _))
    }
  }
}

test "both commands give the plain matcher's answers" (seed: u32) {
  expect_plain_answers(Suite.seeded(seed))
}

test "a suggestion doesn't depend on which of a group's steps comes first" {
  expect_plain_answers(Suite.seeded(18))
}

test "they do when each column has one kind, so that rows are judged together" (seed: u32) {
  var suite = Suite.seeded(seed), rng = random.new(seed)
  alike = [["2", "3"], ["2,5", "-0,5"], ["R$ 2", "R$ 3"], ["1.5", "1/2"], ["pago", `" é "`]]
  for column in 0..2 {
    choices = alike[rng.below(alike.size)]
    for edit row in suite.rows { row[column].1 = choices[rng.below(2)] }
  }

  expect_plain_answers(suite)
}
