// Compares whole reports and listings with a plain matcher's. That has no masks and no index: it
// tokenizes each step again for each row, and tries it against every form of every phrase.
import json
import random
import ./catalog { Catalog }
import ./survey { Surveyor }
import ./gherkin { Feature }
import ./listing
import ./document { Document }
import ./samples { Block, Sample }
import ./plain { Token }
import ./shortcuts { Matcher, Shortcuts }

// There are so few words that steps often fit phrases, and cells often spell their wording.
const phrase_words = [`pago`, `é`, `{texto}`, `{inteiro}`, `{número}`, `{valor}`, `{código}`, `2`]
const step_words = [`pago`, `é`, `"pago"`, `2`, `2,5`, `R$ 2`, `<a>`, `<b>`, `"<a>"`, `R$ <b>`]
const cells = [`pago`, `é 2`, "", `2`, `3`, `2,5`, `R$ 2`, `1.5`, `<b>`, `" é "`]

fn pick(edit rng: random.Rng, words: [Str], max_words: Int) -> Text {
  List.filled_by(1 + rng.below(max_words), _ => words[rng.below(words.size)]).join(" ")
}

fn phrase_tokens(phrase: Str) -> List<Token> {
  words = phrase.split(' ').map(word => {
    if word.starts_with(`{`) {
      List.filled(1, Token.value("slot", word))
    } else {
      plain.tokenize(word, [])
    }
  })

  words.join([Token.wording(' ')])
}

fn token_fits(step: Token, phrase: Token) -> Bool {
  match (step, phrase) {
    (:value("inteiro", _), :value("slot", `{número}` | `{código}`)) => true
    (:value(kind, _), :value("slot", slot)) => slot == "\{{kind}}"
    (:value(kind, written), :value(other, spelled)) =>
      kind == other and plain.lifted(kind, written) == plain.lifted(kind, spelled)
    else => step == phrase
  }
}

fn fits(step: [Token], phrase: [Token]) -> Bool {
  step.size == phrase.size and fitting_tokens(step, phrase) == step.size
}

fn fitting_tokens(step: [Token], phrase: [Token]) -> Int {
  List.filled_by(min(step.size, phrase.size), at => Int(token_fits(step[at], phrase[at]))).sum()
}

// Only the kinds of values count toward a suggestion.
fn without_spelling(token: Token) -> Token? {
  match token {
    :wording(_) => none
    :value("slot", _) => token
    :value(kind, _) => :value(kind, "")
  }
}

fn remoteness(step: [Token], phrase: [Token]) -> (Int, Int) {
  both = [step, phrase]
  chars = both.map(tokens => tokens.map(token => if token is :wording(char) { char } else { '•' }))
  values = both.map(tokens => tokens.filter_map(without_spelling))
  (plain.edit_distance(chars[0], chars[1]), -fitting_tokens(values[0], values[1]))
}

data Known { line: Int, text: Text, forms: List<KnownForm> }
data KnownForm { text: Text, options: List<Text>, tokens: List<Token> }

fn Known.of(line: Int, text: Str) -> Known { Known { line, text, forms: forms_of(text, []) } }

// In these tests every bracket is a choice's, and no phrase has a blank in quotes.
fn forms_of(phrase: Str, options: List<Text>) -> List<KnownForm> {
  if phrase.cut('[') is (before, some(rest)) and rest.cut(']') is (choice, some(after)) {
    return choice.split('|').list().flat_map(option => {
      forms_of(before + option + after, options + [copy option.trim()])
    })
  }

  text = phrase.words().list().join(" ")
  [KnownForm { text, options, tokens: phrase_tokens(text) }]
}

fn Known.first_fit(self, step: [Token]) -> KnownForm? {
  @forms.first_where(form => fits(step, form.tokens))
}

fn KnownForm.holes(self) -> List<Token> { @tokens.filter(token => token is :value(_, _)) }

fn Known.shown(self) -> Text { "p:{@line}: {@text}\n" }

fn shape_of(step: [Token]) -> Text {
  step
    .map(token => match token {
      :wording(char) => "{char}"
      :value(kind, _) => "\{{kind}}"
    })
    .join("")
}

fn problem_heading(step: [Token], known: [Known], fitting: [Known]) -> Text {
  shape = shape_of(step)
  if fitting.is_empty() {
    (phrase, form) = known
        .flat_map(owner => owner.forms.map(own => (copy owner, copy own)))
        .min_by(pair => remoteness(step, pair.1.tokens))
      else panic("there are phrases")
    shown = if phrase.text.has('[') { "  as {form.text}\n" } else { "" }
    "Unknown step: {shape}\n  nearest {phrase.shown()}{shown}"
  } else {
    "Ambiguous step: {shape}\n" + fitting.map(phrase => "  fits {phrase.shown()}").join("")
  }
}

// One outline, whose steps begin on line 3. Its rows are on every other line, so they form no
// ranges.
data Suite { known: List<Known>, steps: List<Text>, rows: List<List<(Text, Text)>> }

fn Suite.random(edit rng: random.Rng) -> Suite {
  Suite {
    known: List.filled_by(
      1 + rng.below(25),
      at => Known.of(at + 1, pick(edit rng, phrase_words, 2)),
    ),
    steps: List.filled_by(rng.below(8), _ => pick(edit rng, step_words, 2)),
    rows: List.filled_by(2 + rng.below(4), _ => {
      ["a", "b"].map(name => (copy name, pick(edit rng, cells, 1)))
    }),
  }
}

fn Suite.sample(self) -> Sample {
  var sample = Sample {}, outline = Block {}
  _ = sample.add("Funcionalidade:")
  _ = sample.add("Esquema do Cenário:")
  for step in @steps { outline.steps.push((sample.add("Dado {step}"), step)) }
  _ = sample.add("Exemplos:")
  _ = sample.add("| a | b |")
  for row in @rows {
    outline.rows.push((sample.add("| {row[0].1} | {row[1].1} |"), row))
    _ = sample.add("")
  }

  sample.outlines.push(outline)
  sample
}

fn fitting_phrases(known: [Known], step: [Token]) -> List<Known> {
  known.filter(phrase => phrase.first_fit(step) is not none)
}

fn shown_rows(lines: [Int]) -> Text {
  var shown = ""
  for line in lines {
    if not lines.has(line - 1) {
      shown.add(if shown.is_empty() { " {line}" } else { ", {line}" })
    } else if not lines.has(line + 1) {
      shown.add("-{line}")
    }
  }

  ["", ", with the row on line", ", with the rows on lines"][min(lines.size, 2)] + shown
}

fn expected_report(known: [Known], sample: Sample) -> Text {
  var problems = Map<Text, Map<Int, List<Int>>>(), unused = copy known, counts = [0; 3]
  var ambiguous_in_drafts = 0
  for block in sample.backgrounds + sample.outlines {
    for (line, step) in block.steps {
      for (row_line, row) in block.rows {
        tokens = plain.tokenize(step, row)
        fitting = fitting_phrases(known, tokens)
        is_draft = block.drafts.has(row_line)
        if not is_draft { counts[min(fitting.size, 2)] += 1 }
        if is_draft and fitting.size > 1 { ambiguous_in_drafts += 1 }
        unused.retain(phrase => not fitting.has(phrase))
        if fitting.size == 1 or (fitting.is_empty() and is_draft) { continue }

        edit places = problems.get_or_insert(problem_heading(tokens, known, fitting), Map())
        edit rows = places.get_or_insert(line, [])
        if not row.is_empty() { rows.push(row_line) }
      }
    }
  }

  var report = ""
  for (heading, places) in problems.into_list()
      .sorted_by(problem => problem.0.starts_with("Unknown")) {
    report.add(heading)
    for line, rows in places { report.add("  at f:{line}{shown_rows(rows)}\n") }
    report.add("\n")
  }

  if not unused.is_empty() {
    report.add("Unused phrases:\n{unused.map(phrase => "  {phrase.shown()}").join("")}\n")
  }

  drafts = sample.outlines.sum(outline => outline.drafts.size)
  scenarios = sample.outlines.sum(outline => outline.rows.size) - drafts
  report
    + "{scenarios.with_noun("scenario", "scenarios")} in 1 file. "
    + "Steps: {counts[1]} matched, {counts[0]} unknown, {counts[2]} ambiguous."
    + (if drafts == 0 { "" } else { " Drafts: {drafts}." })
    + if ambiguous_in_drafts == 0 {
      "\n"
    } else {
      " Ambiguous steps in drafts: {ambiguous_in_drafts}.\n"
    }
}

fn reported(catalog: Catalog, document: Document) -> Text {
  (shortcuts, finder) = (Shortcuts(catalog), Finder(catalog.phrases.forms))
  var surveyor = Surveyor(shortcuts), found = Findings(catalog.phrases.list.size)
  found.add(0, surveyor.survey(document.bytes, Feature.of(document)))
  found.mark_used(surveyor.is_used)

  files: List<Text> = ["f"]
  report = Report { phrases: catalog.phrases, phrase_file: "p", files, findings: found, finder }
  (report.part(report.order()) + report.ending(0)).utf8_lossy()
}

test "rows on neighboring lines are shown as a range" {
  document = Document.of(
    "Funcionalidade:\nCenário:\nE <a>\nExemplos:\n|a|\n|1|\n|1|\n|1|\n|a|\n|1|\n\n|1|\n|1|"
  )
  expect reported(Catalog(phrases.parse("")), document)
    .contains("with the rows on lines 6-8, 10, 12-13\n")
}

fn Suite.seeded(seed: u32) -> Suite {
  var rng = random.new(seed)
  Suite.random(edit rng)
}

fn expect_plain_step(listed: json.Node, known: [Known], tokens: [Token]) {
  fitting = fitting_phrases(known, tokens)
  expect listed.at("wording").decode<Text>() == shape_of(tokens)
  expect listed.at("phrases").decode<List<Int>>() == fitting.map(phrase => phrase.line)
  expect listed.at("verdict").decode<Text>()
    == ["unknown", "matched", "ambiguous"][min(fitting.size, 2)]

  deciding = if fitting is [phrase] { phrase.first_fit(tokens) } else { none }
  if deciding is some(form) and fitting[0].text.has('[') {
    expect listed.at("choices").decode<List<Text>>() == form.options
  } else {
    expect not listed.at("choices").has_value()
  }

  listed_values = listed.at("values").decode<List<Map<Text, Text>>>()
  expect listed_values.map(value => Token.value(value["kind"], value["written"]))
    == tokens.filter(token => token is :value(_, _))
  for hole, value in listed_values {
    if deciding is some(form) and form.holes()[hole] == :value("slot", `{código}`) {
      expect value["value"] == value["written"]
    } else {
      expect value["value"] == plain.lifted(value["kind"], value["written"])
    }
  }
}

fn expect_plain_answers_for(known: [Known], sample: Sample) {
  catalog = Catalog(phrases.parse(known.map(phrase => phrase.text).join("\n")))
  document = Document.of(sample.text)
  feature = Feature.of(document)
  expect reported(catalog, document) == expected_report(known, sample)

  shortcuts = Shortcuts(catalog)
  var matcher = Matcher(shortcuts), out = List<u8>()
  listing.add_lines(edit matcher, "f", document.bytes, feature, edit out, (edit _out) => {})
  listed = out.utf8_lossy()
  var lines = listed.lines().reversed()
  expect lines.size == sample.outlines.sum(outline => outline.rows.size)
  for outline in sample.outlines {
    steps = outline.inherited + outline.steps
    for (row_line, row) in outline.rows {
      scenario = json.parse(lines.pop() else panic("the lines were counted"))
      expect scenario.at("line").int() == row_line
      expect scenario.at("draft").has_value() == outline.drafts.has(row_line)
      expect scenario.at("steps").items().count() == steps.size
      for index, step in scenario.at("steps").items() {
        expect step.at("line").int() == steps[index].0
        own_row = if index < outline.inherited.size { row[..0] } else { row[..] }
        expect_plain_step(step, known, plain.tokenize(steps[index].1, own_row))
      }
    }
  }
}

fn expect_plain_answers(suite: Suite) { expect_plain_answers_for(suite.known, suite.sample()) }

test "both commands give the plain matcher's answers" (seed: u32) {
  expect_plain_answers(Suite.seeded(seed))
}

test "a suggestion doesn't depend on which of a group's steps comes first" {
  expect_plain_answers(Suite.seeded(18))
}

test "they do when each column has one kind, so that rows are judged together" (seed: u32) {
  var suite = Suite.seeded(seed), rng = random.new(seed)
  alike = [["2", "3"], ["2,5", "-0,5"], ["R$ 2", "R$ 3"], ["1.5", "1/2"], ["pago", `" é "`]]
  for column in 0..2 {
    choices = alike[rng.below(alike.size)]
    for edit row in suite.rows { row[column].1 = choices[rng.below(2)] }
  }

  expect_plain_answers(suite)
}

test "they do on a whole feature, with backgrounds, rules, drafts and several tables" (seed: u32) {
  var rng = random.new(seed)
  expect_plain_answers_for(Suite.seeded(seed).known, Sample.random(edit rng))
}

test "they do whichever slots an integer fills, and however it's written" (seed: u32) {
  var rng = random.new(seed)
  slots = [`{código}`, `{código}`, `{inteiro}`, `{número}`, `{texto}`, `7`]
  values = [`007`, `1.234`, `-0`, `<a>`, `<a>`, `0<a>`, `-<a>`, `"<a>"`]
  for _ in 0..20 {
    // A cell of another kind, or one with a quote, changes how the whole table is written out.
    integers = ["007", "1.234", "-05", samples.one_of(edit rng, ["0", "0042-7"])]
    other = samples.one_of(edit rng, ["é", `"é"`])
    expect_plain_answers(Suite {
      known: List.filled_by(6, at => Known.of(at + 1, pick(edit rng, slots, 2))),
      steps: List.filled_by(6, _ => pick(edit rng, values, 2)),
      rows: List.filled_by(3, _ => [("a", integers[rng.below(4)]), ("b", other)]),
    })
  }
}

// Its forms often repeat, or share a wording and overlap. None is empty.
fn phrase_with_choices(edit rng: random.Rng, words: [Str]) -> Text {
  var parts = List.filled_by(1 + rng.below(2), part => {
    options = List.filled_by(1 + rng.below(3), _ => {
      option = if part > 0 and rng.below(2) == 0 {
        ""
      } else {
        pick(edit rng, words, 1 + rng.below(2))
      }

      option.replace(" ", samples.one_of(edit rng, [" ", "  "])) + " ".repeat(rng.below(2))
    })

    if options is [only] { copy only } else { "[{options.join("|")}]" }
  })

  rng.shuffle(edit parts)
  parts.join(" ").trim()
}

fn known_with_choices(edit rng: random.Rng, words: [Str], most: Int) -> List<Known> {
  List.filled_by(1 + rng.below(most), at => Known.of(at + 1, phrase_with_choices(edit rng, words)))
}

test "they do when phrases have choices" (seed: u32) {
  var rng = random.new(seed)
  known = known_with_choices(edit rng, phrase_words + [`"pago"`], 8)
  expect_plain_answers(Suite { ..Suite.random(edit rng), known })
  expect_plain_answers_for(known, Sample.random(edit rng))
}

test "they do when an integer fits several forms, and the first differs between rows" (seed: u32) {
  var rng = random.new(seed)
  for _ in 0..5 {
    expect_plain_answers(Suite {
      known: known_with_choices(edit rng, [`{código}`, `{inteiro}`, `{número}`, `7`, `8`], 2),
      steps: List.filled_by(4, _ => pick(edit rng, [`007`, `<a>`, `<b>`], 2)),
      rows: List.filled_by(3, _ => [
        ("a", samples.one_of(edit rng, ["007", "08", "1.234"])),
        ("b", samples.one_of(edit rng, ["07", "0042-7", "2,5"])),
      ]),
    })
  }
}

fn expect_plain_answers_with_column(name: Str, step: Str) {
  var sample = Sample {}, outline = Block {}
  for line in ["Funcionalidade:", "Cenário:"] { _ = sample.add(line) }
  outline.steps.push((sample.add("E {step}"), step))
  for line in ["Exemplos:", "| {samples.escaped(name)} |"] { _ = sample.add(line) }
  outline.rows.push((sample.add("| 2 |"), [(name, "2")]))
  sample.outlines.push(outline)
  expect_plain_answers_for(Suite.seeded(0).known, sample)
}

test "they do whatever a column is named" (seed: u32) {
  var rng = random.new(seed)
  for _ in 0..20 {
    name = plain.random_text(edit rng, 3)
    (left, right) = [("", ""), ("\"", "\""), ("'", "'"), ("“", "”")][rng.below(4)]
    around = List.filled_by(2, _ => plain.random_text(edit rng, 2))
    expect_plain_answers_with_column(name, "{left}{around[0]}<{name}>{around[1]}{right}")
  }
}

test "a name may have an angle bracket, an escape or a quote" {
  name = each("saldo > 0", ">a", "<a>", "a|b", `a\b`, `tela 15"`)
  expect_plain_answers_with_column(name, each("pago <{name}>", "pago \"<{name}>\""))
}

test "a control character is replaced wherever it is in a long text" {
  (before, control) = ("a".repeat(each(0..40)), each("\u{1b}", "\u{7f}", "\u{9b}"))
  after = "ç".repeat(each(0, 9))
  var out = List<u8>()
  add_safely(edit out, before + control + after)
  expect out.utf8_lossy() == "{before}\u{fffd}{after}"
}
