// The plain matcher, which says what `check` and `expand` should print. It has no masks and no
// index: it tokenizes each step again for each row, and tries it against every form of every
// phrase. It's the model for agreement.tests, so it must not share code with the program.
import json
import ./plain { Token }
import ./samples { Sample }

fn phrase_tokens(phrase: Str) -> List<Token> {
  words = phrase.split(' ').map(word => {
    if word.starts_with(`{`) {
      List.filled(1, Token.value("slot", word))
    } else {
      plain.tokenize(word, [])
    }
  })

  words.join([Token.wording(' ')])
}

fn token_fits(step: Token, phrase: Token) -> Bool {
  match (step, phrase) {
    (:value("inteiro", _), :value("slot", `{número}` | `{código}`)) => true
    (:value(kind, _), :value("slot", slot)) => slot == "\{{kind}}"
    (:value(kind, written), :value(other, spelled)) =>
      kind == other and plain.lifted(kind, written) == plain.lifted(kind, spelled)
    else => step == phrase
  }
}

fn fits(step: [Token], phrase: [Token]) -> Bool {
  step.size == phrase.size and fitting_tokens(step, phrase) == step.size
}

fn fitting_tokens(step: [Token], phrase: [Token]) -> Int {
  List.filled_by(min(step.size, phrase.size), at => Int(token_fits(step[at], phrase[at]))).sum()
}

// Only the kinds of values count toward a suggestion.
fn without_spelling(token: Token) -> Token? {
  match token {
    :wording(_) => none
    :value("slot", _) => token
    :value(kind, _) => :value(kind, "")
  }
}

fn remoteness(step: [Token], phrase: [Token]) -> (Int, Int) {
  both = [step, phrase]
  chars = both.map(tokens => tokens.map(token => if token is :wording(char) { char } else { '•' }))
  values = both.map(tokens => tokens.filter_map(without_spelling))
  (plain.edit_distance(chars[0], chars[1]), -fitting_tokens(values[0], values[1]))
}

pub data Known { line: Int, text: Text, forms: List<KnownForm> }
pub data KnownForm { text: Text, options: List<Text>, tokens: List<Token> }

pub fn Known.of(line: Int, text: Str) -> Known { Known { line, text, forms: forms_of(text, []) } }

// In these tests every bracket is a choice's, and no phrase has a blank in quotes.
fn forms_of(phrase: Str, options: List<Text>) -> List<KnownForm> {
  if phrase.cut('[') is (before, some(rest)) and rest.cut(']') is (choice, some(after)) {
    return choice.split('|').list().flat_map(option => {
      forms_of(before + option + after, options + [copy option.trim()])
    })
  }

  text = phrase.words().list().join(" ")
  [KnownForm { text, options, tokens: phrase_tokens(text) }]
}

fn Known.first_fit(self, step: [Token]) -> KnownForm? {
  @forms.first_where(form => fits(step, form.tokens))
}

fn fitting_phrases(known: [Known], step: [Token]) -> List<Known> {
  known.filter(phrase => phrase.first_fit(step) is not none)
}

fn KnownForm.holes(self) -> List<Token> { @tokens.filter(token => token is :value(_, _)) }

fn Known.shown(self) -> Text { "p:{@line}: {@text}\n" }

fn shape_of(step: [Token]) -> Text {
  step
    .map(token => match token {
      :wording(char) => "{char}"
      :value(kind, _) => "\{{kind}}"
    })
    .join("")
}

fn problem_heading(step: [Token], known: [Known], fitting: [Known]) -> Text {
  shape = shape_of(step)
  if fitting.is_empty() {
    (phrase, form) = known
        .flat_map(owner => owner.forms.map(own => (copy owner, copy own)))
        .min_by(pair => remoteness(step, pair.1.tokens))
      else panic("there are phrases")
    shown = if phrase.text.has('[') { "  as {form.text}\n" } else { "" }
    "Unknown step: {shape}\n  nearest {phrase.shown()}{shown}"
  } else {
    "Ambiguous step: {shape}\n" + fitting.map(phrase => "  fits {phrase.shown()}").join("")
  }
}

fn shown_rows(lines: [Int]) -> Text {
  var shown = ""
  for line in lines {
    if not lines.has(line - 1) {
      shown.add(if shown.is_empty() { " {line}" } else { ", {line}" })
    } else if not lines.has(line + 1) {
      shown.add("-{line}")
    }
  }

  ["", ", with the row on line", ", with the rows on lines"][min(lines.size, 2)] + shown
}

pub fn expected_report(known: [Known], sample: Sample) -> Text {
  var problems = Map<Text, Map<Int, List<Int>>>(), unused = copy known, counts = [0; 3]
  var ambiguous_in_drafts = 0
  for block in sample.backgrounds + sample.outlines {
    for (line, step) in block.steps {
      for (row_line, row) in block.rows {
        tokens = plain.tokenize(step, row)
        fitting = fitting_phrases(known, tokens)
        is_draft = block.drafts.has(row_line)
        if not is_draft { counts[min(fitting.size, 2)] += 1 }
        if is_draft and fitting.size > 1 { ambiguous_in_drafts += 1 }
        unused.retain(phrase => not fitting.has(phrase))
        if fitting.size == 1 or (fitting.is_empty() and is_draft) { continue }

        edit places = problems.get_or_insert(problem_heading(tokens, known, fitting), Map())
        edit rows = places.get_or_insert(line, [])
        if not row.is_empty() { rows.push(row_line) }
      }
    }
  }

  var report = ""
  for (heading, places) in problems.into_list()
      .sorted_by(problem => problem.0.starts_with("Unknown")) {
    report.add(heading)
    for line, rows in places { report.add("  at f:{line}{shown_rows(rows)}\n") }
    report.add("\n")
  }

  if not unused.is_empty() {
    report.add("Unused phrases:\n{unused.map(phrase => "  {phrase.shown()}").join("")}\n")
  }

  drafts = sample.outlines.sum(outline => outline.drafts.size)
  scenarios = sample.outlines.sum(outline => outline.rows.size) - drafts
  report
    + "{scenarios.with_noun("scenario", "scenarios")} in 1 file. "
    + "Steps: {counts[1]} matched, {counts[0]} unknown, {counts[2]} ambiguous."
    + (if drafts == 0 { "" } else { " Drafts: {drafts}." })
    + if ambiguous_in_drafts == 0 {
      "\n"
    } else {
      " Ambiguous steps in drafts: {ambiguous_in_drafts}.\n"
    }
}

fn expect_plain_step(listed: json.Node, known: [Known], tokens: [Token]) {
  fitting = fitting_phrases(known, tokens)
  expect listed.at("wording").decode<Text>() == shape_of(tokens)
  expect listed.at("phrases").decode<List<Int>>() == fitting.map(phrase => phrase.line)
  expect listed.at("verdict").decode<Text>()
    == ["unknown", "matched", "ambiguous"][min(fitting.size, 2)]

  deciding = if fitting is [phrase] { phrase.first_fit(tokens) } else { none }
  if deciding is some(form) and fitting[0].text.has('[') {
    expect listed.at("choices").decode<List<Text>>() == form.options
  } else {
    expect not listed.at("choices").has_value()
  }

  listed_values = listed.at("values").decode<List<Map<Text, Text>>>()
  expect listed_values.map(value => Token.value(value["kind"], value["written"]))
    == tokens.filter(token => token is :value(_, _))
  for hole, value in listed_values {
    if deciding is some(form) and form.holes()[hole] == :value("slot", `{código}`) {
      expect value["value"] == value["written"]
    } else {
      expect value["value"] == plain.lifted(value["kind"], value["written"])
    }
  }
}

// `listed` is the whole output of `expand`.
pub fn expect_plain_listing(listed: Str, known: [Known], sample: Sample) {
  var lines = listed.lines().reversed()
  expect lines.size == sample.outlines.sum(outline => outline.rows.size)
  for outline in sample.outlines {
    steps = outline.inherited + outline.steps
    for (row_line, row) in outline.rows {
      scenario = json.parse(lines.pop() else panic("the lines were counted"))
      expect scenario.at("line").int() == row_line
      expect scenario.at("draft").has_value() == outline.drafts.has(row_line)
      expect scenario.at("steps").items().count() == steps.size
      for index, step in scenario.at("steps").items() {
        expect step.at("line").int() == steps[index].0
        own_row = if index < outline.inherited.size { row[..0] } else { row[..] }
        expect_plain_step(step, known, plain.tokenize(steps[index].1, own_row))
      }
    }
  }
}
