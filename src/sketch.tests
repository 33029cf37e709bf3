import random
import ./document { Document }
import ./gherkin { Feature }
import ./kind_sets { first_kind }
import ./plain { Token }

// Returns a step's tokens in a row with the columns a and nº b, or none if the sketch is unsure.
fn sketched(before: Str, step: Str, cells: [Text]) -> List<Token>? {
  document = Document.of(
    "Funcionalidade:\nCenário:\nE a{before}\nE {step}\nE 1\"'”>\nExemplos:\n|a|nº b|\n|{cells.join("|")}|"
  )
  feature = Feature.of(document)
  var sketch = Sketch()
  sketch.cover(document.bytes, feature.steps, feature.outlines[0].steps)
  sketch.bind(
    feature.outlines[0].steps,
    feature.tables.header(document.bytes, feature.tables.list[0]),
  )
  if not sketch.is_uniform(1) { return none }

  var tokens = List<Token>()
  parts = sketch.wording(1).of(sketch.wordings).split(hole_mark).list()
  expect parts.size == sketch.holes(1).size() + 1
  for index, words in parts {
    if index > 0 {
      hole = sketch.holes(1).start + index - 1
      written = match sketch.filling(hole) {
        :quoted(text) => text.utf8_lossy().replace("<a>", cells[0]).replace("<nº b>", cells[1])
        :figure(text) => text.utf8_lossy()
        :cell(currency, column) => currency.utf8_lossy() + cells[column]
      }

      tokens.push(:value(first_kind(sketch.kinds[hole]).label, written))
    }

    for char in words.utf8_lossy().chars { tokens.push(:wording(char)) }
  }

  tokens
}

test "the sketch is sure of an ordinary step, of any length" {
  step = "a ".repeat(each(0, 20, 100)) + each(
    `pago R$ 1.234,5 a "Zé 2" em 12x (-3)`,
    `“<a>” e 'd'água' d'água às 10:30.`,
    "R$ <a>, R$<nº b> e <a>x",
  )

  expect sketched("", step, ["2,5", "1.5"]) == plain.tokenize(step, [("a", "2,5"), ("nº b", "1.5")])
}

test "when the sketch is sure of a step, it gives the plain tokenizer's tokens" (seed: u32) {
  var rng = random.new(seed)
  choices: List<Text> = ["1", "-2,5", "1.5", "R$ 3", "Ana", ""]
  for _ in 0..200 {
    before = plain.random_text(edit rng, 40)
    step = "{plain.random_text(edit rng, 1 + rng.below(16))}{["", "", "."][rng.below(3)]}"
    if step.is_empty() { continue }

    cells = List.filled_by(2, _ => copy choices[rng.below(choices.size)])
    if sketched(before, step, cells) is some(tokens) {
      expect (step, tokens) == (step, plain.tokenize(step, [("a", cells[0]), ("nº b", cells[1])]))
    }
  }
}

test "the sketch agrees with the plain tokenizer on every short step, across a window's edge" {
  for index, step in plain.short_steps() {
    if sketched("x".repeat(55 + index % 7), step, ["-2", ""]) is some(tokens) {
      expect (step, tokens) == (step, plain.tokenize(step, [("a", "-2")]))
    }
  }
}
