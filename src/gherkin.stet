// Reads the structure of a feature file, by Gherkin's Portuguese keywords.
import text_search
import ./document { Document }
import ./source { Mistake, Source, Span }
import ./tables { Table }

pub data Step { line: Int, keyword: Span, text: Span }

// A scenario as it's written, before its examples are expanded. `rule` counts the Regra headings
// above it.
pub data Outline { line: Int, name: Span, rule: Size, steps: List<Step>, examples: List<Table> }

// The first background is the whole feature's, and then each rule has one. Any may be empty.
pub data Feature { backgrounds: List<List<Step>>, outlines: List<Outline> }

type Heading = feature | rule | background | outline | examples

table heading_named(name: Str) -> Heading? {
  "Cenário" or "Cenario" or "Exemplo"          => :outline
  "Esquema do Cenário" or "Esquema do Cenario" => :outline
  "Delineação do Cenário" or "Delineacao do Cenario" => :outline
  "Exemplos" or "Cenários" or "Cenarios"       => :examples
  "Contexto" or "Fundo" or "Cenário de Fundo" or "Cenario de Fundo" => :background
  "Regra"                                      => :rule
  "Funcionalidade" or "Característica" or "Caracteristica" => :feature
  else                                         => none
}

fn is_step_keyword(word: Str) -> Bool {
  word is "E" | "Dado" | "Quando" | "Então" | "Mas" | "Dada" | "Dados" | "Dadas" | "Entao" | "*"
}

fn first_word(text: Str) -> Str { text.cut_in(ascii_set(" \t")).0 }

// What the last heading was.
type Section = none_yet | feature_or_rule | background | outline | examples

// What the last line of the section was.
type Position = heading | description(Span) | body | doc_string(fence: Span, line: Int)

type Parser { feature: Feature, section: Section, position: Position, line: Int }

pub fn parse(source: Source) -> Feature {
  var parser = Parser {
    feature: Feature { backgrounds: [[]], outlines: [] },
    section: :none_yet,
    position: :heading,
    line: 0,
  }

  Document.of(source.text).each_line((number, line) => {
    parser.line = number
    parser.add_line(source, line)
  })

  if parser.position is :doc_string(_, line) {
    fail Mistake { line, message: "this doc string is never closed" }
  }

  for edit outline in parser.feature.outlines {
    if outline.examples.is_empty() { outline.examples.push(Table.single_row(outline.line)) }
  }

  parser.feature
}

fn Parser.mistake(self, message: Str) -> Mistake { Mistake { line: @line, message } }

fn Parser.outline(self) -> edit Outline { @feature.outlines[@feature.outlines.size - 1] }

fn Parser.add_line(edit self, source: Source, line: Span) {
  from source

  text = source.slice(line)
  if @position is :doc_string(fence, _) {
    if text.starts_with(source.slice(fence)) { @position = :body }
    return
  }

  if text[0] is '#' | '@' { return }
  if text[0] == '|' and @section is :examples { return @add_example(source, line) }

  if @section is :background | :outline {
    // A step's own table or doc string plays no part in matching it.
    if @position is :body and text[0] == '|' { return }
    if @position is :body and (text.starts_with(`"""`) or text.starts_with("```")) {
      @position = :doc_string(Span { start: line.start, end: line.start + 3 }, @line)
      return
    }

    keyword = first_word(text)
    if is_step_keyword(keyword) { return @add_step(source, line, line.start + keyword.size) }
  }

  if text.cut(':') is (keyword, some(_)) and heading_named(keyword) is some(heading) {
    @add_heading(heading, source.trim(Span { start: line.start + keyword.size + 1, end: line.end }))
  } else {
    @add_description(source, line)
  }
}

fn Parser.add_example(edit self, source: Source, line: Span) {
  from source

  number = @line
  is_header = @position is not :body
  @position = :body
  edit examples = @outline().examples.last() else panic("each Exemplos heading adds a table")
  if is_header {
    examples = Table.from_header(source, number, line)
  } else {
    examples.add_row(source, number, line)
  }
}

fn Parser.add_step(edit self, source: Source, line: Span, keyword_end: Size) {
  step = Step {
    line: @line,
    keyword: Span { start: line.start, end: keyword_end },
    text: source.trim(Span { start: keyword_end, end: line.end }),
  }

  if step.text.is_empty() { fail @mistake("this step has only its keyword") }
  @position = :body
  if @section is :background {
    @feature.backgrounds[@feature.backgrounds.size - 1].push(step)
  } else {
    @outline().steps.push(step)
  }
}

const feature_comes_first = "expected Funcionalidade:"

table misplacement(heading: Heading, section: Section) -> Str? {
  :feature          | :none_yet             => none
  :feature          | _                     => "a file has only one Funcionalidade:"
  _                 | :none_yet             => feature_comes_first
  :rule or :outline | _                     => none
  :background       | :feature_or_rule      => none
  :background       | _                     => "Contexto: has to follow Funcionalidade: or Regra:"
  :examples         | :outline or :examples => none
  :examples         | _                     => "Exemplos: has to follow a scenario"
}

fn Parser.add_heading(edit self, heading: Heading, name: Span) {
  if misplacement(heading, @section) is some(message) { fail @mistake(message) }

  @position = :heading
  @section = match heading {
    :feature => :feature_or_rule
    :background => :background
    :rule => {
      @feature.backgrounds.push([])
      :feature_or_rule
    }
    :outline => {
      rule = @feature.backgrounds.size - 1
      @feature.outlines.push(Outline { line: @line, name, rule, steps: [], examples: [] })
      :outline
    }
    :examples => {
      @outline().examples.push(Table.empty())
      :examples
    }
  }
}

// Free text may follow a heading. A typo could make steps pass for that and never be checked, so
// the two usual ones are refused.
fn Parser.add_description(edit self, source: Source, line: Span) {
  if @section is :none_yet { fail @mistake(feature_comes_first) }
  if @position is :body {
    expected = if @section is :examples { "a row" } else { "a step" }
    fail @mistake("expected {expected}, or a heading such as Cenário:")
  }

  word = first_word(source.slice(line))
  if @position is :heading and @section is :background | :outline and is_miscased_keyword(word) {
    fail @mistake("a step's keyword is written as in Dado, Quando or Então")
  }

  if @position is :description(above)
      and is_step_keyword(word)
      and word != "*"
      and resembles_heading(source.slice(above)) {
    fail @mistake("the line above this step isn't a heading, such as Cenário:")
  }

  @position = :description(line)
}

fn is_miscased_keyword(word: Str) -> Bool {
  text_search.fold(word) is "dado" | "dada" | "dados" | "dadas" | "quando" | "entao"
}

fn resembles_heading(text: Str) -> Bool {
  folded = text_search.fold(text)
  folded.starts_with("cenario")
    or folded.starts_with("esquema do cenario")
    or folded.trim_end_chars(ascii_set(" :")) is "contexto" | "fundo"
}
