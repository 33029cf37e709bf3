// Reads the structure of a feature file, by Gherkin's Portuguese keywords.
import masks { first_set_bit }
import text_search
import ./document { Document }
import ./mistyped_headings
import ./source { Mistake, Span }
import ./tables { Names, Row, Table, Tables, once }
import ./tokens { Plain, Tokens, is_within_line }
import ./windows { is_blank, mask_at, trim }

pub data Step { line: Int, keyword: Span, text: Span }

pub spec fn Step.written_in(self, text: [u8]) -> [u8] { text.slice(@text.start, @text.end) else [] }

pub spec fn Step.is_line_of(self, text: [u8]) -> Bool {
  is_within_line(text, @text.start, @text.end)
}

// What the plain tokenizer makes of it, in a table with these columns.
pub spec fn Step.tokens(self, text: [u8], columns: Names) -> Tokens {
  Plain { text: @written_in(text), end: @written_in(text).size, columns }.tokens(0)
}

// A scenario as it's written, before its examples are expanded. `rule` counts the Regra headings
// above it.
pub data Outline { line: Int, name: Span, rule: Size, steps: Span, tables: Span, is_draft: Bool }

// It's a draft if its feature or its rule is.
pub data Background { steps: Span, is_draft: Bool }

pub inline fn Background.table(self) -> Table { Table { ..once, is_draft: @is_draft } }

// A line of a description that could have been meant as a step, with its first word for a keyword.
// `outline` is the scenario that it's in, if any.
pub data Description { step: Step, outline: Size? }

// Outlines and backgrounds are runs of `steps`. The first background is the whole feature's, and
// then each rule has one. Any may be empty.
pub type Feature {
  pub readonly steps: List<Step> = [],
  pub readonly backgrounds: List<Background> = [],
  pub readonly outlines: List<Outline> = [],
  pub readonly tables: Tables = Tables(),
  pub readonly descriptions: List<Description> = [],
}
  // Each table is in exactly one outline.
  claim every index, outline in @outlines {
    tables_before(@outlines, index)
      == outline.tables.start
      <= outline.tables.end
      <= @tables.list.size
  }
  claim tables_before(@outlines, @outlines.size) == @tables.list.size
  claim every description in @descriptions {
    if description.outline is some(index) { index < @outlines.size }
  }

pub spec fn tables_before(outlines: [Outline], index: Int) -> Int {
  outlines.get(index - 1)?.tables.end else 0
}

// The rows are in the order of their lines, so no line is a row twice. All are above `line`.
spec fn Feature.has_rows_above(self, line: Int) -> Bool {
  every index, row in @tables.rows {
    row.line < line and every earlier in 0..index { @tables.rows[earlier].line < row.line }
  }
}

// Each of the first `count` steps is in a background or an outline.
spec fn Feature.has_placed(self, count: Int) -> Bool {
  every index in 0..count {
    (any background in @backgrounds { background.steps.start <= index < background.steps.end })
      or any outline in @outlines { outline.steps.start <= index < outline.steps.end }
  }
}

pub spec fn Feature.tables_of(self, index: Int) -> [Table] {
  outline = @outlines.get(index) else return []
  @tables.list[outline.tables.start..outline.tables.end]
}

pub spec fn Feature.has_row_in_each_outline(self) -> Bool {
  every index in 0..@outlines.size {
    any table in @tables_of(index) { not table.rows.is_empty() }
  }
}

// Every step has its place, or will when this section ends. An open run of steps is still empty.
spec fn Feature.is_open_for(self, section: Section) -> Bool {
  if section is :examples { return @has_placed(@steps.size) }

  last = if section is :outline { @outlines.last()?.steps } else { @backgrounds.last()?.steps }
  last is some(open)
    and open.is_empty()
    and @has_placed(if section is :outline | :background { open.start } else { @steps.size })
    and (section is :outline | :background or open.start == @steps.size)
}

pub spec fn Feature.is_parsed_from(self, text: [u8]) -> Bool {
  (every step in @steps { step.is_line_of(text) })
    and every table in @tables.list { @tables.has_kinds(text, table) }
}

pub fn Feature.new() -> Feature { Feature {} }

pub fn Feature.of(document: Document) -> Feature {
  proved require document.is_decoded()

  var feature = Feature()
  feature.parse(document)
  feature
}

type Heading = feature | rule | background | scenario | outline | examples

table heading_named(name: [u8]) -> Heading? {
  "Cenário" or "Cenario" or "Exemplo"          => :scenario
  "Esquema do Cenário" or "Esquema do Cenario" => :outline
  "Delineação do Cenário" or "Delineacao do Cenario" => :outline
  "Exemplos" or "Cenários" or "Cenarios"       => :examples
  "Contexto" or "Fundo" or "Cenário de Fundo" or "Cenario de Fundo" => :background
  "Regra"                                      => :rule
  "Funcionalidade" or "Característica" or "Caracteristica" => :feature
  else                                         => none
}

// A short word as a number. No UTF-8 text has the bytes that fill it out.
inline fn packed(first_bytes: u64, size: Int) -> u64 { first_bytes | (~u64(0) <<% (8 * size)) }

const keywords = ["E", "Dado", "Quando", "Então", "Mas", "Dada", "Dados", "Dadas", "Entao", "*"]

// The multiplier was chosen to give each keyword a bucket of its own.
inline fn bucket_of(word: u64) -> Int { Int((word *% 0x612E_7696_A6CE_CC1B) >> 60) }

// A spare bucket has a keyword that belongs in another, so no word matches it.
const packed_keywords: List<u64> = List.filled_by(16, bucket => {
  words = keywords.map(keyword => packed(keyword.bytes.load_le64_padded(), keyword.size))
  words.first_where(word => bucket_of(word) == bucket) else words[0]
})

// Returns where the line's first word ends, if that's a step's keyword.
inline fn step_keyword_end(text: [u8], line: Span) -> Size? {
  head = text.load_le64(line.start)

  // The subtraction first borrows at a byte that's a space or below.
  size = min(first_set_bit((head -% 0x2121_2121_2121_2121) & ~head & 0x8080_8080_8080_8080) / 8, 7)
  word = packed(head, size)
  if packed_keywords[bucket_of(word)] != word { return none }

  end = line.start + size
  if end == line.end or is_blank(text[end]) { end } else { none }
}

// What the last heading was.
type Section = none_yet | feature_or_rule | background | outline | examples

// What the last line of the section was.
type Position =
  | heading
  | description(Span, line: Int)
  | mistyped_heading(line: Int)  // No step may follow it, so it lasts through its own description.
  | possible_heading(line: Int)  // It's prose, unless a step is next.
  | body
  | doc_string(fence: Span, line: Int)

type Parser {
  section: Section = :none_yet,
  position: Position = :heading,
  line: Int = 0,
  needs_examples: Bool = false,  // The last scenario's heading calls for them.
  is_tagged: Bool = false,       // Only tags and comments have come since a @rascunho.
}

// No row is below `line`, or below the heading of a scenario that's still open.
spec fn Parser.has_read(self, feature: Feature, text: [u8], line: Int) -> Bool {
  if not feature.tables.await_kinds(text) { return false }
  if not feature.steps.all(step => step.is_line_of(text)) { return false }
  if @section is :examples and @position is not :body and not feature.tables.awaits_header() {
    return false
  }

  if @section is :examples and @position is :doc_string(_, _) { return false }
  if @section is not :outline { return feature.has_rows_above(line + 1) }
  feature.outlines.last() is some(open) and open.line <= line and feature.has_rows_above(open.line)
}

spec fn has_parsed(document: Document, lines: Int) -> Bool {
  every number in 1..lines + 1 {
    document.is_blank_line(number)
      or any Parser.add_line(parser, _, _, _) returned _ { parser.line == number }
  }
}

// Replaces this feature with the document's, and reuses its memory.
pub simd fn Feature.parse(edit self, document: Document) {
  proved require document.is_decoded()
  claim if succeeds { @has_rows_above(document.line_count + 1) }
  claim if succeeds { @is_parsed_from(document.bytes) }

  // No step is left out of the backgrounds and outlines, which are all that `check` goes through.
  claim if succeeds { @has_placed(@steps.size) }

  // Nor is one left unmatched for want of a row.
  claim if succeeds { @has_row_in_each_outline() }

  // Each line that isn't blank is parsed, whole and under its own number.
  claim before Parser.add_line(parser, _, text, line) {
    text == document.bytes and document.is_line(parser.line, line)
  }

  claim if succeeds { has_parsed(document, document.line_count) }

  @steps.clear()
  @outlines.clear()
  @tables.clear()
  @descriptions.clear()
  @backgrounds.clear()
  @backgrounds.push(Background { steps: Span.empty_at(0), is_draft: false })

  var parser = Parser {}
  for number in 1..document.line_count + 1 {
    invariant parser.has_read(self, document.bytes, number - 1) and has_parsed(document, number - 1)
    invariant @is_open_for(parser.section)

    line = document.line(number) else continue
    parser.line = number
    parser.add_line(edit self, document.bytes, line)
  }

  if parser.position is :doc_string(_, line) {
    fail Mistake { line, message: "this doc string is never closed" }
  }

  @end_section(parser.section, runs_once: not parser.needs_examples)
  @tables.finish(document.bytes)
  @refuse_outlines_without_rows()
}

fn Feature.refuse_outlines_without_rows(self) {
  claim succeeds == @has_row_in_each_outline()

  for outline in @outlines {
    if outline.tables.of(@tables.list).all(table => table.rows.is_empty()) {
      message = "this scenario needs Exemplos: with at least one row below the header"
      fail Mistake { line: outline.line, message }
    }
  }
}

fn Feature.outline(self) -> edit Outline { @outlines[@outlines.size - 1] }

fn Feature.end_section(edit self, section: Section, runs_once: Bool) {
  claim if (old self).is_open_for(section) { @has_placed(@steps.size) }

  if section is :background { @backgrounds[@backgrounds.size - 1].steps.end = @steps.size }
  if section is not :outline { return }

  @outline().steps.end = @steps.size
  if runs_once {
    @tables.add_single_row(@outline().line, @outline().is_draft)
    @outlines[@outlines.size - 1].tables.end += 1
  }
}

fn Parser.mistake(self, message: Str) -> Mistake { Mistake { line: @line, message } }

inline fn Parser.add_line(edit self, edit feature: Feature, text: [u8], line: Span) {
  spec is_row = old @section is :examples and old @position is :body and text.get(line.start) == '|'
  spec before = old feature.tables.rows
  proved require is_within_line(text, line.start, line.end)
  proved require @has_read(feature, text, @line - 1)
  claim @line == old @line and if succeeds { @has_read(feature, text, @line) }
  claim if succeeds and (old feature).is_open_for(old @section) { feature.is_open_for(@section) }

  // Below a header, a line that begins with a bar becomes one row, and the table goes on.
  claim if succeeds and is_row {
    feature.tables.rows == before + [Row { line: @line, text: line }]
      and self == Parser { ..old self, is_tagged: false }
  }

  // Any other row stands for a scenario that has ended with no examples.
  claim if succeeds and not is_row and feature.tables.rows != before {
    old @section is :outline
      and @section is not :examples
      and feature.tables.rows.size == before.size + 1
  }

  is_tagged = replace(edit @is_tagged, false)
  if @position is :doc_string(fence, _) {
    if line.of(text).starts_with(fence.of(text)) {
      @refuse_second_fence(line.of(text))
      @position = :body
    }

    return
  }

  first = text[line.start]
  if first == '|' and @section is :examples {
    if @position is :body { return feature.tables.add_row(text, @line, line) }
    @position = :body
    return feature.tables.add_header(text, @line, line)
  }

  if @section is :background | :outline {
    if step_keyword_end(text, line) is some(end) { return @add_step(edit feature, text, line, end) }

    // A step's own table or doc string plays no part in matching it.
    if @position is :body and first == '|' { return }
    if @position is :body and line.of(text).first_items(3) is `"""` | "```" {
      @refuse_second_fence(line.of(text))
      @position = :doc_string(Span { start: line.start, end: line.start + 3 }, @line)
      return
    }
  }

  if first is '#' | '@' {
    has_tag = first == '@' and @has_draft_tag(line.of(text))
    @is_tagged = is_tagged or has_tag
    return
  }

  // Every heading's keyword is shorter than a window.
  colon = line.start + first_set_bit(mask_at(text, line.start, byte => byte == ':'))
  if colon < line.end and heading_named(text[line.start..colon]) is some(heading) {
    @add_heading(edit feature, text, heading, Span { start: colon + 1, end: line.end }, is_tagged)
  } else {
    @add_description(text, line)
    if @possible_step(text, line) is some(step) {
      outline = if @section is :outline | :examples {
        some(feature.outlines.size - 1)
      } else {
        none
      }

      feature.descriptions.push(Description { step, outline })
    }
  }
}

inline fn Parser.add_step(
  edit self,
  edit feature: Feature,
  text: [u8],
  line: Span,
  keyword_end: Size,
) {
  if @position is :mistyped_heading(above) { fail hides_steps(above) }
  if keyword_end >= line.end { fail @mistake("this step has only its keyword") }

  @position = :body
  feature.steps.push(@step_after(text, line, keyword_end))
}

inline fn Parser.step_after(self, text: [u8], line: Span, keyword_end: Size) -> Step {
  var start = keyword_end + 1
  while start < line.end and is_blank(text[start]) { start += 1 }
  Step {
    line: @line,
    keyword: Span { start: line.start, end: keyword_end },
    text: Span { start, end: line.end },
  }
}

// Only a fence that begins a line counts, so this one would be paired with another doc string's.
fn Parser.refuse_second_fence(self, line: [u8]) {
  if line[3..].contains(line[..3]) {
    fail @mistake("a doc string has to be closed on a line of its own")
  }
}

// The whole line is read, since it's refused if anything else is among its tags.
fn Parser.has_draft_tag(self, line: [u8]) -> Bool {
  var has_tag = false
  for word in line.words() {
    if word.starts_with("#") { break }
    if not word.starts_with("@") { fail @mistake("only tags and a comment can follow a tag") }
    has_tag |= word == "@rascunho"
  }

  has_tag
}

const feature_comes_first = "expected Funcionalidade:"

table misplacement(heading: Heading, section: Section) -> Str? {
  :feature              | :none_yet             => none
  :feature              | _                     => "a file has only one Funcionalidade:"
  _                     | :none_yet             => feature_comes_first
  :rule                 | _                     => none
  :scenario or :outline | _                     => none
  :background           | :feature_or_rule      => none
  :background           | _                     => "Contexto: has to follow Funcionalidade: or Regra:"
  :examples             | :outline or :examples => none
  :examples             | _                     => "Exemplos: has to follow a scenario"
}

fn Parser.add_heading(
  edit self,
  edit feature: Feature,
  text: [u8],
  heading: Heading,
  rest: Span,
  is_tagged: Bool,
) {
  proved require @has_read(feature, text, @line - 1)
  claim @line == old @line and if succeeds { @has_read(feature, text, @line) }
  claim if succeeds and (old feature).is_open_for(old @section) { feature.is_open_for(@section) }

  // A scenario with no examples runs once, unless its heading calls for them.
  claim if succeeds {
    feature.tables.rows.size
        == old feature.tables.rows.size
          + Int(old @section is :outline and heading is not :examples and not old @needs_examples)
      and (old feature.tables.rows).is_prefix_of(feature.tables.rows)
  }

  if misplacement(heading, @section) is some(message) { fail @mistake(message) }

  feature.end_section(@section, runs_once: heading is not :examples and not @needs_examples)
  steps = Span.empty_at(feature.steps.size)
  @position = :heading
  @section = match heading {
    :feature => {
      feature.backgrounds[0].is_draft = is_tagged
      :feature_or_rule
    }
    :background => :background
    :rule => {
      is_draft = is_tagged or feature.backgrounds[0].is_draft
      feature.backgrounds.push(Background { steps, is_draft })
      :feature_or_rule
    }
    :scenario | :outline => {
      @needs_examples = heading is :outline
      rule = feature.backgrounds.size - 1
      feature.outlines.push(Outline {
        line: @line,
        name: trim(text, rest),
        rule,
        steps,
        tables: Span.empty_at(feature.tables.list.size),
        is_draft: is_tagged or feature.backgrounds[rule].is_draft,
      })

      :outline
    }
    :examples => {
      feature.tables.begin(is_draft: is_tagged or feature.outline().is_draft)
      feature.outlines[feature.outlines.size - 1].tables.end += 1
      :examples
    }
  }
}

// Free text may follow a heading. A typo could make steps or rows pass for that and never be
// checked, so the usual ones are refused.
fn Parser.add_description(edit self, text: [u8], line: Span) {
  written = line.text_in(text)
  word = written.cut_in(ascii_set(" \t")).0
  is_step = step_keyword_end(text, line) is not none
  @refuse_misplaced_line(text, word, is_step)
  @refuse_heading_above(word, is_step)

  refusal = mistyped_headings.refusal_of(written, is_inner: @section is not :feature_or_rule)
  @position = match refusal {
    some(:at_once) => fail @mistake(
      "this looks like a heading, but is in a description; if it's prose, make it a comment with #"
    )
    _ if @position is :mistyped_heading(_) => @position
    some(:if_step_follows) => :mistyped_heading(@line)
    some(:if_step_is_next) => :possible_heading(@line)
    none => :description(line, @line)
  }
}

// Here and below, `word` is the line's first, and `is_step` says that it's a step's keyword.
fn Parser.refuse_misplaced_line(self, text: [u8], word: Str, is_step: Bool) {
  if @section is :none_yet { fail @mistake(feature_comes_first) }
  if @position is :body {
    expected = if @section is :examples { "a row" } else { "a step" }
    fail @mistake("expected {expected}, or a heading such as Cenário:")
  }

  if @section is :examples and is_step { fail @mistake("a step can't follow Exemplos:") }
  if @section is :background | :outline {
    if word.starts_with("|") { fail @mistake("a table has to follow a step, or Exemplos:") }
    if is_miscased_keyword(word) and not @continues_sentence(text, word) {
      fail @mistake("a step's keyword is written as in Dado, Quando or Então")
    }
  }
}

// Below a feature or a rule, the steps of a mistyped heading are read as more description.
// Elsewhere `add_step` sees them.
fn Parser.refuse_heading_above(self, word: Str, is_step: Bool) {
  match @position {
    :mistyped_heading(above) if is_step or is_miscased_keyword(word) => fail hides_steps(above)
    :possible_heading(above) if is_step and word != "*" => fail hides_steps(above)
    else => {}
  }
}

// A feature or a rule is often described as a story, and `Como um lojista` is never a step.
fn Parser.possible_step(self, text: [u8], line: Span) -> Step? {
  if @section is :feature_or_rule and step_keyword_end(text, line) is none { return none }

  word_end = line.start + (try line.of(text).find_where(is_blank))
  @step_after(text, line, word_end)
}

// Prose may be wrapped just before a word such as `quando`.
fn Parser.continues_sentence(self, text: [u8], word: Str) -> Bool {
  :description(last, above) = @position else return false
  above == @line - 1
    and last.of(text).last() is not some('.' | '!' | '?' | ':')
    and word.get(0) is some('a'..='z')
}

fn hides_steps(line: Int) -> Mistake {
  Mistake { line, message: "this has steps below it, but isn't a heading such as Cenário:" }
}

fn is_miscased_keyword(word: Str) -> Bool {
  // Folding is slow, and most words can be told by their first letter.
  if word[0].is_letter() and word[0].lower_ascii() is not 'd' | 'q' | 'e' { return false }

  text_search.fold(word) is "dado" | "dada" | "dados" | "dadas" | "quando" | "entao"
}
