// Writes feature files for tests, and keeps track of what's on each line without parsing them.
import random

// A background or an outline. Each step and each row comes with its line.
pub data Block {
  line: Int = 0,
  inherited: List<(Int, Text)> = [],  // The steps of its backgrounds.
  steps: List<(Int, Text)> = [],
  examples: List<Int> = [],        // The lines of its tables' headings.
  columns: List<List<Text>> = [],  // Of each table.
  rows: List<(Int, List<(Text, Text)>)> = [],
  drafts: List<Int> = [],  // The lines of the rows that are drafts.
}

pub data Sample {
  text: Text = "",
  line_count: Int = 0,
  line_end: Text = "\n",
  titles: List<Int> = [],  // The lines of Funcionalidade: and each Regra:.
  backgrounds: List<Block> = [],
  outlines: List<Block> = [],
}

// Returns the new line's number.
pub fn Sample.add(edit self, line: Str) -> Int {
  @text.add(line + @line_end)
  @line_count += 1
  @line_count
}

// The text, with one line rewritten.
pub fn Sample.with_line(self, number: Int, rewrite: fn(Str) -> Text) -> Text {
  var lines = @text.split_text(@line_end).map(line => copy line)
  lines[number - 1] = rewrite(lines[number - 1])
  lines.join(@line_end)
}

pub fn one_of(edit rng: random.Rng, choices: [Str]) -> Text { choices[rng.below(choices.size)] }

// The last two names have the same tag, and a table may leave any of them out.
const names = ["a", "b", "parcela 1 de 2", "parcela 2 de 2"]

const words = [
  `pago`,
  `é`,
  `"pago"`,
  `2`,
  `2,5`,
  `R$ 2`,
  `<a>`,
  `<a>`,
  `<b>`,
  `"<a>"`,
  `R$ <b>`,
  `R$<a>`,
  `<a>,5`,
  `'<x> <<b>'`,
  `<parcela 1 de 2>`,
  `<parcela 2 de 2>`,
]

pub fn random_step(edit rng: random.Rng) -> Text {
  List.filled_by(1 + rng.below(2), _ => one_of(edit rng, words)).join(" ")
}

// Each of these has cells of one kind.
const families: [[Str; 3]] = [
  ["2", "3", "-1.000"],
  ["2,5", "-0,5", "1.000,00"],
  ["R$ 2", "-R$ 3,10", "R$\t1"],
  ["1.5", "1/2", "10:30"],
  ["pago", "", "<b>"],
  [`" é "`, `a|b\`, "um nome tão comprido que não cabe em uma janela de sessenta e quatro bytes"],
]

fn Sample.add_filler(edit self, edit rng: random.Rng) {
  if rng.below(5) == 0 {
    _ = @add(one_of(edit rng, [
      "",
      " \t",
      "  # | 1 | 2 |",
      "@lento",
      "@a\t@b # c d",
      "@rascunhos #a @rascunho",
    ]))
  }
}

// Returns whether it tagged what comes next as a draft. That only counts above some headings.
fn Sample.maybe_tag(edit self, edit rng: random.Rng) -> Bool {
  if rng.below(7) > 0 { return false }

  _ = @add(one_of(edit rng, ["@rascunho", "  @a\t@rascunho @b # c"]))
  @add_filler(edit rng)
  true
}

// Each of these is a little like a heading or a step. Only a feature or a rule may have the last.
const descriptions = [
  "Cenário de sucesso, com saldo.",
  "Vale para o que o cliente aplica no\nfundo.",
  "Vale para um Pix que é devolvido\nquando falta saldo.",
  "Exemplo de uso: um Pix.",
]

// Returns the heading's line.
fn Sample.add_heading(edit self, edit rng: random.Rng, heading: Str) -> Int {
  number = @add(heading)
  if rng.below(3) == 0 {
    allowed = descriptions.size - Int(heading is not "Funcionalidade:" | "Regra:")
    for line in one_of(edit rng, descriptions[..allowed]).lines() { _ = @add(line) }
  }

  number
}

fn Sample.add_block(edit self, edit rng: random.Rng, heading: Str) -> Block {
  var block = Block { line: @add_heading(edit rng, heading) }
  for _ in 0..rng.below(4) {
    step = random_step(edit rng)
    _ = @maybe_tag(edit rng)
    block.steps.push((@add(one_of(edit rng, ["  Dado ", "E  ", "\tEntão\t"]) + step), step))
    if rng.below(8) == 0 { _ = @add("  | do | passo |") }
    if rng.below(8) == 0 {
      for line in ["```", "Exemplos:", "| 1 |", "```"] { _ = @add(line) }
    }

    @add_filler(edit rng)
  }

  block
}

pub fn escaped(cell: Str) -> Text { cell.replace(`\`, `\\`).replace("|", `\|`) }

fn Sample.add_cells(edit self, edit rng: random.Rng, cells: [Text]) -> Int {
  _ = @maybe_tag(edit rng)
  @add_filler(edit rng)
  bar = one_of(edit rng, ["|", " | ", "     |"])
  @add(
    bar
      + cells.map(cell => escaped(cell)).join(bar)
      + bar
      + one_of(edit rng, ["", "", "", " ", " # nota"])
  )
}

fn Sample.add_table(edit self, edit rng: random.Rng, edit outline: Block, is_in_draft: Bool) {
  var columns = List.filled_by([1, 1, 7, 20][rng.below(4)], spare => "c{spare}")
  for name in names {
    if rng.below(8) > 0 { columns.insert(rng.below(columns.size + 1), name) }
  }

  is_draft = @maybe_tag(edit rng) or is_in_draft
  outline.examples.push(@add_heading(edit rng, "Exemplos:"))
  outline.columns.push(columns)
  _ = @add_cells(edit rng, columns)
  usual = columns.map(_ => rng.below(families.size))
  for _ in 0..rng.below(4) {
    cells = usual.map(family => {
      chosen = if rng.below(6) == 0 { rng.below(families.size) } else { family }
      one_of(edit rng, families[chosen])
    })

    row = List.filled_by(cells.size, at => (copy columns[at], copy cells[at]))
    line = @add_cells(edit rng, cells)
    outline.rows.push((line, row))
    if is_draft { outline.drafts.push(line) }
  }
}

// Returns the background's steps.
fn Sample.add_background(edit self, edit rng: random.Rng, is_in_draft: Bool) -> List<(Int, Text)> {
  if rng.below(2) == 0 { return [] }

  _ = @maybe_tag(edit rng)
  var background = Block { ..@add_block(edit rng, "Contexto:"), rows: [(0, [])] }
  if is_in_draft { background.drafts.push(0) }
  @backgrounds.push(background)
  background.steps
}

// It's well formed, unless an outline may lack rows.
pub fn Sample.random(edit rng: random.Rng, may_lack_rows: Bool = false) -> Sample {
  var sample = Sample { line_end: one_of(edit rng, ["\n", "\r\n", "\r"]) }
  is_all_draft = sample.maybe_tag(edit rng)
  sample.titles.push(sample.add_heading(edit rng, "Funcionalidade:"))
  common = sample.add_background(edit rng, is_all_draft)
  var inherited = copy common, is_in_draft = is_all_draft
  for _ in 0..rng.below(6) {
    if rng.below(4) == 0 {
      is_in_draft = sample.maybe_tag(edit rng) or is_all_draft
      sample.titles.push(sample.add_heading(edit rng, "Regra:"))
      inherited = common + sample.add_background(edit rng, is_in_draft)
    }

    heading = one_of(edit rng, ["Cenário:", "Esquema do Cenário:", "Delineação do Cenário:"])
    is_draft = sample.maybe_tag(edit rng) or is_in_draft
    var outline = Block { ..sample.add_block(edit rng, heading), inherited }
    table_count = rng.below(4)
    for _ in 0..table_count { sample.add_table(edit rng, edit outline, is_draft) }
    if table_count == 0 and heading == "Cenário:" {
      outline.rows.push((outline.line, []))
      if is_draft { outline.drafts.push(outline.line) }
    }

    while outline.rows.is_empty() and not may_lack_rows {
      sample.add_table(edit rng, edit outline, is_draft)
    }

    sample.outlines.push(outline)
  }

  sample
}
