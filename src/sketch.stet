// The tokenizer for ordinary steps. It reduces a few hundred at once, in passes that hardly branch.
//
// It takes a value that's quoted, written out, or one placeholder with or without `R$`. Of any
// other step it's unsure, and leaves that to a Template. Like one, it never sees a row's text.
part proofs/region_tokens, proofs/sketch

import ./figures { Stage, plain_kind, stage_after }
import ./gherkin { Step }
import ./kind_sets { Cells, KindSet, Masks, includes, lanes, only }
import ./regions { Regions, awaited, curly_first, is_feed, is_gap, is_in_value, lead }
import ./source { Span }
import ./tables { Cell, Names, Header }
import ./templates { Quote, hole_mark }
import ./tokens { Plain, Tokens, byte_at, follows_word }
import ./values { Kind, Values }
import ./windows { copy_span, padding, window_size }

// In place of a hole's kinds. No phrase takes it.
pub const unsure: KindSet = 0x80

// Where a step's parts end, and so where the next step's begin.
data Ends { wording: Size, holes: Size, placeholders: Size }

const no_ends = Ends { wording: 0, holes: 0, placeholders: 0 }

// Holes are numbered as their regions are, so each step has one more for its line feed. That one's
// kind is text, unless the step is odd. The lists are reused, and never shrink.
pub type Sketch {
  pub readonly drawn: Span = Span.empty_at(0),  // Which of the feature's steps it has.
  stream: List<u8> = [],
  regions: Regions = Regions(),
  pub readonly wordings: List<u8> = [],
  pub readonly kinds: List<KindSet> = [],
  columns: List<u8> = [],
  ends: List<Ends> = [],
  figures: List<Size> = [],
  placeholders: List<Size> = [],
}

pub fn Sketch.new() -> Sketch { Sketch {} }

// Call this between features.
pub fn Sketch.forget(edit self) { @drawn = Span.empty_at(0) }

const steps_at_once = 256

// Whatever it has drawn is from this feature.
pub spec fn Sketch.is_of(self, text: [u8], steps: [Step]) -> Bool {
  (every step in steps { step.is_line_of(text) })
    and (@drawn.is_empty()
      or (@drawn.end <= steps.size and @has_drawn(text, steps[@drawn.start..@drawn.end])))
}

// Draws the `wanted` steps of a feature, and some that follow them.
pub fn Sketch.cover(edit self, text: [u8], steps: [Step], wanted: Span) {
  require wanted.end <= steps.size
  claim @drawn.start == wanted.start and @drawn.end >= wanted.end
  proved require @is_of(text, steps)
  claim @is_of(text, steps)

  end = min(max(wanted.end, wanted.start + steps_at_once), steps.size)
  @drawn = Span { start: wanted.start, end }
  @draw(text, @drawn.of(steps))
}

simd fn Sketch.draw(edit self, text: [u8], steps: [Step]) {
  claim @has_drawn(text, steps)

  @stream.grow_to(lead + steps.sum(step => step.text.size() + 1) + padding, ' ')
  size = join_steps(text, steps, edit @stream)
  @regions.find(@stream, size)

  holes = @regions.count
  @wordings.grow_to(size + padding, 0)
  @ends.grow_to(steps.size + 1, no_ends)
  @figures.grow_to(holes, 0)
  @placeholders.grow_to(holes, 0)
  @columns.grow_to(holes, 0)
  figure_count = @cut_out_values(steps.size)

  @kinds.grow_to(holes + padding, 0)
  @kinds[..holes].fill(only(:text))
  @type_figures(figure_count)
  @doubt_odd_steps()
}

inline fn Sketch.doubt_odd_steps(edit self) {
  claim @kinds.size == old @kinds.size and @doubts(@regions.odd_steps, @ends.size)
  claim every hole, kinds in @kinds { kinds == unsure or kinds == (old @kinds)[hole] }

  for step in @regions.odd_steps { @kinds[@ends[step + 1].holes - 1] = unsure }
}

// Returns where they end.
inline fn join_steps(text: [u8], steps: [Step], edit stream: [u8]) -> Size {
  claim result == place_of(steps, steps.size) and regions.is_stream(stream, result)
  claim every index in 0..steps.size { has_step(stream, text, steps, index) }

  stream[..lead].fill(' ')
  var at: Size = lead
  for step in steps {
    at = copy_span(text, step.text, edit stream, at)
    stream[at] = '\n'
    at += 1
  }

  stream[at..at + padding].fill('x')
  at
}

inline fn is_quote(byte: u8) -> Bool { (byte == '"') | (byte == '\'') | (byte == curly_first) }

inline fn Sketch.region(self, hole: Int) -> Span {
  Span { start: @regions.starts[hole], end: @regions.ends[hole] }
}

// Writes the wordings, lists the figures and the placeholders, and counts the figures. Each hole is
// written to every list, and only stays in one whose count then goes up.
simd fn Sketch.cut_out_values(edit self, steps: Size) -> Size {
  claim @is_cut(steps) and lists_holes(@figures, @regions, @stream, :figures, @regions.count)
  claim result == total_before(@regions, @stream, :figures, @regions.count)

  @ends[0] = no_ends
  var from: Size = lead, at: Size = 0, step: Size = 1
  var figure_count: Size = 0, placeholders: Size = 0
  for hole in 0..@regions.count {
    invariant from == @regions.end(hole - 1)
      and at == total_before(@regions, @stream, :wording, hole)
    invariant figure_count == total_before(@regions, @stream, :figures, hole)
    invariant placeholders == total_before(@regions, @stream, :placeholders, hole)
    invariant has_ends(@ends, @regions, @stream, step - 1, hole) and @ends[step - 1].holes <= hole
    invariant every open in @ends[step - 1].holes..hole {
      not is_feed(@stream, @regions.start(open))
    }

    invariant every done in 0..hole {
      total_before(@regions, @stream, :wording, done + 1) <= at
        and has_wording(@wordings, @regions, @stream, done)
    }

    region = @region(hole)
    at = copy_span(@stream, Span { start: from, end: region.start }, edit @wordings, at)
    @wordings[at] = hole_mark
    (at, from) = (at + 1, region.end)

    (first, last) = (@stream[region.start], @stream[region.end - 1])
    @figures[figure_count] = hole
    figure_count += Int((first != '\n') & (not is_quote(first)) & (last != '>'))
    @placeholders[placeholders] = hole
    placeholders += Int(last == '>')
    @ends[step] = Ends { wording: at, holes: hole + 1, placeholders }
    step += Int(first == '\n')
  }

  if step != steps + 1 { panic("each step has one line feed") }
  figure_count
}

simd fn Sketch.type_figures(edit self, count: Size) {
  proved require lists_holes(@figures, @regions, @stream, :figures, @regions.count)
  proved require count == total_before(@regions, @stream, :figures, @regions.count)
  proved require every hole in 0..@regions.count { @kinds.get(hole) == only(:text) }
  claim every hole in 0..@regions.count { is_typed(@kinds, @regions, @stream, hole) }

  edit kinds = @kinds[..]
  (holes, starts, ends) = (@figures[..count], @regions.starts[..], @regions.ends[..])
  var masks = Masks()
  for first in 0..count by lanes {
    invariant has_typed(kinds, @regions, @stream, first)

    batch = holes[first..min(first + lanes, count)]
    for k, hole in batch {
      invariant every lane in 0..k {
        has_region(masks, lane, @stream, span_of(@regions, batch[lane]))
      }

      masks.set(k, @stream, as_cell(Span { start: starts[hole], end: ends[hole] }))
    }

    found = masks.kinds(width: 1)
    for k, hole in batch {
      invariant has_typed(kinds, @regions, @stream, first + k)

      proof figure_has_its_kind(masks, k, @stream, span_of(@regions, hole), found[k])
      kinds[hole] = if found[k] == only(:text) { unsure } else { u8(found[k]) }
    }
  }
}

// A region that's too long for a window gets no end, and so passes for text.
inline fn as_cell(region: Span) -> Cells {
  Cells {
    at: region.start,
    ends: if region.size() < window_size { u64(1) <<% region.size() } else { 0 },
  }
}

pub spec fn Sketch.is_bound_to(self, steps: Span, header: Header) -> Bool {
  @drawn.start <= steps.start <= steps.end <= @drawn.end
    and @has_bound(@ends_before(steps.start).holes, @ends_before(steps.end).holes, header)
}

// Gives the placeholders of some steps the kinds that they have in one table.
pub inline fn Sketch.bind(edit self, steps: Span, header: Header) {
  proved require @is_cut(@drawn.size()) and steps.start <= steps.end <= @drawn.end
  claim @rebinds(old self) and @is_bound_to(steps, header)

  first = @ends[steps.start - @drawn.start].placeholders
  end = @ends[steps.end - @drawn.start].placeholders
  for index in first..end {
    invariant every done in first..index {
      @placeholders.get(done) is some(hole)
        and is_bound(@kinds, @columns, @stream, span_of(@regions, hole), hole, header)
    }

    hole = @placeholders[index]
    region = @region(hole)
    angle = region.start + currency_size(@stream, region.start)
    name = Span { start: min(angle + 1, region.end - 1), end: region.end - 1 }
    if @stream[angle] == '<' and header.column_named(@stream, name) is some(column) {
      kinds = header.kinds[column]
      @columns[hole] = u8(column)
      @kinds[hole] = if angle == region.start { kinds } else { as_money[kinds] }
    } else {
      @kinds[hole] = unsure
    }
  }

  proof placeholders_are_listed(self, steps.start - @drawn.start, steps.end - @drawn.start)
}

inline fn currency_size(stream: [u8], at: Size) -> Int {
  Int((stream[at] == 'R') & (stream[at + 1] == '$')) * (2 + Int(stream[at + 2] == ' '))
}

// What cells of these kinds become after `R$`.
const as_money: List<KindSet> = List.filled_by(256, cells => {
  var kinds: KindSet = 0
  for kind in Kind.all {
    if (u8(cells) & only(kind)) == 0 { continue }
    kinds |= match kind {
      :integer | :decimal => only(:amount)
      :code => only(:bad_amount)
      :text | :amount | :bad_amount => unsure
    }
  }

  kinds
})

pub spec fn Sketch.has(self, step: Int) -> Bool { @drawn.start <= step < @drawn.end }

spec fn Sketch.ends_before(self, step: Int) -> Ends { @ends.get(step - @drawn.start) else no_ends }

pub spec fn Sketch.wording_of(self, step: Int) -> [u8] {
  (start, end) = (@ends_before(step).wording, @ends_before(step + 1).wording - 1)
  if start <= end <= @wordings.size { @wordings[start..end] } else { [] }
}

pub spec fn Sketch.hole_count(self, step: Int) -> Int {
  @ends_before(step + 1).holes - 1 - @ends_before(step).holes
}

pub spec fn Sketch.kinds_at(self, step: Int, hole: Int) -> KindSet {
  @kinds.get(@ends_before(step).holes + hole) else unsure
}

pub spec fn Sketch.is_sure(self, step: Int) -> Bool {
  every hole in 0..=@hole_count(step) { (@kinds_at(step, hole) & unsure) == 0 }
}

// These could be the step's values in some row: there's one for each hole, of one of its kinds.
pub spec fn Sketch.may_hold(self, step: Int, values: Values) -> Bool {
  values.count() == @hole_count(step)
    and every hole in 0..values.count() { includes(@kinds_at(step, hole), values.at(hole).kind) }
}

// The step has this wording, and in this row each of its values has one of its hole's kinds.
pub spec fn Sketch.has_tokens(self, step: Int, plain: Tokens, row: [Cell]) -> Bool {
  @wording_of(step) == plain.wording
    and @hole_count(step) == plain.blanks.size
    and every hole, blank in plain.blanks { includes(@kinds_at(step, hole), blank.kind_in(row)) }
}

// Whenever it's sure of a step, it has the plain tokenizer's wording and kinds, in every row.
pub proof fn gives_plain_tokens(
  sketch: Sketch,
  text: [u8],
  steps: [Step],
  bound: Span,
  header: Header,
  step: Size,
  columns: Names,
  row: [Cell],
) {
  require sketch.is_of(text, steps),
    sketch.is_bound_to(bound, header),
    bound.start <= step < bound.end
  require header.covers(columns, row), sketch.is_sure(step)
  claim sketch.has_tokens(step, steps[step].tokens(text, columns), row)

  drawn = steps[sketch.drawn.start..sketch.drawn.end]
  sure_step_is_plain(sketch, text, drawn, step - sketch.drawn.start, header, columns, row)
}

// Where a step's wording is in `wordings`.
pub inline fn Sketch.wording(self, step: Size) -> Span {
  Span {
    start: @ends[step - @drawn.start].wording,
    end: @ends[step - @drawn.start + 1].wording - 1,
  }
}

// Where a step's holes are in `kinds`, without the one for its line feed.
pub inline fn Sketch.holes(self, step: Size) -> Span {
  Span { start: @ends[step - @drawn.start].holes, end: @ends[step - @drawn.start + 1].holes - 1 }
}

// Whether it's sure of the step, and each hole has the same kind in every row.
pub inline fn Sketch.is_uniform(self, step: Size) -> Bool {
  claim if result { @is_sure(step) }
  claim if result {
    every hole in 0..@hole_count(step) {
      (@kinds_at(step, hole) & (@kinds_at(step, hole) -% 1)) == 0
    }
  }

  holes = Span { start: @holes(step).start, end: @holes(step).end + 1 }
  windows.find_in(@kinds, holes, kinds => (kinds & ((kinds -% 1) | unsure)) != 0) == holes.end
}

// What's written in a hole. Quoted text may still have placeholders in it.
pub type Filling = quoted([u8]) | figure([u8]) | cell(currency: [u8], column: Size)

// The step has to be one that it's sure of.
pub inline fn Sketch.filling(self, hole: Size) -> Filling {
  region = @region(hole)
  written = region.of(@stream)
  if is_quote(written[0]) {
    quote_size = if written[0] == curly_first { "“".size } else { 1 }
    return :quoted(written[quote_size..written.size - quote_size])
  }

  if written[written.size - 1] != '>' { return :figure(written) }
  :cell(written[..currency_size(@stream, region.start)], @columns[hole])
}
