// What each of a sketch's passes leaves behind, and why that comes to the plain tokenizer's tokens.
part of sketch

// Where a step begins in the stream.
spec fn place_of(steps: [Step], index: Int) -> Int {
  claim result >= lead

  if index <= 0 {
    lead
  } else {
    place_of(steps, index - 1) + max(steps.get(index - 1)?.text.size() else 0, 0) + 1
  }
}

spec fn has_step(stream: [u8], text: [u8], steps: [Step], index: Int) -> Bool {
  (start, end) = (place_of(steps, index), place_of(steps, index + 1) - 1)
  steps.get(index) is some(step)
    and start <= end < stream.size
    and stream[start..end] == step.written_in(text)
    and is_feed(stream, end)
}

// What was cut out before a hole: bytes of wording, figures or placeholders.
type Measure = wording | figures | placeholders

spec fn measure_of(found: Regions, stream: [u8], measure: Measure, hole: Int) -> Int {
  (first, last) = (byte_at(stream, found.start(hole)), byte_at(stream, found.end(hole) - 1))
  match measure {
    :wording => max(found.start(hole) - found.end(hole - 1), 0) + 1
    :figures => Int(first != '\n' and not is_quote(first) and last != '>')
    :placeholders => Int(last == '>')
  }
}

spec fn total_before(found: Regions, stream: [u8], measure: Measure, hole: Int) -> Int {
  claim result >= 0

  if hole <= 0 { return 0 }
  total_before(found, stream, measure, hole - 1) + measure_of(found, stream, measure, hole - 1)
}

proof fn totals_rise(found: Regions, stream: [u8], measure: Measure, hole: Int, later: Int) {
  require hole <= later
  decreases later - hole
  claim total_before(found, stream, measure, hole) <= total_before(found, stream, measure, later)

  if hole < later { totals_rise(found, stream, measure, hole, later - 1) }
}

spec fn has_wording(wordings: [u8], found: Regions, stream: [u8], hole: Int) -> Bool {
  (start, end) =
    (total_before(found, stream, :wording, hole), total_before(found, stream, :wording, hole + 1))
  start < end <= wordings.size
    and wordings[end - 1] == hole_mark
    and stream.slice(found.end(hole - 1), found.start(hole)) == wordings[start..end - 1]
}

spec fn lists_holes(
  list: [Size],
  found: Regions,
  stream: [u8],
  measure: Measure,
  count: Int,
) -> Bool {
  total = total_before(found, stream, measure, count)
  total <= list.size
    and (every index in 0..total {
      list[index] < count and measure_of(found, stream, measure, list[index]) == 1
    })
    and every hole in 0..count {
      index = total_before(found, stream, measure, hole)
      measure_of(found, stream, measure, hole) == 0 or (index < total and list[index] == hole)
    }
}

// A step has the holes up to its line feed.
spec fn ends_step(ends: [Ends], found: Regions, stream: [u8], step: Int, count: Int) -> Bool {
  if not (0 <= step < ends.size - 1) { return false }

  (first, last) = (ends[step].holes, ends[step + 1].holes - 1)
  first <= last < count
    and every hole in first..=last { is_feed(stream, found.start(hole)) == (hole == last) }
}

spec fn has_ends(ends: [Ends], found: Regions, stream: [u8], steps: Int, count: Int) -> Bool {
  0 <= steps < ends.size
    and ends[0].holes == 0
    and (every step in 0..steps { ends_step(ends, found, stream, step, count) })
    and every step in 0..=steps {
      ends[step].wording == total_before(found, stream, :wording, ends[step].holes)
        and ends[step].placeholders == total_before(found, stream, :placeholders, ends[step].holes)
        and every earlier in 0..step { ends[earlier].holes < ends[step].holes }
    }
}

spec fn Sketch.is_cut(self, steps: Int) -> Bool {
  has_ends(@ends, @regions, @stream, steps, @regions.count)
    and lists_holes(@placeholders, @regions, @stream, :placeholders, @regions.count)
    and every hole in 0..@regions.count { has_wording(@wordings, @regions, @stream, hole) }
}

spec fn span_of(found: Regions, hole: Int) -> Span {
  Span { start: found.start(hole), end: found.end(hole) }
}

spec fn is_figure_kind(kinds: KindSet, stream: [u8], region: Span) -> Bool {
  opaque

  kinds == unsure
    or (0 <= region.size() < window_size
      and region.start + window_size <= stream.size
      and kinds != only(:text)
      and if as_cell(region).written(stream, 0) is some(written) {
        kinds == only(plain_kind(written))
      })
}

spec fn has_region(masks: Masks, lane: Int, stream: [u8], region: Span) -> Bool {
  region.size() >= 0 and masks.are_of(lane, as_cell(region).window(stream), as_cell(region).ends)
}

proof fn figure_has_its_kind(masks: Masks, lane: Int, stream: [u8], region: Span, found: u64) {
  require has_region(masks, lane, stream, region), masks.has_typed(lane, 1, found)

  spec cell = as_cell(region)
  claim found < 256
    and is_figure_kind(if found == only(:text) { unsure } else { u8(found) }, stream, region)

  kind_sets.lane_has_its_kinds(masks, lane, stream, cell, 1, found)
  kind_sets.one_cell_has_one_byte(masks, lane, cell.window(stream), cell.ends, found)
}

// Placeholders get their kinds later, from each table.
spec fn is_typed(kinds: [KindSet], found: Regions, stream: [u8], hole: Int) -> Bool {
  own = kinds.get(hole) else return false
  if own == unsure or measure_of(found, stream, :placeholders, hole) == 1 { return true }
  if measure_of(found, stream, :figures, hole) == 0 { return own == only(:text) }
  is_figure_kind(own, stream, span_of(found, hole))
}

spec fn has_typed(kinds: [KindSet], found: Regions, stream: [u8], figure_count: Int) -> Bool {
  every hole in 0..found.count {
    is_typed(kinds, found, stream, hole)
      or (measure_of(found, stream, :figures, hole) == 1
        and total_before(found, stream, :figures, hole) >= figure_count)
  }
}

spec fn is_bound(
  kinds: [KindSet],
  columns: [u8],
  stream: [u8],
  region: Span,
  hole: Int,
  header: Header,
) -> Bool {
  kinds.get(hole) == unsure
    or (columns.get(hole) is some(column)
      and names_column(stream, region, header, column)
      and kinds.get(hole) == bound_kinds(stream, region, header, column))
}

spec fn Sketch.has_bound(self, first: Int, end: Int, header: Header) -> Bool {
  every hole in first..end {
    measure_of(@regions, @stream, :placeholders, hole) == 0
      or is_bound(@kinds, @columns, @stream, span_of(@regions, hole), hole, header)
  }
}

// Only the placeholders have changed.
pub spec fn Sketch.rebinds(self, before: Sketch) -> Bool {
  self == Sketch { ..before, kinds: @kinds, columns: @columns }
    and @kinds.size == before.kinds.size
    and every hole, kinds in @kinds {
      kinds == before.kinds[hole] or measure_of(@regions, @stream, :placeholders, hole) == 1
    }
}

proof fn placeholders_are_listed(sketch: Sketch, first: Int, end: Int) {
  require sketch.is_cut(sketch.drawn.size()), 0 <= first <= end <= sketch.drawn.size()

  spec from = sketch.ends[first]
  spec to = sketch.ends[end]
  claim first == end or to.holes <= sketch.regions.count
  claim every hole in from.holes..to.holes {
    index = total_before(sketch.regions, sketch.stream, :placeholders, hole)
    measure_of(sketch.regions, sketch.stream, :placeholders, hole) == 0
      or from.placeholders <= index < to.placeholders
  } by {
    totals_rise(sketch.regions, sketch.stream, :placeholders, hole + 1, to.holes)
  }
}

pub proof fn binding_keeps_drawing(before: Sketch, sketch: Sketch, text: [u8], steps: [Step]) {
  require before.is_of(text, steps), sketch.rebinds(before)
  claim sketch.is_of(text, steps)

  prove every step in 0..sketch.drawn.size() {
    measure_of(sketch.regions, sketch.stream, :placeholders, sketch.ends[step + 1].holes - 1) == 0
  }
}

spec fn Sketch.doubts(self, odd_steps: [Size], steps: Int) -> Bool {
  every step in odd_steps {
    step >= steps or @kinds.get((@ends.get(step + 1) else no_ends).holes - 1) == unsure
  }
}

spec fn is_joined(stream: [u8], found: Regions, text: [u8], steps: [Step]) -> Bool {
  size = place_of(steps, steps.size)
  regions.is_stream(stream, size)
    and found.divide(stream, size)
    and every index in 0..steps.size { has_step(stream, text, steps, index) }
}

spec fn Sketch.has_drawn(self, text: [u8], steps: [Step]) -> Bool {
  is_joined(@stream, @regions, text, steps)
    and @is_cut(steps.size)
    and @doubts(@regions.odd_steps, steps.size)
    and every hole in 0..@regions.count { is_typed(@kinds, @regions, @stream, hole) }
}

proof fn step_stays_in_its_line(stream: [u8], text: [u8], steps: [Step], index: Int) {
  require has_step(stream, text, steps, index), steps[index].is_line_of(text)

  spec start = place_of(steps, index)
  spec end = place_of(steps, index + 1) - 1
  claim tokens.is_within_line(stream, start, end)
  claim every at in start..end + 1 {
    regions.step_at(stream, at) == regions.step_at(stream, start)
  }
}

proof fn holes_reach_first_feed(found: Regions, stream: [u8], size: Int, first: Int, last: Int) {
  require found.divide(stream, size), 0 <= first <= last < found.count
  require every hole in first..last { not is_feed(stream, found.start(hole)) }
  decreases last - first
  claim found.end(first - 1) <= found.start(last)
  claim every at in found.end(first - 1)..found.start(last) { not is_feed(stream, at) }

  if first < last { holes_reach_first_feed(found, stream, size, first + 1, last) }
}

proof fn holes_are_in_their_step(
  ends: [Ends],
  found: Regions,
  stream: [u8],
  text: [u8],
  steps: [Step],
  index: Int,
) {
  require is_joined(stream, found, text, steps), every step in steps { step.is_line_of(text) }
  require has_ends(ends, found, stream, steps.size, found.count), 0 <= index < steps.size
  decreases index
  claim found.end(ends[index].holes - 1) == place_of(steps, index)
  claim found.start(ends[index + 1].holes - 1) == place_of(steps, index + 1) - 1
  claim regions.step_at(stream, place_of(steps, index + 1) - 1) == index

  if index > 0 {
    holes_are_in_their_step(ends, found, stream, text, steps, index - 1)
  }

  step_stays_in_its_line(stream, text, steps, index)
  holes_reach_first_feed(
    found,
    stream,
    place_of(steps, steps.size),
    ends[index].holes,
    ends[index + 1].holes - 1,
  )
}

proof fn hole_is_one_value(sketch: Sketch, line: Line, hole: Int, header: Header, row: [Cell]) {
  spec region = span_of(sketch.regions, hole)

  require line.is_regular(),
    line.stream == sketch.stream,
    line.has_region(region),
    header.covers(line.plain.columns, row)
  require is_typed(sketch.kinds, sketch.regions, sketch.stream, hole),
    sketch.has_bound(hole, hole + 1, header)
  require (sketch.kinds[hole] & unsure) == 0

  claim line.has_value(region, row, sketch.kinds[hole])

  if measure_of(sketch.regions, sketch.stream, :placeholders, hole) == 1 {
    placeholder_is_one_value(line, region, row, header, sketch.columns[hole])
  } else if is_quote(line.byte(region.start)) {
    quoted_region_is_text(line, region, row)
  } else {
    prove is_in_value(line.stream, region.start)
    region_is_its_cell(line, region)
    figure_is_one_value(line, region, row)
  }
}

// The tokens from one hole's wording up to the `last`, which is the step's line feed.
spec fn Sketch.has_tokens_from(self, hole: Int, last: Int, plain: Tokens, row: [Cell]) -> Bool {
  (start, end) = (
    total_before(@regions, @stream, :wording, hole),
    total_before(@regions, @stream, :wording, last + 1) - 1,
  )
  start <= end <= @wordings.size
    and @wordings[start..end] == plain.wording
    and plain.blanks.size == last - hole
    and every index, blank in plain.blanks {
      includes(@kinds.get(hole + index) else unsure, blank.kind_in(row))
    }
}

proof fn holes_are_tokens(sketch: Sketch, line: Line, hole: Int, last: Int, row: [Cell]) {
  spec found = sketch.regions

  require line.is_regular(),
    line.stream == sketch.stream,
    0 <= hole <= last,
    found.start(last) == line.end()
  require every next in hole..=last {
    has_wording(sketch.wordings, found, line.stream, next) and line.has_gap(found, next)
  }

  require every next in hole..last {
    line.has_value(span_of(found, next), row, sketch.kinds.get(next) else unsure)
  }

  decreases last - hole

  claim sketch.has_tokens_from(hole, last, line.plain.tokens(found.end(hole - 1) - line.start), row)

  gap_is_wording(line, found.end(hole - 1), found.start(hole))
  if hole < last { holes_are_tokens(sketch, line, hole + 1, last, row) }
}

spec fn Line.has_gap(self, found: Regions, hole: Int) -> Bool {
  @start <= found.end(hole - 1)
    and found.start(hole) <= @end()
    and is_gap(@stream, found.end(hole - 1), found.start(hole))
}

proof fn hole_is_in_line(line: Line, found: Regions, size: Int, first: Int, hole: Int, last: Int) {
  require found.divide(line.stream, size), 0 <= first <= hole <= last < found.count
  require found.end(first - 1) == line.start, found.start(last) == line.end()
  require every other in first..last { not is_feed(line.stream, found.start(other)) }
  claim line.has_gap(found, hole) and (hole == last or line.has_region(span_of(found, hole)))

  holes_reach_first_feed(found, line.stream, size, first, max(hole - 1, first))
  holes_reach_first_feed(found, line.stream, size, min(hole + 1, last), last)
}

proof fn sure_step_is_plain(
  sketch: Sketch,
  text: [u8],
  steps: [Step],
  index: Int,
  header: Header,
  columns: Names,
  row: [Cell],
) {
  require sketch.has_drawn(text, steps),
    every step in steps { step.is_line_of(text) },
    0 <= index < steps.size

  spec first = sketch.ends[index].holes
  spec last = sketch.ends[index + 1].holes - 1

  require sketch.has_bound(first, last, header), header.covers(columns, row)
  require sketch.is_sure(sketch.drawn.start + index)

  claim sketch.has_tokens(sketch.drawn.start + index, steps[index].tokens(text, columns), row)

  (found, stream, size) = (sketch.regions, sketch.stream, place_of(steps, steps.size))
  written = steps[index].written_in(text)
  line = Line {
    stream,
    start: place_of(steps, index),
    plain: Plain { text: written, end: written.size, columns },
  }

  prove ends_step(sketch.ends, found, stream, index, found.count)
    and has_step(stream, text, steps, index)
  prove every hole in first..=last { ((sketch.kinds.get(hole) else unsure) & unsure) == 0 }

  holes_are_in_their_step(sketch.ends, found, stream, text, steps, index)
  step_stays_in_its_line(stream, text, steps, index)
  prove every step in found.odd_steps { step != index }
  prove line.is_regular()
  prove every hole in first..=last { line.has_gap(found, hole) } by {
    hole_is_in_line(line, found, size, first, hole, last)
  }

  prove every hole in first..last {
    line.has_value(span_of(found, hole), row, sketch.kinds.get(hole) else unsure)
  } by {
    hole_is_one_value(sketch, line, hole, header, row)
  }

  holes_are_tokens(sketch, line, first, last, row)
}
