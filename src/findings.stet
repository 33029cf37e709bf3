// What `check` has found in all the files, with the steps that share a problem grouped together.
import ./counting { Counts }
import ./gherkin { Step }
import ./source { Span }
import ./tables { Names }
import ./tokens
import ./values { Kind, Values }

// An unknown or ambiguous step, packed into bytes: its wording, its kinds and the ids of the
// phrases that it fits, with a divider between them.
pub type Problem { packed: [u8] }

const divider: u8 = 0xFE  // No wording has this byte.

// What a problem says.
pub spec data Finding { wording: [u8], kinds: [Kind], fitting: [Int] }

pub spec fn finding_of(wording: [u8], values: Values, fitting: [Size]) -> Finding {
  Finding { wording, kinds: values.kind_list(), fitting: fitting.map(id => Int(id)) }
}

pub spec fn packing_of(finding: Finding) -> [u8] {
  ids = finding.fitting.flat_map(id => u64.wrap(id).le_bytes())
  finding.wording + [divider] + finding.kinds.map(kind => u8(Int(kind))) + [divider] + ids
}

fn pack(edit out: List<u8>, wording: [u8], values: Values, fitting: [Size]) {
  claim out == old out + packing_of(finding_of(wording, values, fitting))

  out.extend(wording)
  out.push(divider)
  for index in 0..values.count() {
    invariant out
      == old out + wording + [divider] + values.kind_list()[..index].map(kind => u8(Int(kind)))

    out.push(u8(Int(values.at(index).kind)))
  }

  out.push(divider)
  for index, id in fitting {
    invariant out == old out + packing_of(finding_of(wording, values, fitting[..index]))

    out.put_le64(u64(id))
  }
}

pub spec fn Problem.says(self, finding: Finding) -> Bool {
  @packed == packing_of(finding)
    and not finding.wording.has(divider)
    and every id in finding.fitting { 0 <= id <= 1 << 56 }
}

// So any step's finding can be read back.
pub proof fn no_wording_has_divider(step: Step, text: [u8], names: Names) {
  require step.is_line_of(text)
  claim not step.tokens(text, names).wording.has(divider)
}

proof fn ids_are_packed(ids: [Int]) {
  decreases ids.size

  spec bytes = ids.flat_map(id => u64.wrap(id).le_bytes())
  claim bytes.size == 8 * ids.size
    and every index, id in ids { bytes.load_le64(8 * index) == u64.wrap(id) }

  if ids.size > 0 { ids_are_packed(ids[..ids.size - 1]) }
}

spec fn is_laid_out(packed: [u8], finding: Finding) -> Bool {
  (kinds, ids) = (finding.wording.size + 1, finding.wording.size + finding.kinds.size + 2)
  packed.size == ids + 8 * finding.fitting.size
    and packed[..kinds - 1] == finding.wording
    and packed[kinds - 1] == divider
    and packed[ids - 1] == divider
    and (every at in kinds..ids - 1 { packed[at] == Int(finding.kinds[at - kinds]) })
    and every index, id in finding.fitting { packed.load_le64(ids + 8 * index) == id }
}

proof fn problem_is_laid_out(problem: Problem, finding: Finding) {
  about problem.says(finding)
  claim if problem.says(finding) { is_laid_out(problem.packed, finding) }

  ids_are_packed(finding.fitting)
}

// An id's last byte is never the divider.
pub fn Problem.is_unknown(self) -> Bool { @packed.last() == divider }

// Returns the wording, and replaces `kinds` and `fitting`.
pub fn Problem.unpack(self, edit kinds: List<Kind>, edit fitting: List<Size>) -> [u8] {
  claim every finding: Finding {
    if @says(finding) {
      finding == Finding { wording: result, kinds, fitting: fitting.map(id => Int(id)) }
    }
  }

  wording = @packed[..@packed.find_or_end(divider)]
  rest = @packed[wording.size + 1..]
  kinds.clear()
  for byte in rest[..rest.find_or_end(divider)] { kinds.push(Kind.all[byte]) }

  first = wording.size + kinds.size + 2
  fitting.clear()
  for index in 0..(@packed.size - first) / 8 {
    fitting.push(Int(@packed.load_le64(first + 8 * index)))
  }

  wording
}

// `rows` is a run of the lines of example rows that have the problem. It's empty if the step has no
// table.
data Sighting { problem: Span, line: Int, rows: Span }

// One file's findings. Each sighting's problem is a part of `problems`.
pub type Tally { pub counts: Counts, problems: List<u8> = [], sightings: List<Sighting> = [] }
  claim every sighting in @sightings {
    sighting.problem.start <= sighting.problem.end <= @problems.size
  }

spec fn Tally.is_sighting_of(self, index: Int, packed: [u8], line: Int) -> Bool {
  @sightings.get(index) is some(sighting)
    and sighting.line == line
    and @problems[sighting.problem.start..sighting.problem.end] == packed
}

spec fn Sighting.covers(self, row: Int?) -> Bool {
  if row is some(line) { @rows.start <= line < @rows.end }
}

// It has this problem for the step on one line, and for the row on another if there's a table.
pub spec fn Tally.lists(self, packed: [u8], line: Int, row: Int?) -> Bool {
  any index, sighting in @sightings {
    @is_sighting_of(index, packed, line) and sighting.covers(row)
  }
}

// The problem and the step's line that `add_row` would add a row to.
pub spec fn Tally.latest(self) -> ([u8], Int)? {
  last = try @sightings.last()
  (@problems[last.problem.start..last.problem.end], last.line)
}

// It has lost nothing that it had before.
pub spec fn Tally.extends(self, before: Tally) -> Bool {
  @counts.scenarios == before.counts.scenarios
    and @counts.drafts == before.counts.drafts
    and before.problems.is_prefix_of(@problems)
    and every index, was in before.sightings {
      @sightings.get(index) is some(now)
        and now.problem == was.problem
        and now.line == was.line
        and (was.rows.is_empty()
          or (now.rows.start == was.rows.start and now.rows.end >= was.rows.end))
    }
}

pub proof fn stays_listed(before: Tally, tally: Tally, packed: [u8], line: Int, row: Int?) {
  about before.lists(packed, line, row), tally.extends(before)
  claim if before.lists(packed, line, row) and tally.extends(before) {
    tally.lists(packed, line, row)
  }
}

pub fn Tally.new(counts: Counts = Counts()) -> Tally { Tally { counts } }

// Follow this with `add_row` for each row that has the problem.
pub fn Tally.add_problem(edit self, line: Int, wording: [u8], values: Values, fitting: [Size]) {
  spec packed = packing_of(finding_of(wording, values, fitting))
  claim @extends(old self) and @latest() == (packed, line) and @lists(packed, line, none)

  start = @problems.size
  @problems.reserve(256)
  pack(edit @problems, wording, values, fitting)
  if @sightings.last() is some(last)
      and last.line == line
      and last.problem.of(@problems) == @problems[start..] {
    @problems.truncate(start)
  } else {
    @sightings.push(Sighting {
      problem: Span { start, end: @problems.size },
      line,
      rows: Span.empty_at(0),
    })
  }
}

pub fn Tally.add_row(edit self, line: Size) {
  claim @extends(old self) and @latest() == (old self).latest()
  claim @latest() is some((packed, step)) and @lists(packed, step, line)

  edit last = @sightings[@sightings.size - 1]
  if last.rows.is_empty() { last.rows = Span.empty_at(line) }
  if last.rows.end == line {
    last.rows.end += 1
  } else {
    @sightings.push(Sighting { ..last, rows: Span { start: line, end: line + 1 } })
  }
}

// `file` is a position in the list of files.
pub data Place { file: Size, line: Int }

// A problem's sightings form a chain. The last one's `next` is 0.
data Link { place: Place, rows: Span, next: Size = 0 }
data Chain { first: Size, last: Size }

pub type Findings {
  pub readonly files: Int = 0,
  pub readonly counts: Counts = Counts(),
  pub readonly is_used: List<Bool>,  // For each phrase.
  problems: Map<List<u8>, Chain> = Map(),
  links: List<Link> = [],
}

// It starts with room for a few problems in each file. Room that isn't used costs little, whereas
// the blocks that a list outgrows stay in memory.
pub fn Findings.new(phrase_count: Size, file_count: Size = 0) -> Findings {
  var found = Findings { is_used: List.filled(phrase_count, false) }
  found.problems.reserve(2 * file_count)
  found.links.reserve(4 * file_count)
  found
}

pub fn Findings.problem_count(self) -> Size { @problems.size }

pub fn Findings.problem(self, index: Int) -> Problem { Problem { packed: @problems.key_at(index) } }

// Every phrase that's marked in `earlier` still is.
pub spec fn has_marks(is_used: [Bool], earlier: [Bool]) -> Bool {
  is_used.size == earlier.size and every id, was_used in earlier { is_used[id] or not was_used }
}

pub spec fn Findings.has_used(self, is_used: [Bool]) -> Bool {
  every id, flag in @is_used { flag or is_used.get(id) == false }
}

pub spec fn Findings.has_problems_of(self, tally: Tally) -> Bool {
  every sighting in tally.sightings {
    @problems.has(tally.problems[sighting.problem.start..sighting.problem.end])
  }
}

pub spec fn Findings.extends(self, before: Findings) -> Bool {
  has_marks(@is_used, before.is_used)
    and every packed, _ in before.problems { @problems.has(packed) }
}

// Whatever a file's tally lists is one of the problems that the report goes through.
pub proof fn listed_is_reported(found: Findings, tally: Tally, packed: [u8], line: Int, row: Int?) {
  require found.has_problems_of(tally), tally.lists(packed, line, row)
  claim any index in 0..found.problem_count() { found.problem(index).packed == packed }
}

pub fn Findings.mark_used(edit self, is_used: [Bool]) {
  claim has_marks(@is_used, old @is_used) and @has_used(is_used)

  for id, edit flag in @is_used { flag |= is_used[id] }
}

pub fn Findings.add(edit self, file: Size, tally: Tally) {
  claim @extends(old self) and @has_problems_of(tally)
  claim @counts.scenarios == old @counts.scenarios + tally.counts.scenarios
  claim @counts.drafts == old @counts.drafts + tally.counts.drafts
  claim @counts.ambiguous_in_drafts
    == old @counts.ambiguous_in_drafts + tally.counts.ambiguous_in_drafts

  @files += 1
  @counts.add(tally.counts)
  for index, sighting in tally.sightings {
    invariant @extends(old self)
    invariant every done in tally.sightings[..index] {
      @problems.has(tally.problems[done.problem.start..done.problem.end])
    }

    link = @links.size
    edit chain = @problems.get_or_insert(sighting.problem.of(tally.problems), Chain {
      first: link,
      last: link,
    })

    if chain.last != link { @links[chain.last].next = link }
    chain.last = link
    @links.push(Link { place: Place { file, line: sighting.line }, rows: sighting.rows })
  }
}

// Visits each step that has the problem, with its runs of rows. `runs` is scratch space.
pub inline fn Findings.each_place(
  self,
  problem: Int,
  edit runs: List<Span>,
  visit: fn(Place, [Span]),
) {
  var link = @links[@problems.value_at(problem).first]
  runs.clear()
  loop {
    if not link.rows.is_empty() { runs.push(link.rows) }
    if link.next == 0 { return visit(link.place, runs) }

    next = @links[link.next]
    if next.place != link.place {
      visit(link.place, runs)
      runs.clear()
    }

    link = next
  }
}
