// Finds the form of a phrase whose wording is the fewest characters away from an unknown step's.
part proofs/nearest

import masks { bitmask_x64, clear_first_set_bit, first_set_bit }
import ./distance { Census, Censuses, Pattern, Symbol, edit_distance, lanes, short_distance }
import ./phrases { Form }
import ./templates { hole_mark }
import ./values { Kind }

// A character's code point, or `hole` for any value.
type Code = u32

const hole: Code = 0x11_0000

// A wording's characters, from one of its bytes on.
pub spec fn characters(wording: [u8], at: Int) -> [Code] {
  decreases max(wording.size - at, 0)

  byte = wording.get(at) else return []
  if byte < 0x80 { return [Code(byte)] + characters(wording, at + 1) }
  if byte == hole_mark { return [hole] + characters(wording, at + 1) }

  (char, size) = wording.decode_char(at) else return []
  [Code(Int(char))] + characters(wording, at + size)
}

inline fn add_characters(wording: [u8], edit codes: List<Code>) {
  claim codes == old codes + characters(wording, 0)

  var at: Size = 0, count = codes.size
  codes.grow_by(wording.size, 0)
  while at < wording.size {
    invariant count <= codes.size
      and codes[..count] + characters(wording, at) == old codes + characters(wording, 0)

    byte = wording[at]
    if byte < 0x80 {
      codes[count] = byte
    } else if byte == hole_mark {
      codes[count] = hole
    } else {
      (char, size) = wording.decode_char(at) else panic("a wording is UTF-8 between its holes")
      codes[count] = Code(Int(char))
      at += size - 1
    }

    (at, count) = (at + 1, count + 1)
  }

  codes.truncate(count)
}

// All the characters that no form has are one symbol, as they can't match.
const foreign: Symbol = 0

// `latin` has the characters below U+0100, which are all that Portuguese needs.
type Alphabet {
  latin: [Symbol; 256] = [foreign; 256],
  others: Map<Code, Symbol> = Map(),
  size: Size = 1,
}
  // No two characters that it has share a symbol.
  claim every code: Code { @symbol(code) < @size }
  claim every code: Code {
    every other: Code {
      code == other or @symbol(code) == foreign or @symbol(code) != @symbol(other)
    }
  }

inline fn Alphabet.symbol(self, code: Code) -> Symbol {
  if code < 256 { @latin[code] } else { @others.get(code) else foreign }
}

inline fn Alphabet.add(edit self, code: Code) -> Symbol {
  claim @extends(old self) and result == @symbol(code) and result != foreign

  known = @symbol(code)
  if known != foreign { return known }

  symbol = u32(@size)
  @size += 1
  if code < 256 { @latin[code] = symbol } else { @others[code] = symbol }
  symbol
}

// Appends a form's symbols.
inline fn Alphabet.learn(edit self, wording: [u8], edit symbols: List<Symbol>) {
  spec codes = characters(wording, 0)
  claim @extends(old self)
    and (old symbols).is_prefix_of(symbols)
    and @spells(codes, symbols[old symbols.size..])

  start = symbols.size
  add_characters(wording, edit symbols)
  edit added = symbols[start..]
  for at in 0..added.size {
    invariant @extends(old self)
      and @spells(codes[..at], added[..at])
      and added[at..] == codes[at..]

    added[at] = @add(added[at])
  }
}

// Forms of about one length, one for each lane. `starts` divides `symbols` among them.
type Shelf {
  ids: List<Size>,
  symbols: List<Symbol>,
  starts: List<Size>,
  shortest: Int,
  longest: Int,
  censuses: Censuses,
}

fn Shelf.new(forms: [Form], ids: [Size], edit alphabet: Alphabet) -> Shelf {
  claim alphabet.extends(old alphabet) and result.ids == ids and result.holds(forms, alphabet)

  var symbols = List<Symbol>(), starts: List<Size> = [0], censuses = List<Census>()
  var shortest = Int.max_value(), longest = 0
  symbols.reserve_exact(ids.sum(id => forms[id].wording.size))
  for lane, id in ids {
    invariant alphabet.extends(old alphabet)
      and censuses.size == lane
      and starts.size == lane + 1
      and starts[lane] == symbols.size
    invariant every done in 0..lane {
      spelling_in(symbols, starts, done) is some(spelling)
        and shortest <= spelling.size <= longest
        and censuses[done].is_of(spelling)
        and alphabet.spells_form(forms, ids[done], spelling)
    }

    start = symbols.size
    alphabet.learn(forms[id].wording, edit symbols)
    starts.push(symbols.size)
    censuses.push(Census.of(symbols[start..]))
    (shortest, longest) = (min(shortest, symbols.size - start), max(longest, symbols.size - start))
  }

  Shelf { ids, symbols, starts, shortest, longest, censuses: Censuses.of(censuses) }
}

fn Shelf.spelling(self, lane: Int) -> [Symbol] { @symbols[@starts[lane]..@starts[lane + 1]] }

// The shelves go from the shortest forms to the longest.
pub type Finder {
  alphabet: Alphabet,
  shelves: List<Shelf>,
  pub readonly forms: ProofOnly<List<Form>>,
}
  claim every shelf in @shelves { shelf.holds(@forms, @alphabet) }
  claim every id in 0..@forms.size {
    any shelf in @shelves { shelf.ids.any(own => own == id) }
  }

pub fn Finder.new(forms: [Form]) -> Finder {
  claim result.forms == forms

  lengths = forms.map(form => form.wording.count(byte => byte is not 0x80..=0xBF))
  var ids = List.filled_by(forms.size, id => Size(id)), alphabet = Alphabet {}
  ids.sort_by_int(id => lengths[id])
  var shelves = List<Shelf>()
  shelves.reserve_exact(ids.size.ceil_div(lanes))
  for first in 0..ids.size by lanes {
    invariant every shelf in shelves { shelf.holds(forms, alphabet) }
    invariant every at, id in ids {
      at >= first or any shelf in shelves { shelf.ids.has(id) }
    }

    shelves.push(Shelf(forms, ids[first..min(first + lanes, ids.size)], edit alphabet))
  }

  Finder { alphabet, shelves, forms: proof_only(forms) }
}

// How many edits a form is from a step's wording.
pub spec fn Finder.distance(self, wording: [u8], id: Int) -> Int {
  opaque

  form = @forms.get(id) else return 0
  edit_distance(characters(wording, 0), characters(form.wording, 0))
}

// It's reused from step to step, to keep its memory. `tried` has a bit for each shelf's lanes.
pub type Search {
  pub readonly finder: read Finder,
  forms: [Form],
  step: List<Symbol> = [],
  pattern: Pattern? = none,
  positions: List<u64>,
  tried: List<u64>,
}
  claim @positions.all(mask => mask == 0)
  claim if @pattern is some(pattern) { pattern.text == @step }

// `forms` are those that the finder was made from.
pub fn Search.new(finder: Finder, forms: [Form]) -> Search {
  Search {
    finder,
    forms,
    positions: List.filled(finder.alphabet.size, u64(0)),
    tried: List.filled(finder.shelves.size, u64(0)),
  }
}

// Among forms that are equally near, it prefers one that takes more of the step's kinds, and
// then the first. It's none only if there are no forms.
pub simd fn Search.nearest(edit self, wording: [u8], kinds: [Kind]) -> Size? {
  claim (result is none) == @forms.is_empty()

  // No form is nearer than this one, however many were passed over.
  claim if result is some(id) {
    id < @finder.forms.size and every other in 0..@finder.forms.size {
      @finder.distance(wording, id) <= @finder.distance(wording, other)
    }
  }

  if @forms.is_empty() { return none }

  @pattern = none
  @step.clear()
  @tried.fill(0)
  add_characters(wording, edit @step)
  for edit symbol in @step { symbol = @finder.alphabet.symbol(symbol) }
  census = Census.of(@step)

  // A typo leaves a step close to its form, so the search begins there, and widens if it must.
  var best = no_rank, reach = 1
  loop {
    invariant @finder.has_tried(@tried, wording, best) and reach < no_rank.distance

    for index, shelf in @finder.shelves {
      // No form that has been tried beats `best`, nor does one in reach on an earlier shelf.
      invariant @finder.has_tried(@tried, wording, best)
      invariant every done in @finder.shelves[..index] {
        @finder.has_none_under(done, wording, min(best.distance, reach + 1))
      }

      if shelf.shortest - reach <= @step.size <= shelf.longest + reach {
        @try_shelf(index, wording, kinds, census, reach, edit best)
      }
    }

    if best.distance <= reach { return best.id }
    reach = min(2 * reach, best.distance)
  }
}

// Ranks those of a shelf's forms that may be within reach, and haven't been tried.
inline fn Search.try_shelf(
  edit self,
  index: Size,
  _wording: [u8],
  kinds: [Kind],
  census: Census,
  reach: Int,
  edit best: Rank,
) {
  proved require @finder.alphabet.reads(_wording, @step)
    and census.is_of(@step)
    and @finder.has_tried(@tried, _wording, best)
  claim @finder.has_tried(@tried, _wording, best) and best.distance <= old best.distance
  claim @finder.has_none_under(@finder.shelves[index], _wording, min(best.distance, reach + 1))

  shelf = @finder.shelves[index]
  bounds = shelf.censuses.lower_bounds(census)
  proof censuses_are_bounds(@finder, index, _wording, @step, census, bounds)
  limit = u8.of(reach) else 255
  present = ~u64(0) >> (lanes - shelf.ids.size)
  var untried = bitmask_x64(k => bounds[k] <= limit) & ~@tried[index] & present
  @tried[index] |= untried
  while untried != 0 {
    invariant @finder.has_rank(_wording, best) and best.distance <= old best.distance
    invariant every lane, id in shelf.ids {
      has_bit(untried, lane)
        or not has_bit(@tried[index], lane)
        or best.distance <= @finder.distance(_wording, id)
    }

    lane = first_set_bit(untried)
    untried = clear_first_set_bit(untried)
    if bounds[lane] > best.distance { continue }

    rank = @rank(index, lane, kinds)
    proof symbols_keep_distance(@finder, index, lane, _wording, @step)
    if rank < best { best = rank }
  }

  prove every lane in 0..shelf.ids.size {
    has_bit(present, lane) and (bounds[lane] > limit or has_bit(@tried[index], lane))
  }
}

// Compared field by field, and the lowest wins.
data Rank { distance: Int, kinds_refused: Int, id: Size }

Rank is Ordered

const no_rank = Rank { distance: Int.max_value(), kinds_refused: 0, id: 0 }

inline fn Search.rank(edit self, shelf: Int, lane: Int, kinds: [Kind]) -> Rank {
  claim result.id == @finder.shelves[shelf].ids[lane]
  claim result.distance == edit_distance(@step, @finder.shelves[shelf].spelling_of(lane))

  id = @finder.shelves[shelf].ids[lane]
  spelling = @finder.shelves[shelf].spelling(lane)
  distance = short_distance(@step, spelling, edit @positions) else {
    if @pattern is none { @pattern = Pattern(@step, @positions.size) }
    edit pattern = @pattern else panic("it has just been made")
    pattern.distance_to(spelling)
  }

  Rank { distance, kinds_refused: kinds.size - kinds_taken(@forms[id], kinds), id }
}

fn kinds_taken(form: Form, kinds: [Kind]) -> Int {
  var taken = 0
  for index, slot in form.slots {
    if kinds.get(index) is some(kind) and slot.takes_kind(kind) { taken += 1 }
  }

  taken
}
