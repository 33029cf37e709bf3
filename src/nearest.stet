// Finds the phrase whose wording is the fewest characters away from an unknown step's.
import masks { bitmask_x64, clear_first_set_bit, first_set_bit }
import ./distance { Census, Censuses, Pattern, Symbol, lanes, short_distance }
import ./phrases { Phrase }
import ./templates { hole_mark }
import ./values { Kind }

// Any value is one symbol. So are all the characters that no phrase has, as they can't match.
const hole: Symbol = 0
const foreign: Symbol = 1

// `latin` has the characters below U+0100, which are all that Portuguese needs.
type Alphabet {
  latin: [Symbol; 256] = [foreign; 256],
  others: Map<Char, Symbol> = Map(),
  size: Size = 2,
}

inline fn Alphabet.symbol(self, char: Char) -> Symbol {
  if Int(char) < 256 { @latin[Int(char)] } else { @others.get(char) else foreign }
}

inline fn Alphabet.add(edit self, char: Char) -> Symbol {
  known = @symbol(char)
  if known != foreign { return known }

  symbol = u32(@size)
  @size += 1
  if Int(char) < 256 { @latin[Int(char)] = symbol } else { @others[char] = symbol }
  symbol
}

inline fn spell(wording: [u8], edit symbols: List<Symbol>, symbol_for: fn(Char) -> Symbol) {
  var at: Size = 0, count = symbols.size
  symbols.grow_by(wording.size, hole)
  while at < wording.size {
    byte = wording[at]
    if byte < 0x80 {
      symbols[count] = symbol_for(Char(byte))
    } else if byte != hole_mark {
      (char, size) = wording.decode_char(at) else panic("a wording is UTF-8 between its holes")
      symbols[count] = symbol_for(char)
      at += size - 1
    }

    (at, count) = (at + 1, count + 1)
  }

  symbols.truncate(count)
}

// Phrases of about one length, one for each lane. `starts` divides `symbols` among them.
type Shelf { ids: List<Size>, symbols: List<Symbol>, starts: List<Size>, censuses: Censuses }

fn Shelf.new(phrases: [Phrase], ids: [Size], edit alphabet: Alphabet) -> Shelf {
  var symbols = List<Symbol>(), starts: List<Size> = [0], censuses = List<Census>()
  symbols.reserve_exact(ids.sum(id => phrases[id].wording.size))
  for id in ids {
    start = symbols.size
    spell(phrases[id].wording, edit symbols, char => alphabet.add(char))
    starts.push(symbols.size)
    censuses.push(Census.of(symbols[start..]))
  }

  Shelf { ids, symbols, starts, censuses: Censuses.of(censuses) }
}

fn Shelf.spelling(self, lane: Int) -> [Symbol] { @symbols[@starts[lane]..@starts[lane + 1]] }

// The shelves go from the shortest phrases to the longest, and `lengths` has each one's range.
pub type Finder { alphabet: Alphabet, lengths: List<(Int, Int)>, shelves: List<Shelf> }

pub fn Finder.new(phrases: [Phrase]) -> Finder {
  lengths = phrases.map(phrase => phrase.wording.count(byte => byte is not 0x80..=0xBF))
  var ids = List.filled_by(phrases.size, id => Size(id)), alphabet = Alphabet {}
  ids.sort_by_int(id => lengths[id])
  shelves = ids.chunks(lanes).map(chunk => Shelf(phrases, chunk, edit alphabet))
  ranges = ids.chunks(lanes).map(chunk => (lengths[chunk[0]], lengths[chunk[chunk.size - 1]]))
  Finder { alphabet, lengths: ranges, shelves }
}

// It's reused from step to step, to keep its memory. `tried` has a bit for each shelf's lanes.
pub type Search {
  finder: read Finder,
  phrases: [Phrase],
  step: List<Symbol> = [],
  pattern: Pattern? = none,
  positions: List<u64>,
  tried: List<u64>,
}

// `phrases` are those that the finder was made from.
pub fn Search.new(finder: Finder, phrases: [Phrase]) -> Search {
  Search {
    finder,
    phrases,
    positions: List.filled(finder.alphabet.size, u64(0)),
    tried: List.filled(finder.shelves.size, u64(0)),
  }
}

// Among phrases that are equally near, it prefers one that takes more of the step's kinds, and
// then the first. It's none only if there are no phrases.
pub simd fn Search.nearest(edit self, wording: [u8], kinds: [Kind]) -> Size? {
  if @phrases.is_empty() { return none }

  @step.clear()
  @pattern = none
  @tried.fill(0)
  spell(wording, edit @step, char => @finder.alphabet.symbol(char))
  census = Census.of(@step)

  // A typo leaves a step close to its phrase, so the search begins there, and widens if it must.
  var best = Rank { distance: Int.max_value(), kinds_refused: 0, id: 0 }, reach = 1
  loop {
    first = @finder.lengths.partition_point(range => range.1 < @step.size - reach)
    end = @finder.lengths.partition_point(range => range.0 <= @step.size + reach)
    for index in first..end {
      bounds = @finder.shelves[index].censuses.lower_bounds(census)
      limit = u8.of(reach) else 255
      var untried = bitmask_x64(k => bounds[k] <= limit) & ~@tried[index]
      untried &= ~u64(0) >> (lanes - @finder.shelves[index].ids.size)
      @tried[index] |= untried
      while untried != 0 {
        lane = first_set_bit(untried)
        untried = clear_first_set_bit(untried)
        if bounds[lane] > best.distance { continue }

        rank = @rank(index, lane, kinds)
        if rank < best { best = rank }
      }
    }

    if best.distance <= reach { return best.id }
    reach = min(2 * reach, best.distance)
  }
}

// Compared field by field, and the lowest wins.
data Rank { distance: Int, kinds_refused: Int, id: Size }

Rank is Ordered

inline fn Search.rank(edit self, shelf: Int, lane: Int, kinds: [Kind]) -> Rank {
  id = @finder.shelves[shelf].ids[lane]
  spelling = @finder.shelves[shelf].spelling(lane)
  distance = short_distance(@step, spelling, edit @positions) else {
    if @pattern is none { @pattern = Pattern(@step, @positions.size) }
    edit pattern = @pattern else panic("it has just been made")
    pattern.distance_to(spelling)
  }

  Rank { distance, kinds_refused: kinds.size - kinds_taken(@phrases[id], kinds), id }
}

fn kinds_taken(phrase: Phrase, kinds: [Kind]) -> Int {
  var taken = 0
  for index, slot in phrase.slots {
    if kinds.get(index) is some(kind) and slot.takes_kind(kind) { taken += 1 }
  }

  taken
}
