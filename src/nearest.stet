// Finds the phrase whose wording is the fewest characters away from an unknown step's.
import ./distance { Census, Pattern, Symbol }
import ./phrases { Phrase }
import ./templates { hole_mark }
import ./values { Kind }

// Any value is one symbol. So are all the characters that no phrase has, as they can't match.
const hole: Symbol = 0
const foreign: Symbol = 1
const reserved_symbols = 2

pub type Finder {
  phrases: [Phrase],
  alphabet: Map<Char, Symbol>,
  spellings: List<List<Symbol>>,
  censuses: List<Census>,
}

pub fn Finder.new(phrases: [Phrase]) -> Finder {
  var alphabet = Map<Char, Symbol>()
  spellings = phrases.map(phrase => {
    spell(
      phrase.wording,
      char => alphabet.get_or_insert(char, u32(reserved_symbols + alphabet.size)),
    )
  })

  censuses = spellings.map(spelling => Census.of(spelling))
  Finder { phrases, alphabet, spellings, censuses }
}

fn spell(wording: [u8], symbol_for: fn(Char) -> Symbol) -> List<Symbol> {
  var symbols = List<Symbol>(), at = 0
  while at < wording.size {
    if wording[at] == hole_mark {
      symbols.push(hole)
      at += 1
    } else {
      (char, size) = wording.decode_char(at) else panic("a wording is UTF-8 between its holes")
      symbols.push(symbol_for(char))
      at += size
    }
  }

  symbols
}

// Among phrases that are equally near, it prefers one that takes more of the step's kinds, and
// then the first. It's none only if there are no phrases.
pub fn Finder.nearest(self, wording: [u8], kinds: [Kind]) -> Size? {
  step = spell(wording, char => @alphabet.get(char) else foreign)
  var pattern = Pattern(step, reserved_symbols + @alphabet.size)
  bounds = Census.of(step).lower_bounds(@censuses)

  // Starting from the likeliest phrase lets the bounds rule out most of the others.
  var best = @rank(try bounds.find_min_by(bound => bound), edit pattern, kinds)
  for id, bound in bounds {
    if bound > best.distance { continue }

    rank = @rank(id, edit pattern, kinds)
    if rank < best { best = rank }
  }

  best.id
}

// Compared field by field, and the lowest wins.
data Rank { distance: Int, kinds_refused: Int, id: Size }

Rank is Ordered

fn Finder.rank(self, id: Size, edit step: Pattern, kinds: [Kind]) -> Rank {
  Rank {
    distance: step.distance_to(@spellings[id]),
    kinds_refused: kinds.size - kinds_taken(@phrases[id], kinds),
    id,
  }
}

fn kinds_taken(phrase: Phrase, kinds: [Kind]) -> Int {
  var taken = 0
  for index, slot in phrase.slots {
    if kinds.get(index) is some(kind) and slot.takes_kind(kind) { taken += 1 }
  }

  taken
}
