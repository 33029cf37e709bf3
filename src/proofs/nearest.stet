// Why the forms that a search passes over can't be nearer than the one that it finds.
part of nearest

spec fn Alphabet.extends(self, before: Alphabet) -> Bool {
  every code: Code {
    before.symbol(code) == foreign or @symbol(code) == before.symbol(code)
  }
}

spec fn Alphabet.spells(self, codes: [Code], symbols: [Symbol]) -> Bool {
  symbols.size == codes.size
    and every at, symbol in symbols { symbol != foreign and symbol == @symbol(codes[at]) }
}

spec fn Alphabet.spells_form(self, forms: [Form], id: Int, symbols: [Symbol]) -> Bool {
  forms.get(id) is some(form) and @spells(characters(form.wording, 0), symbols)
}

// A step may have foreign characters too.
spec fn Alphabet.reads(self, wording: [u8], symbols: [Symbol]) -> Bool {
  codes = characters(wording, 0)
  symbols.size == codes.size and every at, symbol in symbols { symbol == @symbol(codes[at]) }
}

spec fn spelling_in(symbols: [Symbol], starts: [Size], lane: Int) -> [Symbol]? {
  symbols.slice(try starts.get(lane), try starts.get(lane + 1))
}

spec fn Shelf.spelling_of(self, lane: Int) -> [Symbol] {
  spelling_in(@symbols, @starts, lane) else []
}

spec fn Shelf.holds(self, forms: [Form], alphabet: Alphabet) -> Bool {
  every lane, id in @ids {
    spelling_in(@symbols, @starts, lane) is some(spelling)
      and @shortest <= spelling.size <= @longest
      and @censuses.has(lane, spelling)
      and alphabet.spells_form(forms, id, spelling)
  }
}

spec fn Finder.has_rank(self, wording: [u8], best: Rank) -> Bool {
  best.distance == no_rank.distance
    or (best.id < @forms.size and best.distance == @distance(wording, best.id))
}

spec fn Finder.has_tried(self, tried: [u64], wording: [u8], best: Rank) -> Bool {
  @has_rank(wording, best) and every index, shelf in @shelves {
    every lane, id in shelf.ids {
      not has_bit(tried.get(index) else 0, lane) or best.distance <= @distance(wording, id)
    }
  }
}

spec fn Finder.has_none_under(self, shelf: Shelf, wording: [u8], edits: Int) -> Bool {
  every id in shelf.ids { edits <= @distance(wording, id) }
}

proof fn symbols_keep_distance(
  finder: Finder,
  index: Int,
  lane: Int,
  wording: [u8],
  step: [Symbol],
) {
  require 0 <= index < finder.shelves.size, finder.alphabet.reads(wording, step)

  spec shelf = finder.shelves[index]

  require 0 <= lane < shelf.ids.size

  claim edit_distance(step, shelf.spelling_of(lane)) == finder.distance(wording, shelf.ids[lane])

  (spelling, codes) =
    (shelf.spelling_of(lane), characters(finder.forms[shelf.ids[lane]].wording, 0))
  distance.tables_agree(characters(wording, 0), codes, 0, step, spelling, step.size, spelling.size)
}

proof fn censuses_are_bounds(
  finder: Finder,
  index: Int,
  wording: [u8],
  step: [Symbol],
  census: Census,
  bounds: [u8; lanes],
) {
  require 0 <= index < finder.shelves.size, finder.alphabet.reads(wording, step), census.is_of(step)

  spec shelf = finder.shelves[index]

  require shelf.censuses.are_bounds(census, bounds)

  claim every lane, id in shelf.ids {
    lane < lanes and bounds[lane] <= finder.distance(wording, id)
  } by {
    symbols_keep_distance(finder, index, lane, wording, step)
    distance.bound_is_no_more_than_distance(
      shelf.censuses,
      census,
      bounds,
      lane,
      step,
      shelf.spelling_of(lane),
    )
  }
}
