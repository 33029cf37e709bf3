// Finds the phrases that a step fits. A phrase's id is its position in the list.
import ./phrases { Phrase }
import ./values { Values }

pub type Catalog { pub readonly phrases: List<Phrase>, by_wording: Map<List<u8>, List<Size>> }
  // The index lists every phrase under its own wording, once, and under no other.
  claim every id, phrase in @phrases {
    @by_wording.get(phrase.wording) is some(ids) and ids.has(id)
  }
  claim every wording, ids in @by_wording {
    every id in ids { id < @phrases.size and @phrases[id].wording == wording }
  }
  claim every _, ids in @by_wording { is_rising(ids) and not ids.is_empty() }

spec fn is_rising(ids: [Size]) -> Bool {
  every later in 0..ids.size {
    every earlier in 0..later { ids[earlier] < ids[later] }
  }
}

pub fn Catalog.new(phrases: [Phrase]) -> Catalog {
  claim result.phrases == phrases

  var catalog = Catalog { phrases: [], by_wording: Map() }
  for phrase in phrases { catalog.add(phrase) }

  catalog
}

fn Catalog.add(edit self, phrase: Phrase) {
  claim @phrases == old @phrases + [phrase]

  @by_wording.get_or_insert(phrase.wording, []).push(@phrases.size)
  @phrases.push(phrase)
}

// No other phrase has this one's wording.
pub spec fn Catalog.is_alone(self, id: Int) -> Bool {
  0 <= id < @phrases.size
    and every other, phrase in @phrases { other == id or phrase.wording != @phrases[id].wording }
}

pub fn Catalog.has_own_wording(self, id: Size) -> Bool {
  claim if result { @is_alone(id) }

  @by_wording.get(@phrases[id].wording)?.size == 1
}

pub spec fn Catalog.is_wording(self, wording: [u8]) -> Bool {
  any phrase in @phrases { phrase.wording == wording }
}

pub fn Catalog.has_wording(self, wording: [u8]) -> Bool {
  claim result == @is_wording(wording)

  @by_wording.has(wording)
}

pub type Verdict = unknown | matched | ambiguous

// The definition of a fit, which doesn't use the index.
pub spec fn Catalog.fits(self, id: Int, wording: [u8], values: Values) -> Bool {
  0 <= id < @phrases.size and @phrases[id].wording == wording and @phrases[id].takes(values)
}

// `fitting` has every phrase that the step fits, once and in order, and the verdict follows from
// their number.
pub spec fn Catalog.is_judgment(
  self,
  verdict: Verdict,
  fitting: [Size],
  wording: [u8],
  values: Values,
) -> Bool {
  is_rising(fitting)
    and (every id in fitting { @fits(id, wording, values) })
    and (every id in 0..@phrases.size { fitting.has(id) or not @fits(id, wording, values) })
    and (verdict is :unknown) == (fitting.size == 0)
    and (verdict is :ambiguous) == (fitting.size >= 2)
}

// The phrases that the step fits, found by trying every one.
pub spec fn Catalog.all_fitting(self, wording: [u8], values: Values) -> [Int] {
  claim every id in 0..@phrases.size { result.has(id) == @fits(id, wording, values) }

  range_list(0, @phrases.size).filter(id => @fits(id, wording, values))
}

pub proof fn has_one_judgment(
  catalog: Catalog,
  verdict: Verdict,
  fitting: [Size],
  wording: [u8],
  values: Values,
) {
  about catalog.is_judgment(verdict, fitting, wording, values)
  claim if catalog.is_judgment(verdict, fitting, wording, values) {
    catalog.all_fitting(wording, values) == fitting.map(id => Int(id))
  }

  if catalog.is_judgment(verdict, fitting, wording, values) {
    same_members_sorted(
      catalog.all_fitting(wording, values),
      fitting.map(id => Int(id)),
      (a, b) => a < b,
    )
  }
}

// Replaces `fitting` with the ids of the phrases that the step fits.
pub fn Catalog.judge(self, wording: [u8], values: Values, edit fitting: List<Size>) -> Verdict {
  claim @is_judgment(result, fitting, wording, values)
  claim every id in fitting { @fits(id, wording, values) }
  claim every id in 0..@phrases.size {
    if @fits(id, wording, values) { fitting.has(id) }
  }

  claim (result is :unknown) == fitting.is_empty()

  // A step that fits two phrases is ambiguous, and no other step is.
  claim every second in 0..@phrases.size {
    every first in 0..second {
      if @fits(first, wording, values) and @fits(second, wording, values) { result is :ambiguous }
    }
  }

  claim if result is :ambiguous { fitting.size >= 2 and fitting[0] != fitting[1] }

  fitting.clear()
  candidates = @by_wording.get(wording) else return :unknown
  for at, id in candidates {
    invariant every done in 0..at {
      if @phrases[candidates[done]].takes(values) { fitting.has(candidates[done]) }
    }

    invariant every found in fitting { at > 0 and found <= candidates[at - 1] }

    if @phrases[id].accepts(values) { fitting.push(id) }
  }

  match fitting.size {
    0 => :unknown
    1 => :matched
    else => :ambiguous
  }
}
