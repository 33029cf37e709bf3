// Finds the phrases that a step fits.
import ./phrases { Phrases }
import ./values { Values }

pub type Catalog { pub readonly phrases: Phrases, by_wording: Map<List<u8>, List<Size>> }
  // The index lists every form under its own wording, once, and under no other.
  claim every id, form in @phrases.forms {
    @by_wording.get(form.wording) is some(ids) and ids.has(id)
  }
  claim every wording, ids in @by_wording {
    every id in ids {
      id < @phrases.forms.size and @phrases.forms[id].wording == wording
    }
  }
  claim every _, ids in @by_wording { is_rising(ids) and not ids.is_empty() }

spec fn is_rising(ids: [Size]) -> Bool {
  every later in 0..ids.size {
    every earlier in 0..later { ids[earlier] < ids[later] }
  }
}

pub fn Catalog.new(take phrases: Phrases) -> Catalog {
  claim result.phrases == phrases

  var by_wording = Map<List<u8>, List<Size>>()
  for id, form in phrases.forms {
    invariant every _, ids in by_wording {
      is_rising(ids) and every done in ids { done < id }
    }

    by_wording.get_or_insert(form.wording, []).push(id)
  }

  Catalog { phrases, by_wording }
}

// No other form has this one's wording.
pub spec fn Catalog.is_alone(self, id: Int) -> Bool {
  forms = @phrases.forms
  0 <= id < forms.size
    and every other, form in forms { other == id or form.wording != forms[id].wording }
}

pub fn Catalog.has_own_wording(self, id: Size) -> Bool {
  claim if result { @is_alone(id) }

  @by_wording.get(@phrases.forms[id].wording)?.size == 1
}

pub spec fn Catalog.is_wording(self, wording: [u8]) -> Bool {
  any form in @phrases.forms { form.wording == wording }
}

pub fn Catalog.has_wording(self, wording: [u8]) -> Bool {
  claim result == @is_wording(wording)

  @by_wording.has(wording)
}

pub type Verdict = unknown | matched | ambiguous

// A matched step has a deciding form, which is the first that it fits.
pub data Judgment { verdict: Verdict, form: Size? = none }

// The definition of a fit, which doesn't use the index. A step fits a phrase if it fits any of its
// forms.
pub spec fn Catalog.fits(self, id: Int, wording: [u8], values: Values) -> Bool {
  opaque

  any form in @phrases.forms { form.phrase == id and form.fits(wording, values) }
}

// `fitting` has every phrase that the step fits, once and in order, and the verdict follows from
// their number.
pub spec fn Catalog.is_judgment(
  self,
  verdict: Verdict,
  fitting: [Size],
  wording: [u8],
  values: Values,
) -> Bool {
  is_rising(fitting)
    and (every id in fitting { @fits(id, wording, values) })
    and (every id in 0..@phrases.list.size { fitting.has(id) or not @fits(id, wording, values) })
    and (verdict is :unknown) == (fitting.size == 0)
    and (verdict is :ambiguous) == (fitting.size >= 2)
}

// Just a matched step has a deciding form. It fits that one, and no earlier one.
pub spec fn Catalog.is_decided(self, judgment: Judgment, wording: [u8], values: Values) -> Bool {
  deciding = judgment.form else return judgment.verdict is not :matched
  judgment.verdict is :matched
    and deciding < @phrases.forms.size
    and every id in 0..=deciding { @phrases.forms[id].fits(wording, values) == (id == deciding) }
}

// The phrases that the step fits, found by trying every one.
pub spec fn Catalog.all_fitting(self, wording: [u8], values: Values) -> [Int] {
  claim every id in 0..@phrases.list.size { result.has(id) == @fits(id, wording, values) }

  range_list(0, @phrases.list.size).filter(id => @fits(id, wording, values))
}

pub proof fn has_one_judgment(
  catalog: Catalog,
  verdict: Verdict,
  fitting: [Size],
  wording: [u8],
  values: Values,
) {
  about catalog.is_judgment(verdict, fitting, wording, values)
  claim if catalog.is_judgment(verdict, fitting, wording, values) {
    catalog.all_fitting(wording, values) == fitting.map(id => Int(id))
  }

  if catalog.is_judgment(verdict, fitting, wording, values) {
    same_members_sorted(
      catalog.all_fitting(wording, values),
      fitting.map(id => Int(id)),
      (a, b) => a < b,
    )
  }
}

// Replaces `fitting` with the ids of the phrases that the step fits.
pub fn Catalog.judge(self, wording: [u8], values: Values, edit fitting: List<Size>) -> Judgment {
  claim @is_judgment(result.verdict, fitting, wording, values)
  claim @is_decided(result, wording, values)
  claim every id in fitting { @fits(id, wording, values) }
  claim every id in 0..@phrases.list.size {
    if @fits(id, wording, values) { fitting.has(id) }
  }

  claim (result.verdict is :unknown) == fitting.is_empty()

  // A step that fits two phrases is ambiguous, and no other step is.
  claim every second in 0..@phrases.list.size {
    every first in 0..second {
      if @fits(first, wording, values) and @fits(second, wording, values) {
        result.verdict is :ambiguous
      }
    }
  }

  // No phrase is ambiguous with itself, however many of its forms the step fits.
  claim if result.verdict is :ambiguous { fitting.size >= 2 and fitting[0] != fitting[1] }

  fitting.clear()
  candidates = @by_wording.get(wording) else return Judgment { verdict: :unknown }
  var deciding: Size? = none
  for at, id in candidates {
    invariant every done in 0..at {
      tried = @phrases.forms[candidates[done]]
      if tried.takes(values) { fitting.has(tried.phrase) }
    }

    invariant every found in fitting {
      at > 0
        and found <= @phrases.forms[candidates[at - 1]].phrase
        and @fits(found, wording, values)
    }

    invariant if fitting.size == 1 {
      @is_decided(Judgment { verdict: :matched, form: deciding }, wording, values)
    }

    form = @phrases.forms[id]
    if fitting.last() != form.phrase and form.accepts(values) {
      fitting.push(form.phrase)
      deciding = id
    }
  }

  match fitting.size {
    0 => Judgment { verdict: :unknown }
    1 => Judgment { verdict: :matched, form: deciding }
    else => Judgment { verdict: :ambiguous }
  }
}
