// Judges a sketched step once for all of its rows, where the kinds of its values are enough to.
import ./catalog { Catalog, Verdict }
import ./kind_sets { KindSet, first_kind, only }
import ./phrases { Phrase }
import ./sketch { Sketch }
import ./source { Span }
import ./values { Kind, Values }
import ./windows { padding }

// A phrase that doesn't fit in an entry, or finds no bucket, is left to the catalog.
const words = 16
const max_wording = 8 * words
const max_slots = 7
const max_probes = 4

// A phrase that has its wording to itself. `refused` has a KindSet for each of its holes.
data Entry { wording: Span, refused: u64, id: Size }

pub type Shortcuts {
  pub readonly catalog: Catalog,
  buckets: List<u32>,  // One more than an entry's index, or 0.
  entries: List<Entry> = [],
  wordings: List<u8> = [],
  spelled_out: Set<List<u8>> = Set(),  // The wordings of phrases that ask for an exact value.
}

// The bytes from 128 - n on are a mask for n bytes.
const keep: List<u8> =
  List.filled_by(2 * max_wording, at => if at < max_wording { u8(0xFF) } else { 0 })

inline fn load(bytes: [u8], wording: Span) -> [u64; words] {
  window = bytes[wording.start..wording.start + max_wording]
  skipped = max_wording - wording.size()
  mask = keep[skipped..skipped + max_wording]
  var row = [u64(0); words]
  for k in 0..words { row[k] = window.load_le64(8 * k) & mask.load_le64(8 * k) }
  row
}

const odd_multiplier: u64 = 0x9E37_79B9_7F4A_7C15
const salts: List<u64> = List.filled_by(words, k => u64(k + 1) *% odd_multiplier)

inline fn Shortcuts.first_bucket(self, row: [u64; words]) -> Int {
  var hash: u64 = 0
  for k in 0..words {
    word = row[k] ^ salts[k]
    hash = hash +% (word >> 32) *% (word & 0xFFFF_FFFF)
  }

  Int((hash *% odd_multiplier).mul_high(u64(@buckets.size - max_probes)))
}

pub simd fn Shortcuts.new(take catalog: Catalog) -> Shortcuts {
  buckets = List.filled(8 * catalog.phrases.size + max_probes, u32(0))
  var shortcuts = Shortcuts { catalog: Catalog([]), buckets }
  shortcuts.wordings.reserve_exact(catalog.phrases.sum(phrase => phrase.wording.size) + padding)
  for phrase in catalog.phrases { shortcuts.wordings.extend(phrase.wording) }
  shortcuts.wordings.grow_by(padding, 0)

  var wording = Span.empty_at(0)
  for id, phrase in catalog.phrases {
    wording = Span { start: wording.end, end: wording.end + phrase.wording.size }
    if phrase.slots.any(slot => slot is :exactly(_, _)) {
      _ = shortcuts.spelled_out.add(phrase.wording)
    } else if wording.size() <= max_wording
        and phrase.slots.size <= max_slots
        and catalog.has_one(phrase.wording) {
      shortcuts.add(Entry { wording, refused: refused_by(phrase), id })
    }
  }

  shortcuts.catalog = catalog
  shortcuts
}

inline fn Shortcuts.add(edit self, entry: Entry) {
  first = @first_bucket(load(@wordings, entry.wording))
  probe = @buckets[first..first + max_probes].find(0) else return
  @buckets[first + probe] = u32.of(@entries.size + 1) else return
  @entries.push(entry)
}

fn refused_by(phrase: Phrase) -> u64 {
  var refused = u64(~only(:text))  // For the hole at the step's end.
  for slot in reverse phrase.slots {
    var taken: KindSet = 0
    for kind in Kind.all {
      if slot.takes_kind(kind) { taken |= only(kind) }
    }

    refused = (refused << 8) | u64(~taken)
  }

  refused
}

// If this returns a phrase, the step fits it in every row, and fits no other.
pub inline fn Shortcuts.sole_fit(self, sketch: Sketch, step: Size) -> Size? {
  wording = sketch.wording(step)
  if wording.size() > max_wording { return none }

  row = load(sketch.wordings, wording)
  first = @first_bucket(row)
  for bucket in @buckets[first..first + max_probes] {
    if bucket == 0 { return none }

    entry = @entries[bucket - 1]
    if entry.wording.size() != wording.size() { continue }

    known = load(@wordings, entry.wording)
    var differences: u64 = 0
    for k in 0..words { differences |= known[k] ^ row[k] }
    if differences != 0 { continue }

    kinds = sketch.kinds.load_le64(sketch.holes(step).start)
    return if (kinds & entry.refused) == 0 { entry.id } else { none }
  }

  none
}

// Judges the step as the catalog does, unless its rows could differ. `values` is scratch space, and
// has the step's kinds afterward if it didn't match.
pub inline fn Shortcuts.judge_by_kinds(
  self,
  sketch: Sketch,
  step: Size,
  edit values: Values,
  edit fitting: List<Size>,
) -> Verdict? {
  if not sketch.is_uniform(step) { return none }
  if @sole_fit(sketch, step) is some(id) {
    fitting.clear()
    fitting.push(id)
    return :matched
  }

  wording = sketch.wording(step).of(sketch.wordings)
  if @spelled_out.has(wording) { return none }

  values.clear()
  for kinds in sketch.holes(step).of(sketch.kinds) { values.add_unspelled(first_kind(kinds)) }
  @catalog.judge(wording, values, edit fitting)
}
