// Judges a sketched step once for all of its rows, where the kinds of its values are enough to.
import masks { first_set_bit }
import ./catalog { Catalog, Verdict }
import ./gherkin { Step }
import ./kind_sets { KindSet, first_kind, only }
import ./phrases { Phrase }
import ./sketch { Sketch }
import ./source { Span }
import ./tables { Header }
import ./values { Kind, Values }
import ./windows { differences, window_size }

// A phrase that doesn't fit in an entry, or finds no bucket, is left to the catalog.
const max_wording = 119  // This makes an entry two cache lines.
const max_slots = 7
const probes = 3

// A phrase that has its wording to itself. `refused` has a KindSet for each of its holes.
data Entry { wording: [u8; max_wording] = [0; max_wording], size: u8 = 0, refused: u64 = ~u64(0) }

// An empty bucket leads to entry 0, which refuses everything. Entry n + 1 is for phrase n.
data Bucket { tag: u32 = 0, entry: u32 = 0 }

pub type Shortcuts {
  pub readonly catalog: Catalog,
  buckets: List<Bucket>,
  entries: List<Entry>,
  spelled_out: Set<List<u8>>,  // The wordings of phrases that ask for an exact value.
}

const hashed = 2 * window_size
const odd_multiplier: u64 = 0x9E37_79B9_7F4A_7C15
const salts: List<u64> = List.filled_by(hashed / 8, k => u64(k + 1) *% odd_multiplier)

// The bytes from `hashed - n` on are a mask for n bytes.
const keep: List<u8> = List.filled_by(2 * hashed, at => if at < hashed { u8(0xFF) } else { 0 })

inline fn hash_of(bytes: [u8], wording: Span) -> u64 {
  window = bytes[wording.start..wording.start + hashed]
  skipped = max(hashed - wording.size(), 0)
  mask = keep[skipped..skipped + hashed]
  var words = [u64(0); hashed / 8], hash: u64 = 0
  for k in 0..hashed / 8 {
    words[k] = (window.load_le64(8 * k) & mask.load_le64(8 * k)) ^ salts[k]
  }

  for k in 0..hashed / 8 { hash = hash +% (words[k] >> 32) *% (words[k] & 0xFFFF_FFFF) }
  hash *% odd_multiplier
}

inline fn buckets_for(buckets: [Bucket], hash: u64) -> edit [Bucket] {
  first = Int(hash.mul_high(u64(buckets.size - probes)))
  buckets[first..first + probes]
}

pub simd fn Shortcuts.new(take catalog: Catalog) -> Shortcuts {
  var buckets = List.filled(4 * catalog.phrases.size + probes, Bucket {})
  var entries = List.filled(catalog.phrases.size + 1, Entry {}), spelled_out = Set<List<u8>>()
  for id, phrase in catalog.phrases {
    size = phrase.wording.size
    if phrase.slots.any(slot => slot is :exactly(_, _)) {
      _ = spelled_out.add(phrase.wording)
    } else if size <= max_wording
        and phrase.slots.size <= max_slots
        and catalog.has_one(phrase.wording) {
      var padded = [u8(0); hashed], entry = Entry { size: u8(size), refused: refused_by(phrase) }
      padded[..size].copy_from(phrase.wording)
      entry.wording.copy_from(padded[..max_wording])
      entries[id + 1] = entry

      hash = hash_of(padded, Span { start: 0, end: size })
      if edit buckets_for(edit buckets, hash).first_where(bucket => bucket.entry == 0)
          is some(free) {
        free = Bucket { tag: u32.wrap(hash), entry: u32.of(id + 1) else 0 }
      }
    }
  }

  Shortcuts { catalog, buckets, entries, spelled_out }
}

fn refused_by(phrase: Phrase) -> u64 {
  var refused = u64(~only(:text))  // For the hole at the step's end.
  for slot in reverse phrase.slots {
    var taken: KindSet = 0
    for kind in Kind.all {
      if slot.takes_kind(kind) { taken |= only(kind) }
    }

    refused = (refused << 8) | u64(~taken)
  }

  refused
}

// Finds the entry for each of a sketch's steps. It takes two passes, so that the entries have
// arrived from memory by the time that they're compared.
simd fn Shortcuts.look_up(self, sketch: Sketch, edit found: [u32]) {
  for index, edit guess in found {
    hash = hash_of(sketch.wordings, sketch.wording(sketch.drawn.start + index))
    guess = 0
    near = buckets_for(@buckets, hash)
    for k in 0..probes {
      guess = max(guess, near[k].entry * u32(near[k].tag == u32.wrap(hash)))
    }

    @entries.prefetch(guess)
    @entries[guess].wording.prefetch(window_size)
    @entries.prefetch(Int(guess) + 1)
  }

  for index, edit guess in found {
    wording = sketch.wording(sketch.drawn.start + index)
    guess *= u32(@entries[guess].has(sketch.wordings, wording))
  }
}

inline fn Entry.has(self, bytes: [u8], wording: Span) -> Bool {
  window = bytes[wording.start..wording.start + max_wording]
  rest = max_wording - window_size
  head = first_set_bit(differences(window, 0, @wording, 0))
  tail = first_set_bit(differences(window, rest, @wording, rest))
  (wording.size() == @size) & (head >= min(Int(@size), window_size)) & (rest + tail >= @size)
}

// It's reused from file to file, to keep its memory. `found` has an entry for each sketched step.
pub type Matcher {
  pub readonly shortcuts: read Shortcuts,
  pub readonly sketch: Sketch = Sketch(),
  found: List<u32> = [],
}

pub fn Matcher.new(shortcuts: Shortcuts) -> Matcher { Matcher { shortcuts } }

pub fn Matcher.begin_file(edit self) { @sketch.forget() }

// Gets ready to judge the `wanted` steps of a file, in the rows of one table.
pub inline fn Matcher.prepare(edit self, text: [u8], steps: [Step], wanted: Span, header: Header) {
  from constants

  if wanted.start < @sketch.drawn.start or wanted.end > @sketch.drawn.end {
    @sketch.cover(text, steps, wanted)
    @found.grow_to(@sketch.drawn.size(), 0)
    @shortcuts.look_up(@sketch, edit @found[..@sketch.drawn.size()])
  }

  @sketch.bind(wanted, header)
}

// If this returns a phrase, the step fits it in every row, and fits no other.
pub inline fn Matcher.sole_fit(self, step: Size) -> Size? {
  entry = @found[step - @sketch.drawn.start]
  kinds = @sketch.kinds.load_le64(@sketch.holes(step).start)
  if (kinds & @shortcuts.entries[entry].refused) == 0 { entry - 1 } else { none }
}

// Judges the step as the catalog does, unless its rows could differ. `values` is scratch space, and
// has the step's kinds afterward if it didn't match.
pub inline fn Matcher.judge_by_kinds(
  self,
  step: Size,
  edit values: Values,
  edit fitting: List<Size>,
) -> Verdict? {
  if not @sketch.is_uniform(step) { return none }
  if @sole_fit(step) is some(id) {
    fitting.clear()
    fitting.push(id)
    return :matched
  }

  wording = @sketch.wording(step).of(@sketch.wordings)
  if @shortcuts.spelled_out.has(wording) { return none }

  values.clear()
  for kinds in @sketch.holes(step).of(@sketch.kinds) { values.add_unspelled(first_kind(kinds)) }
  @shortcuts.catalog.judge(wording, values, edit fitting)
}
