// Judges a sketched step once for all of its rows, where the kinds of its values are enough to.
import masks { first_set_bit }
import ./catalog { Catalog, Judgment }
import ./gherkin { Step }
import ./kind_sets { KindSet, first_kind, includes, only }
import ./phrases { Form, Slot }
import ./sketch { Sketch, unsure }
import ./source { Span }
import ./tables { Header }
import ./values { Kind, Values }
import ./windows { byte_of, differences, loads_bytes, window_size }

// A form that doesn't fit in an entry, or finds no bucket, is left to the catalog.
const max_wording = 118  // This makes an entry two cache lines.
const max_slots = 7
const probes = 3

// A form that has its wording to itself. `refused` has a KindSet for each of its holes.
data Entry { wording: [u8; max_wording], size: u8, holes: u8, refused: u64 }

// It has no step's wording, and refuses everything.
const no_entry = Entry { wording: [0; max_wording], size: 255, holes: 0, refused: ~u64(0) }

// The slots take every kind that isn't refused, whatever its spelling, and no step that's unsure.
spec fn refuses_enough(refused: u64, slots: [Slot]) -> Bool {
  slots.size <= max_slots
    and (every hole in 0..=slots.size { (byte_of(refused, hole) & unsure) != 0 })
    and every hole, slot in slots {
      slot is :of_kind(_) and every kind: Kind {
        slot.takes_kind(kind) or includes(byte_of(refused, hole), kind)
      }
    }
}

spec fn Entry.stands_for(self, form: Form) -> Bool {
  @size <= max_wording
    and @wording[..@size] == form.wording
    and @holes == form.slots.size
    and refuses_enough(@refused, form.slots)
}

fn Entry.of(form: Form) -> Entry? {
  proved require form.goes_by_kinds()
  claim if result is some(entry) { entry.stands_for(form) }

  size = form.wording.size
  if size > max_wording or form.slots.size > max_slots { return none }

  var wording = [u8(0); max_wording], refused = [u8(0); 8]
  wording[..size].copy_from(form.wording)
  for hole, slot in form.slots { refused[hole] = refused_by(slot) }
  refused[form.slots.size] = ~only(:text)  // For the hole at the step's end.
  proof loads_bytes(refused, 0)
  Entry { wording, size: u8(size), holes: u8(form.slots.size), refused: refused.load_le64(0) }
}

fn refused_by(slot: Slot) -> KindSet {
  claim every kind: Kind { includes(result, kind) == not slot.takes_kind(kind) }
  claim (result & unsure) != 0

  var taken: KindSet = 0
  for kind in Kind.all {
    if slot.takes_kind(kind) { taken |= only(kind) }
  }

  ~taken
}

// An empty bucket leads to entry 0, which is `no_entry`. Entry n + 1 is for form n.
data Bucket { tag: u32 = 0, entry: u32 = 0 }

// Nothing is claimed of the buckets, since they only suggest an entry to compare a step with.
pub type Shortcuts {
  pub readonly catalog: Catalog,
  buckets: List<Bucket>,
  entries: List<Entry>,
  spelled_out: Set<List<u8>>,  // The wordings of forms that ask for an exact value.
  owners: List<Size>,          // Each form's phrase. Unlike the forms, this stays in the cache.
}
  claim @owners == @catalog.phrases.forms.map(form => form.phrase)
  claim every index, entry in @entries {
    entry.size > max_wording
      or (@catalog.is_alone(index - 1) and entry.stands_for(@catalog.phrases.forms[index - 1]))
  }
  claim every form in @catalog.phrases.forms {
    form.goes_by_kinds() or @spelled_out.has(form.wording)
  }

const hashed = 2 * window_size
const odd_multiplier: u64 = 0x9E37_79B9_7F4A_7C15
const salts: List<u64> = List.filled_by(hashed / 8, k => u64(k + 1) *% odd_multiplier)

// The bytes from `hashed - n` on are a mask for n bytes.
const keep: List<u8> = List.filled_by(2 * hashed, at => if at < hashed { u8(0xFF) } else { 0 })

inline fn hash_of(bytes: [u8], wording: Span) -> u64 {
  window = bytes[wording.start..wording.start + hashed]
  skipped = max(hashed - wording.size(), 0)
  mask = keep[skipped..skipped + hashed]
  var words = [u64(0); hashed / 8], hash: u64 = 0
  for k in 0..hashed / 8 {
    words[k] = (window.load_le64(8 * k) & mask.load_le64(8 * k)) ^ salts[k]
  }

  for k in 0..hashed / 8 { hash = hash +% (words[k] >> 32) *% (words[k] & 0xFFFF_FFFF) }
  hash *% odd_multiplier
}

inline fn buckets_for(buckets: [Bucket], hash: u64) -> edit [Bucket] {
  first = Int(hash.mul_high(u64(buckets.size - probes)))
  buckets[first..first + probes]
}

pub simd fn Shortcuts.new(take catalog: Catalog) -> Shortcuts {
  var buckets = List.filled(4 * catalog.phrases.forms.size + probes, Bucket {})
  var entries = List.filled(catalog.phrases.forms.size + 1, no_entry), spelled_out = Set<List<u8>>()
  for id, form in catalog.phrases.forms {
    invariant every done in catalog.phrases.forms[..id] {
      done.goes_by_kinds() or spelled_out.has(done.wording)
    }

    if form.slots.any(slot => slot is :exactly(_, _)) {
      _ = spelled_out.add(form.wording)
    } else if catalog.has_own_wording(id) and Entry.of(form) is some(entry) {
      entries[id + 1] = entry

      var padded = [u8(0); hashed]
      padded[..max_wording].copy_from(entry.wording)
      hash = hash_of(padded, Span { start: 0, end: entry.size })
      if edit buckets_for(edit buckets, hash).first_where(bucket => bucket.entry == 0)
          is some(free) {
        free = Bucket { tag: u32.wrap(hash), entry: u32.of(id + 1) else 0 }
      }
    }
  }

  owners = catalog.phrases.forms.map(form => form.phrase)
  Shortcuts { catalog, buckets, entries, spelled_out, owners }
}

// It's entry 0, or else one that has the step's wording and as many holes.
spec fn Shortcuts.is_entry_for(self, index: Int, sketch: Sketch, step: Int) -> Bool {
  index == 0
    or (@entries.get(index) is some(entry)
      and entry.size <= max_wording
      and entry.wording[..entry.size] == sketch.wording_of(step)
      and entry.holes == sketch.hole_count(step))
}

// Finds the entry for each of a sketch's steps. It takes two passes, so that the entries have
// arrived from memory by the time that they're compared.
simd fn Shortcuts.look_up(self, sketch: Sketch, edit found: [u32]) {
  claim every index, entry in found { @is_entry_for(entry, sketch, sketch.drawn.start + index) }

  for index, edit guess in found {
    hash = hash_of(sketch.wordings, sketch.wording(sketch.drawn.start + index))
    guess = 0
    near = buckets_for(@buckets, hash)
    for k in 0..probes {
      guess = max(guess, near[k].entry * u32(near[k].tag == u32.wrap(hash)))
    }

    @entries.prefetch(guess)
    @entries[guess].wording.prefetch(window_size)
    @entries.prefetch(Int(guess) + 1)
  }

  for index, edit guess in found {
    invariant every done in 0..index {
      @is_entry_for(found[done], sketch, sketch.drawn.start + done)
    }

    (step, entry) = (sketch.drawn.start + index, @entries[guess])
    is_right =
      entry.has(sketch.wordings, sketch.wording(step)) & (entry.holes == sketch.holes(step).size())
    guess *= u32(is_right)
  }
}

inline fn Entry.has(self, bytes: [u8], wording: Span) -> Bool {
  claim result
    == (@size <= max_wording and bytes.slice(wording.start, wording.end) == @wording[..@size])

  window = bytes[wording.start..wording.start + max_wording]
  rest = max_wording - window_size
  head = first_set_bit(differences(window, 0, @wording, 0))
  tail = first_set_bit(differences(window, rest, @wording, rest))
  (wording.size() == @size) & (head >= min(Int(@size), window_size)) & (rest + tail >= @size)
}

// It's reused from file to file, to keep its memory. `found` has an entry for each sketched step.
pub type Matcher {
  pub readonly shortcuts: read Shortcuts,
  pub readonly sketch: Sketch = Sketch(),
  found: List<u32> = [],
}
  claim every step in @sketch.drawn.start..@sketch.drawn.end {
    @found.get(step - @sketch.drawn.start) is some(entry)
      and @shortcuts.is_entry_for(entry, @sketch, step)
  }

pub fn Matcher.new(shortcuts: Shortcuts) -> Matcher { Matcher { shortcuts } }

pub fn Matcher.begin_file(edit self) { @sketch.forget() }

// Gets ready to judge the `wanted` steps of a file, in the rows of one table.
pub inline fn Matcher.prepare(edit self, text: [u8], steps: [Step], wanted: Span, header: Header) {
  from constants
  proved require @sketch.is_of(text, steps) and not wanted.is_empty()
  claim @sketch.is_of(text, steps) and @sketch.is_bound_to(wanted, header)

  if wanted.start < @sketch.drawn.start or wanted.end > @sketch.drawn.end {
    @sketch.cover(text, steps, wanted)
    @found.grow_to(@sketch.drawn.size(), 0)
    @shortcuts.look_up(@sketch, edit @found[..@sketch.drawn.size()])
  }

  spec drawn = @sketch
  @sketch.bind(wanted, header)
  proof sketch.binding_keeps_drawing(drawn, @sketch, text, steps)
}

pub inline fn Matcher.phrase_of(self, form: Size) -> Size { @shortcuts.owners[form] }

// If this returns a form, the step fits it in every row, and fits no other.
pub inline fn Matcher.sole_fit(self, step: Size) -> Size? {
  proved require @sketch.has(step)
  claim if result is some(id) {
    every values: Values {
      if @sketch.may_hold(step, values) {
        @shortcuts.catalog.is_judgment(:matched, [@phrase_of(id)], @sketch.wording_of(step), values)
          and @shortcuts.catalog.is_decided(
            Judgment { verdict: :matched, form: id },
            @sketch.wording_of(step),
            values,
          )
      }
    }
  }

  claim if result is not none { @sketch.is_sure(step) }

  entry = @found[step - @sketch.drawn.start]
  kinds = @sketch.kinds.load_le64(@sketch.holes(step).start)
  if (kinds & @shortcuts.entries[entry].refused) != 0 { return none }

  id: Size = entry - 1
  spec refused = @shortcuts.entries[entry].refused
  spec form = @shortcuts.catalog.phrases.forms[id]
  prove @shortcuts.entries[entry].stands_for(form) and @shortcuts.catalog.is_alone(id)
  prove form.wording == @sketch.wording_of(step) and form.slots.size == @sketch.hole_count(step)
  prove every hole in 0..8 { (@sketch.kinds_at(step, hole) & byte_of(refused, hole)) == 0 }
  prove every values: Values {
    if @sketch.may_hold(step, values) { form.takes(values) }
  }

  id
}

// Judges the step as the catalog does, unless its rows could differ. `values` is scratch space, and
// has the step's kinds afterward if it didn't match.
pub inline fn Matcher.judge_by_kinds(
  self,
  step: Size,
  edit values: Values,
  edit fitting: List<Size>,
) -> Judgment? {
  proved require @sketch.has(step)
  claim if result is some(judgment) {
    every row: Values {
      if @sketch.may_hold(step, row) {
        @shortcuts.catalog.is_judgment(judgment.verdict, fitting, @sketch.wording_of(step), row)
          and @shortcuts.catalog.is_decided(judgment, @sketch.wording_of(step), row)
      }
    }
  }

  claim if result is not none { @sketch.is_sure(step) }
  claim if result?.verdict is some(:ambiguous) { fitting.size > 1 }
  claim if result?.verdict is some(:unknown | :ambiguous) {
    every row: Values {
      if @sketch.may_hold(step, row) { row.kind_list() == values.kind_list() }
    }
  }

  if not @sketch.is_uniform(step) { return none }
  if @sole_fit(step) is some(id) {
    fitting.clear()
    fitting.push(@phrase_of(id))
    return Judgment { verdict: :matched, form: id }
  }

  wording = @sketch.wording(step).of(@sketch.wordings)
  if @shortcuts.spelled_out.has(wording) { return none }

  values.clear()
  for hole, kinds in @sketch.holes(step).of(@sketch.kinds) {
    invariant values.count() == hole
    invariant every done in 0..hole { @sketch.kinds_at(step, done) == only(values.at(done).kind) }

    values.add_unspelled(first_kind(kinds))
  }

  prove every row: Values {
    if @sketch.may_hold(step, row) { row.has_kinds_of(values) }
  }

  prove every row: Values {
    if row.has_kinds_of(values) {
      every id in 0..@shortcuts.catalog.phrases.list.size {
        @shortcuts.catalog.fits(id, wording, row) == @shortcuts.catalog.fits(id, wording, values)
      }
    }
  }

  @shortcuts.catalog.judge(wording, values, edit fitting)
}
