// Why the carries give a cell its plain kind: at each byte, they say which stage the plain reading
// has reached.
part of kind_sets

pub spec fn Masks.are_of(self, lane: Int, window: [u8], ends: u64) -> Bool {
  0 <= lane < lanes and window.size == window_size and @ends[lane] == ends and every k in 0..64 {
    byte = byte_at(window, k)
    has_bit(@spaces[lane], k) == (byte == ' ')
      and has_bit(@minuses[lane], k) == (byte == '-')
      and has_bit(@capital_rs[lane], k) == (byte == 'R')
      and has_bit(@dollars[lane], k) == (byte == '$')
      and has_bit(@digits[lane], k) == byte.is_digit()
      and has_bit(@zeros[lane], k) == (byte == '0')
      and has_bit(@separators[lane], k) == is_separator(byte)
      and has_bit(@points[lane], k) == (byte == '.')
      and has_bit(@commas[lane], k) == (byte == ',')
  }
}

spec fn Masks.lane(self, k: Int) -> [u64; 10] {
  require 0 <= k < lanes

  [
    @ends[k],
    @spaces[k],
    @minuses[k],
    @capital_rs[k],
    @dollars[k],
    @digits[k],
    @zeros[k],
    @separators[k],
    @points[k],
    @commas[k],
  ]
}

// The plain reading of a cell that may have spaces around its value.
spec data Reading { stage: Stage = :start, is_past_value: Bool = false, is_money: Bool = false }

spec fn Reading.next(self, byte: u8) -> Reading {
  if byte == ' ' and @stage is :start { return self }
  if byte == ' ' and @stage.kind is not :text { return Reading { ..self, is_past_value: true } }
  Reading {
    stage: if @is_past_value { :text } else { @stage.next(byte) },
    is_money: @is_money or byte == '$',
  }
}

spec fn Reading.kind(self) -> Kind {
  if @is_money { with_currency(@stage.kind) } else { @stage.kind }
}

// The reading of the cell that a window's byte k is in, up to that byte.
spec fn reading_at(window: [u8], ends: u64, k: Int) -> Reading {
  claim result.stage.kind is not :text or not result.is_past_value

  if k <= 0 or has_bit(ends, k - 1) { return Reading {} }
  reading_at(window, ends, k - 1).next(byte_at(window, k - 1))
}

// One addition of cursors to a run.
spec data Sweep { cursors: u64, run: u64, carries: u64, stops: u64 }

spec fn sweep_of(cursors: u64, run: u64) -> Sweep {
  opaque

  claim result.cursors == cursors and result.run == run
  claim not has_bit(result.carries, 0) by bits
  claim every k in 0..64 { result.ripples(k) } by bits
  claim every k in 0..64 {
    has_bit(run +% cursors, k) == (has_bit(run, k) != result.arrives(k))
  } by bits

  claim every k in 0..64 { has_bit(result.stops, k) == result.stops_at(k) } by bits

  Sweep { cursors, run, carries: (run +% cursors) ^ run ^ cursors, stops: skip(cursors, run) }
}

spec fn Sweep.carries_to(self, k: Int) -> Bool { has_bit(@carries, k) }

spec fn Sweep.arrives(self, k: Int) -> Bool { has_bit(@cursors, k) != @carries_to(k) }

spec fn Sweep.stops_at(self, k: Int) -> Bool { @arrives(k) and not has_bit(@run, k) }

// It has one cursor at byte k if it's wanted there, and otherwise none.
spec fn Sweep.is_at(self, k: Int, is_wanted: Bool) -> Bool {
  @arrives(k) == is_wanted and not (has_bit(@cursors, k) and @carries_to(k))
}

spec fn Sweep.ripples(self, k: Int) -> Bool {
  k == 63 or @carries_to(k + 1) == if @arrives(k) { has_bit(@run, k) } else { @carries_to(k) }
}

spec fn Sweep.has(self, k: Int, is_cursor: Bool, is_in_run: Bool) -> Bool {
  has_bit(@cursors, k) == is_cursor
    and has_bit(@run, k) == is_in_run
    and @ripples(k)
    and not @carries_to(0)
}

// The additions in `Masks.traits`, by what they pass over or look for.
spec data Sweeps {
  indent: Sweep,
  gap: Sweep,
  signed_gap: Sweep,
  sign: Sweep,
  body: Sweep,
  margin: Sweep,
  zero: Sweep,
  places: Sweep,
  irregular: Sweep,
  comma: Sweep,
  money: Sweep,
}

spec fn Masks.sweeps(self, lane: Int) -> Sweeps {
  require 0 <= lane < lanes

  (ends, digits, minuses) = (@ends[lane], @digits[lane], @minuses[lane])
  spaces = @spaces[lane] & ~ends
  currencies = @capital_rs[lane] & (@dollars[lane] >> 1) & ~ends
  joints = @separators[lane] & (digits <<% 1) & (digits >> 1)
  indent = sweep_of((ends <<% 1) | 1, spaces)
  gap = sweep_of((indent.stops & currencies) <<% 2, spaces)
  signed_gap = sweep_of((((indent.stops & minuses) <<% 1) & currencies) <<% 2, spaces)

  signs = (indent.stops & ~currencies) | gap.stops
  bodies = ((signs +% (signs & minuses)) | signed_gap.stops) & digits
  body = sweep_of(bodies, digits | joints)
  Sweeps {
    indent,
    gap,
    signed_gap,
    sign: sweep_of(signs & minuses, signs),
    body,
    margin: sweep_of(body.stops, spaces),
    zero: sweep_of(bodies & @zeros[lane], digits),
    places: sweep_of((joints & @commas[lane]) <<% 1, digits),
    irregular: sweep_of(@irregular(lane, joints, bodies), ~ends),
    comma: sweep_of(joints & @commas[lane], ~ends),
    money: sweep_of(currencies, ~ends),
  }
}

spec fn is_digit_at(window: [u8], k: Int) -> Bool { byte_at(window, k).is_digit() }

// How many digits there are in a row from byte k on, up to four, going forward or backward.
spec fn digits_from(window: [u8], k: Int, step: Int) -> Int {
  if not is_digit_at(window, k) { return 0 }
  if not is_digit_at(window, k + step) { return 1 }
  if not is_digit_at(window, k + 2 * step) { return 2 }
  3 + Int(is_digit_at(window, k + 3 * step))
}

spec fn is_currency_at(window: [u8], ends: u64, k: Int) -> Bool {
  byte_at(window, k) == 'R' and byte_at(window, k + 1) == '$' and not has_bit(ends, k)
}

spec fn is_joint_at(window: [u8], k: Int) -> Bool {
  is_separator(byte_at(window, k)) and is_digit_at(window, k - 1) and is_digit_at(window, k + 1)
}

spec fn Sweeps.finds_minus(self, window: [u8], k: Int) -> Bool {
  @indent.stops_at(k) and byte_at(window, k) == '-'
}

// This and the next say what the sweeps are at one byte.
spec fn Sweeps.read_prefix(self, window: [u8], ends: u64, k: Int) -> Bool {
  is_space = byte_at(window, k) == ' ' and not has_bit(ends, k)
  may_sign = (@indent.stops_at(k) and not is_currency_at(window, ends, k)) or @gap.stops_at(k)
  is_past_prefix = may_sign != @sign.arrives(k) or @signed_gap.stops_at(k)
  @indent.has(k, k == 0 or has_bit(ends, k - 1), is_space)
    and @gap.has(k, @indent.stops_at(k - 2) and is_currency_at(window, ends, k - 2), is_space)
    and @signed_gap.has(
      k,
      @finds_minus(window, k - 3) and is_currency_at(window, ends, k - 2),
      is_space,
    )
    and @sign.has(k, may_sign and byte_at(window, k) == '-', may_sign)
    and has_bit(@body.cursors, k) == (is_past_prefix and is_digit_at(window, k))
}

spec fn Sweeps.read_figure(self, window: [u8], ends: u64, k: Int) -> Bool {
  (byte, is_inside, is_first) =
    (byte_at(window, k), not has_bit(ends, k), has_bit(@body.cursors, k))
  groups_thousands = byte == '.'
    and digits_from(window, k + 1, 1) == 3
    and digits_from(window, k - 1, -1) < 4
    and not @zero.stops_at(k)
  is_irregular = not (groups_thousands or byte == ',') or @places.stops_at(k)
  @body.has(k, is_first, byte.is_digit() or is_joint_at(window, k))
    and @margin.has(k, @body.stops_at(k), byte == ' ' and is_inside)
    and @zero.has(k, is_first and byte == '0', byte.is_digit())
    and @places.has(
      k,
      is_joint_at(window, k - 1) and byte_at(window, k - 1) == ',',
      byte.is_digit(),
    )
    and @irregular.has(k, is_joint_at(window, k) and is_irregular, is_inside)
    and @comma.has(k, is_joint_at(window, k) and byte == ',', is_inside)
    and @money.has(k, is_currency_at(window, ends, k), is_inside)
}

proof fn irregular_joints(masks: Masks, lane: Int, window: [u8], joints: u64, bodies: u64, k: Int) {
  require 0 <= lane < lanes, 0 <= k < 64

  spec digits = masks.digits[lane]

  require every at in -4..69 { has_bit(digits, at) == is_digit_at(window, at) }

  spec groups_thousands = has_bit(masks.points[lane], k)
    and digits_from(window, k + 1, 1) == 3
    and digits_from(window, k - 1, -1) < 4
    and not has_bit(skip(bodies & masks.zeros[lane], digits), k)
  spec follows_comma = has_bit(skip((joints & masks.commas[lane]) <<% 1, digits), k)
  claim has_bit(masks.irregular(lane, joints, bodies), k)
    == (has_bit(joints, k)
      and (follows_comma or not (groups_thousands or has_bit(masks.commas[lane], k))))

  threes = digits & (digits >> 1) & (digits >> 2)
  fours = threes & (digits >> 3)
  prove has_bit(threes, k + 1) == (digits_from(window, k + 1, 1) >= 3)
  prove has_bit((threes & ~fours) >> 1, k) == (digits_from(window, k + 1, 1) == 3)
  prove has_bit(fours, k - 4) == (digits_from(window, k - 1, -1) == 4)
  prove has_bit(fours <<% 4, k) == has_bit(fours, k - 4)
  too_long = (fours <<% 4) | skip(bodies & masks.zeros[lane], digits)
  thousands = masks.points[lane] & ((threes & ~fours) >> 1) & ~too_long
  prove has_bit(thousands, k) == groups_thousands
  commas = joints & masks.commas[lane]
  prove has_bit(thousands | commas, k) == (groups_thousands or has_bit(commas, k))
}

proof fn sweeps_read_window(masks: Masks, lane: Int, window: [u8], ends: u64, k: Int) {
  require masks.are_of(lane, window, ends), 0 <= k < 64
  claim masks.sweeps(lane).read_prefix(window, ends, k)
  claim masks.sweeps(lane).read_figure(window, ends, k)

  (sweeps, digits) = (masks.sweeps(lane), masks.digits[lane])
  joints = masks.separators[lane] & (digits <<% 1) & (digits >> 1)
  prove every at in -4..69 { has_bit(digits, at) == is_digit_at(window, at) }
  prove every at in -1..64 { has_bit(joints, at) == is_joint_at(window, at) }
  prove every at in -2..64 {
    has_bit(sweeps.money.cursors, at) == is_currency_at(window, ends, at)
  }

  (minuses, currencies) = (sweeps.indent.stops & masks.minuses[lane], sweeps.money.cursors)
  prove has_bit(sweeps.indent.run, k) == (byte_at(window, k) == ' ' and not has_bit(ends, k))
  prove has_bit(sweeps.indent.cursors, k) == (k == 0 or has_bit(ends, k - 1))
  prove every at in -3..64 {
    has_bit(sweeps.indent.stops, at) == sweeps.indent.stops_at(at)
  }

  prove has_bit(minuses, k - 3) == sweeps.finds_minus(window, k - 3)
  prove has_bit(sweeps.gap.cursors, k)
    == (has_bit(sweeps.indent.stops, k - 2) and has_bit(currencies, k - 2))
  prove has_bit(sweeps.signed_gap.cursors, k)
    == (has_bit(minuses, k - 3) and has_bit(currencies, k - 2))
  prove has_bit(sweeps.sign.run, k)
    == ((sweeps.indent.stops_at(k) and not has_bit(currencies, k)) or sweeps.gap.stops_at(k))
  prove has_bit(sweeps.places.cursors, k)
    == (is_joint_at(window, k - 1) and byte_at(window, k - 1) == ',')
  moved = sweeps.sign.run +% sweeps.sign.cursors
  prove has_bit(moved, k) == (has_bit(sweeps.sign.run, k) != sweeps.sign.arrives(k))
  prove has_bit(sweeps.sign.cursors, k)
    == (has_bit(sweeps.sign.run, k) and byte_at(window, k) == '-')
  prove has_bit(sweeps.body.cursors, k)
    == ((has_bit(moved, k) or sweeps.signed_gap.stops_at(k)) and is_digit_at(window, k))
  prove has_bit(sweeps.zero.stops, k) == sweeps.zero.stops_at(k)
  prove has_bit(sweeps.places.stops, k) == sweeps.places.stops_at(k)
  prove has_bit(sweeps.body.stops, k) == sweeps.body.stops_at(k)
  prove sweeps.irregular.cursors == masks.irregular(lane, joints, sweeps.body.cursors)
  irregular_joints(masks, lane, window, joints, sweeps.body.cursors, k)
  prove skip(sweeps.zero.cursors, digits) == sweeps.zero.stops
  prove skip(sweeps.places.cursors, digits) == sweeps.places.stops
}

// At byte k, the cell's cursor has passed as much of a sign and a currency as the reading has.
spec fn Sweeps.track_prefix(self, window: [u8], ends: u64, k: Int, stage: Stage) -> Bool {
  (is_dollar, is_in_currency) = (byte_at(window, k) == '$', is_currency_at(window, ends, k - 1))
  @indent.is_at(k, stage is :start)
    and @finds_minus(window, k - 1) == (stage is :minus)
    and (@indent.stops_at(k - 1) and is_in_currency) == (stage is :capital_r and is_dollar)
    and (@finds_minus(window, k - 2) and is_in_currency) == (stage is :minus_r and is_dollar)
    and @gap.is_at(k, stage is :currency)
    and @signed_gap.is_at(k, stage is :minus_currency)
    and @sign.carries_to(k) == (stage is :minus | :currency_minus)
}

// The carries know whether there's a figure, and may look a byte ahead.
spec fn Sweeps.track_figure(self, window: [u8], k: Int, reading: Reading) -> Bool {
  stage = reading.stage
  is_in_digits = stage.kind is not :text and not reading.is_past_value
  is_joined = stage is :point | :comma | :joint and is_digit_at(window, k)
  is_currency = stage is :capital_r | :minus_r and byte_at(window, k) == '$'
  @body.carries_to(k) == (is_in_digits or is_joined)
    and @margin.carries_to(k) == reading.is_past_value
    and (stage is :text or is_digit_at(window, k - 1) == is_in_digits)
    and (stage is :text or @money.carries_to(k) == (reading.is_money or is_currency))
}

// They know whether it's a number, and may look as far as the end of a group of thousands.
spec fn Sweeps.track_groups(self, window: [u8], k: Int, reading: Reading) -> Bool {
  (stage, is_irregular, has_comma) = (reading.stage, @irregular.carries_to(k), @comma.carries_to(k))
  if reading.is_past_value {
    return is_irregular == (stage.kind is :code)
      and (is_irregular or has_comma == (stage is :places))
  }

  (behind, ahead) = (digits_from(window, k - 1, -1), digits_from(window, k, 1))
  is_whole = not has_comma and not @places.carries_to(k) and byte_at(window, k - 1) != ','
  may_group = is_whole and not @zero.carries_to(k)
  is_fraction = has_comma and not is_irregular
  match stage {
    :one_digit => may_group and behind == 1 and not is_irregular
    :two_digits => may_group and behind == 2 and not is_irregular
    :three_digits => may_group and behind == 3 and not is_irregular
    :ungrouped => is_whole and (behind == 4 or not may_group) and not is_irregular
    :point => ahead == 0 or (may_group and is_irregular == (ahead != 3))
    :point_one => may_group and behind == 1 and is_irregular == (ahead != 2)
    :point_two => may_group and behind == 2 and is_irregular == (ahead != 1)
    :thousands => may_group and behind == 3 and is_irregular == (ahead != 0)
    :comma => byte_at(window, k - 1) == ','
      and is_digit_at(window, k - 2)
      and not @places.carries_to(k)
      and (ahead == 0 or is_fraction)
    :places => is_fraction and @places.carries_to(k)
    :joint => ahead == 0 or is_irregular
    :code => is_irregular
    :text => true
    else => may_group and not is_irregular
  }
}

// Byte k is either an ordinary one in a cell, or the bar that ends it.
pub spec fn can_pass(window: [u8], ends: u64, k: Int) -> Bool {
  if has_bit(ends, k) { byte_at(window, k) == '|' } else { byte_at(window, k) >= ' ' }
}

spec fn Reading.after(self, window: [u8], ends: u64, k: Int) -> Reading {
  if has_bit(ends, k) { Reading {} } else { @next(byte_at(window, k)) }
}

proof fn prefix_advances(sweeps: Sweeps, window: [u8], ends: u64, k: Int, reading: Reading) {
  require 0 <= k < 63, can_pass(window, ends, k)
  require sweeps.read_prefix(window, ends, k), sweeps.read_prefix(window, ends, k + 1)
  require sweeps.track_prefix(window, ends, k, reading.stage),
    reading.stage.kind is not :text or not reading.is_past_value
  claim sweeps.track_prefix(window, ends, k + 1, reading.after(window, ends, k).stage)
  claim has_bit(sweeps.body.cursors, k)
    == (is_digit_at(window, k) and reading.stage.on_digit is :one_digit)

  cases reading.stage
}

proof fn figure_advances(sweeps: Sweeps, window: [u8], ends: u64, k: Int, reading: Reading) {
  require 0 <= k < 63, can_pass(window, ends, k), sweeps.read_figure(window, ends, k)
  require has_bit(sweeps.body.cursors, k)
    == (is_digit_at(window, k) and reading.stage.on_digit is :one_digit)
  require sweeps.track_figure(window, k, reading), sweeps.track_groups(window, k, reading)
  require reading.stage.kind is not :text or not reading.is_past_value
  claim sweeps.track_figure(window, k + 1, reading.after(window, ends, k))
  claim sweeps.track_groups(window, k + 1, reading.after(window, ends, k))
}

// What follows a cell can't be taken for more of it.
pub spec fn can_end(window: [u8], k: Int) -> Bool {
  0 <= k < 64
    and not (is_digit_at(window, k) or is_joint_at(window, k) or byte_at(window, k) == '$')
}

proof fn sweeps_track_reading(sweeps: Sweeps, window: [u8], ends: u64, end: Int) {
  require 0 <= end < 64, every k in 0..end { can_pass(window, ends, k) }
  require every k in 0..64 {
    sweeps.read_prefix(window, ends, k) and sweeps.read_figure(window, ends, k)
  }

  decreases end

  spec reading = reading_at(window, ends, end)
  claim sweeps.track_prefix(window, ends, end, reading.stage)
  claim sweeps.track_figure(window, end, reading) and sweeps.track_groups(window, end, reading)

  prove sweeps.read_prefix(window, ends, end) and sweeps.read_figure(window, ends, end)
  if end > 0 {
    sweeps_track_reading(sweeps, window, ends, end - 1)
    prefix_advances(sweeps, window, ends, end - 1, reading_at(window, ends, end - 1))
    figure_advances(sweeps, window, ends, end - 1, reading_at(window, ends, end - 1))
  }
}

proof fn traits_are_stops(masks: Masks, lane: Int, k: Int) {
  require 0 <= lane < lanes, 0 <= k < 64

  spec sweeps = masks.sweeps(lane)
  spec traits = masks.traits(lane)
  claim has_bit(traits.is_figure, k) == sweeps.margin.stops_at(k)
  claim has_bit(traits.is_irregular, k) == sweeps.irregular.stops_at(k)
  claim has_bit(traits.has_comma, k) == sweeps.comma.stops_at(k)
  claim has_bit(traits.is_money, k) == sweeps.money.stops_at(k)

  prove traits.is_figure == sweeps.margin.stops and traits.is_irregular == sweeps.irregular.stops
  prove traits.has_comma == sweeps.comma.stops and traits.is_money == sweeps.money.stops
}

proof fn traits_match_reading(masks: Masks, lane: Int, window: [u8], ends: u64, end: Int) {
  require masks.are_of(lane, window, ends), has_bit(ends, end), can_end(window, end)
  require every k in 0..end { can_pass(window, ends, k) }
  claim masks.traits(lane).kind_at(u64(1) <<% end) == only(reading_at(window, ends, end).kind())

  (sweeps, reading) = (masks.sweeps(lane), reading_at(window, ends, end))
  prove every k in 0..64 {
    sweeps.read_prefix(window, ends, k) and sweeps.read_figure(window, ends, k)
  } by {
    sweeps_read_window(masks, lane, window, ends, k)
  }

  sweeps_track_reading(sweeps, window, ends, end)
  traits_are_stops(masks, lane, end)
  sweeps_give_kind(sweeps, window, ends, end, reading)
}

proof fn sweeps_give_kind(sweeps: Sweeps, window: [u8], ends: u64, end: Int, reading: Reading) {
  require has_bit(ends, end), can_end(window, end)
  require sweeps.read_prefix(window, ends, end), sweeps.read_figure(window, ends, end)
  require sweeps.track_figure(window, end, reading), sweeps.track_groups(window, end, reading)
  require reading.stage.kind is not :text or not reading.is_past_value

  spec kind = reading.stage.kind
  claim sweeps.margin.stops_at(end) == (kind is not :text)
  claim kind is :text or sweeps.irregular.stops_at(end) == (kind is :code)
  claim kind is :text | :code or sweeps.comma.stops_at(end) == (kind is :decimal)
  claim kind is :text or sweeps.money.stops_at(end) == reading.is_money
}

proof fn reading_ignores_spaces(window: [u8], ends: u64, cell: Span, value: Span) {
  require cell.start <= value.start <= value.end <= cell.end <= window.size
  require cell.start == 0 or has_bit(ends, cell.start - 1)
  require every k in cell.start..cell.end {
    not has_bit(ends, k) and (value.start <= k < value.end or window[k] == ' ')
  }

  require value.is_empty() or (window[value.start] != ' ' and window[value.end - 1] != ' ')
  claim reading_at(window, ends, cell.end).kind() == plain_kind(window[value.start..value.end])

  prove every k in cell.start..value.start + 1 { reading_at(window, ends, k) == Reading {} }

  reading_follows_stages(window, ends, value.start, value.end)
  prove every k in value.end..cell.end + 1 {
    reading_at(window, ends, k).kind() == reading_at(window, ends, value.end).kind()
  }
}

proof fn reading_follows_stages(window: [u8], ends: u64, first: Int, end: Int) {
  require 0 <= first <= end <= window.size, reading_at(window, ends, first) == Reading {}
  require first == end or window[first] != ' ', every k in first..end { not has_bit(ends, k) }
  decreases end

  spec reading = reading_at(window, ends, end)
  claim (reading.stage is :start) == (end == first)
    and reading.is_money == window[first..end].has('$')
  claim if reading.is_past_value {
    byte_at(window, end - 1) == ' ' and stage_after(window[first..end]) is :text
  } else {
    reading.stage == stage_after(window[first..end])
  }

  if end > first { reading_follows_stages(window, ends, first, end - 1) }
}

// The ends of a window's cells, from this one on.
pub spec fn ends_from(ends: u64, cell: Int) -> u64 {
  if cell <= 0 { ends } else { clear_first_set_bit(ends_from(ends, cell - 1)) }
}

pub spec fn cell_start(ends: u64, cell: Int) -> Int {
  if cell <= 0 {
    0
  } else {
    min(first_set_bit(ends_from(ends, cell - 1)) + 1, window_size)
  }
}

pub proof fn ends_are_in_order(ends: u64, cell: Int) {
  decreases max(cell, 0)
  claim every k in 0..64 {
    has_bit(ends_from(ends, cell), k) == (k >= cell_start(ends, cell) and has_bit(ends, k))
  }

  claim cell <= 0 or ends_from(ends, cell) == 0 or has_bit(ends, cell_start(ends, cell) - 1)

  if cell > 0 { ends_are_in_order(ends, cell - 1) }
}

spec fn Masks.kind_of_cell(self, lane: Int, cell: Int) -> u64 {
  require 0 <= lane < lanes

  left = ends_from(@ends[lane], cell)
  @traits(lane).kind_at(left ^ (left & (left -% 1)))
}

proof fn lowest_bit(mask: u64, k: Int) {
  require has_bit(mask, k), k == first_set_bit(mask)
  claim (mask ^ (mask & (mask -% 1))) == u64(1) <<% k
}

proof fn cell_has_its_kind(masks: Masks, lane: Int, text: [u8], cells: Cells, cell: Int) {
  require masks.are_of(lane, cells.window(text), cells.ends)
  claim if cells.written(text, cell) is some(written) {
    masks.kind_of_cell(lane, cell) == only(plain_kind(written))
  }

  if cells.written(text, cell) is not none {
    (window, end) = (cells.window(text), first_set_bit(ends_from(cells.ends, cell)))
    span = Span { start: cell_start(cells.ends, cell), end }
    ends_are_in_order(cells.ends, cell)
    lowest_bit(ends_from(cells.ends, cell), end)
    traits_match_reading(masks, lane, window, cells.ends, end)
    reading_ignores_spaces(window, cells.ends, span, trimmed(window, span))
  }
}

pub spec fn Masks.has_typed(self, lane: Int, count: Int, kinds: u64) -> Bool {
  require 0 <= lane < lanes

  every cell in 0..max_cells {
    byte_of(kinds, cell) == if cell < count { @kind_of_cell(lane, cell) } else { 0 }
  }
}

proof fn sets_next_byte(kinds: u64, cell: Int, kind: u64) {
  require 0 <= cell < max_cells, kind < 256, byte_of(kinds, cell) == 0
  claim every k in 0..8 {
    byte_of(kinds | (kind <<% (8 * cell)), k)
      == if k == cell { kind } else { u64(byte_of(kinds, k)) }
  }
}

pub proof fn lane_has_its_kinds(
  masks: Masks,
  lane: Int,
  text: [u8],
  cells: Cells,
  width: Int,
  kinds: u64,
) {
  require masks.are_of(lane, cells.window(text), cells.ends), masks.has_typed(lane, width, kinds)
  claim cells.have_kinds(text, width, kinds)

  prove every cell in 0..max_cells {
    if cells.written(text, cell) is some(written) {
      masks.kind_of_cell(lane, cell) == only(plain_kind(written))
    }
  } by {
    cell_has_its_kind(masks, lane, text, cells, cell)
  }
}

pub proof fn one_cell_has_one_byte(masks: Masks, lane: Int, window: [u8], ends: u64, kinds: u64) {
  require masks.are_of(lane, window, ends), masks.has_typed(lane, 1, kinds)
  claim kinds == byte_of(kinds, 0) and (ends != 0 or kinds == only(:text))

  prove every cell in 1..8 { byte_of(kinds, cell) == 0 }
  prove kinds == byte_of(kinds, 0)
}
