import random
import ./plain

test "the distance is the one that the whole table gives" (seed: u32) {
  var rng = random.new(seed)
  for size in [0, 1, 7, 63, 64, 65, 128, 150] {
    text = List.filled_by(size, _ => u32(rng.below(3)))
    unrelated = List.filled_by(rng.below(150), _ => u32(rng.below(4)))
    similar = text.filter(symbol => symbol != 2)
    var pattern = Pattern(text, 4), positions = [u64(0); 4]
    for other in [unrelated, similar, text] {
      expected = plain.edit_distance(text, other)
      expect pattern.distance_to(other) == expected
      short = short_distance(text, other, edit positions)
      expect short == expected or (short is none and text.size > 64)
    }
  }
}

fn bound(text: [Symbol], other: [Symbol]) -> Int {
  Censuses.of([Census.of(other)]).lower_bounds(Census.of(text))[0]
}

test "the lower bound is never above the edit distance" (
  first: List<u8>,
  second: List<u8>,
  run: u8,
) {
  text = first.map(byte => u32(byte)) + List.filled(200 + Int(run), u32(0))
  other = second.map(byte => u32(byte)) + List.filled(250, u32(0))
  var pattern = Pattern(text, 256)
  expect max(bound(text, other), bound(other, text)) <= pattern.distance_to(other)
}

expect bound([1, 1, 2], [2, 3]) == 2 and bound([1, 1, 2], [2, 1, 1]) == 0
