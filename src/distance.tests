import random
import ./plain

test "the distance is the one that the whole table gives" (seed: u32) {
  var rng = random.new(seed)
  for size in [0, 1, 7, 63, 64, 65, 128, 150] {
    text = List.filled_by(size, _ => u32(rng.below(3)))
    unrelated = List.filled_by(rng.below(150), _ => u32(rng.below(4)))
    similar = text.filter(symbol => symbol != 2)
    var pattern = Pattern(text, 4)
    for other in [unrelated, similar, text] {
      expect pattern.distance_to(other) == plain.edit_distance(text, other)
    }
  }
}

test "the bound is never above the distance" (first: List<u8>, second: List<u8>, run: u8) {
  text = first.map(byte => u32(byte)) + List.filled(200 + Int(run), u32(0))
  other = second.map(byte => u32(byte)) + List.filled(250, u32(0))
  var pattern = Pattern(text, 256)
  expect Census.of(text).lower_bounds([Census.of(other)])[0] <= pattern.distance_to(other)
}

expect Census.of([1, 1, 2]).lower_bounds([Census.of([2, 3]), Census.of([2, 1, 1])]) == [2, 0]
