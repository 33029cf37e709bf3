import random
import ./plain

test "the distance is the one that the whole table gives" (seed: u32) {
  var rng = random.new(seed)
  for size in [0, 1, 7, 63, 64, 65, 128, 150] {
    text = List.filled_by(size, _ => u32(rng.below(3)))
    unrelated = List.filled_by(rng.below(150), _ => u32(rng.below(4)))
    similar = text.filter(symbol => symbol != 2)
    var pattern = Pattern(text, 4)
    for other in [unrelated, similar, text] {
      expect pattern.distance_to(other) == plain.edit_distance(text, other)
    }
  }
}
