import random
import ./plain
import ./templates { reduce_step }

const known = [
  `pago {texto}`,
  `pago {inteiro}`,
  `o cartão é aceito`,
  `o cartaz e acesso`,
  "ab",
  "ac",
]

fn nearest_of(listed: [Form], wording: [u8], kinds: [Kind]) -> Size? {
  finder = Finder(listed)
  var search = Search(finder, listed)
  search.nearest(wording, kinds)
}

fn suggestion(step: Str) -> Text {
  listed = phrases.parse(known.join("\n")).forms
  (wording, values) = reduce_step(step)
  known[nearest_of(listed, wording, values.kinds()) else panic("there are phrases")]
}

test suggestion {
  "o cartao e aceito"          => "o cartão é aceito"  // An accent is one edit, though it's two bytes.
  `paguei "o cartão é aceito"` => `pago {texto}`
  "paguei 3"                   => `pago {inteiro}`
  "aç"                         => "ab"
}

expect nearest_of([], "a", []) is none

test "a phrase's fixed value counts by its kind, since one suggestion serves many steps" {
  listed = phrases.parse("em \{valor}\nem 2").forms
  expect nearest_of(listed, listed[0].wording, [:integer]) == 1
}

fn random_chars(edit rng: random.Rng, max_size: Int) -> List<Char> {
  letters = "abcãç€".char_list()
  List.filled_by(1 + rng.below(max_size), _ => letters[rng.below(letters.size)])
}

test "no phrase is nearer than the suggested one, on any shelf and at any length" (seed: u32) {
  var rng = random.new(seed)
  for (count, max_size) in [(150, 12), (4, 300)] {
    spellings = List.filled_by(count, _ => random_chars(edit rng, max_size))
    listed = phrases.parse(spellings.map(chars => Text.from_chars(chars)).join("\n")).forms
    finder = Finder(listed)
    var search = Search(finder, listed), typo = copy spellings[rng.below(count)]
    typo[rng.below(typo.size)] = 'x'
    for step in [typo, random_chars(edit rng, 2 * max_size), random_chars(edit rng, max_size)] {
      expect search.nearest(Text.from_chars(step), []).map(id => Int(id))
        == spellings.find_min_by(chars => plain.edit_distance(step, chars))
    }
  }
}
