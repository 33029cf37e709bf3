import random
import ./plain

fn forms(phrase: Str) -> List<Text> {
  choices = find(phrase)
  combinations(choices).map(options => spell(phrase, choices, options))
}

test forms {
  "[que|] [o | a] sai"          => ["que o sai", "que a sai", "o sai", "a sai"]
  "parcela[|s]"                 => ["parcela", "parcelas"]
  `[à vista|em {inteiro}x] já`  => ["à vista já", `em {inteiro}x já`]
  "a \t[b|]\t[|\t]"             => ["a b", "a b", "a", "a"]
  "e[\u{301}|]"                 => ["é", "e"]
  "itens[0] | [[1]] ] [a|b]"    => ["itens[0] | [[1]] ] a", "itens[0] | [[1]] ] b"]
  "[0, 10) é [aceita|recusada]" => ["[0, 10) é aceita", "[0, 10) é recusada"]
}

test "brackets, bars and blanks in quotes stay as they are" {
  (left, right) = each((`"`, `"`), ("'", "'"), ("“", "”"))
  quoted = left + each("[x|y]", "a|b]", "[", "c  d", "\\{right}|  ]") + right
  expect forms("[{quoted}|b]  {quoted}") == ["{quoted} {quoted}", "b {quoted}"]
  expect forms("itens[{quoted}]") == ["itens[{quoted}]"]
}

test "a quote that opens nothing hides no choice" {
  start = each("d'água", "5'", `{inteiro}'`, `{número}'`, `{valor}'`, `{código}'`, `\'`, `"`, "“")
  expect forms("{start}  [a|b] 3'") == ["{start} a 3'", "{start} b 3'"]
}

test "an apostrophe after a choice opens a quote only if it could in some form" {
  expect forms("[5|10]' [a|b] 3'") == ["5' a 3'", "5' b 3'", "10' a 3'", "10' b 3'"]
  expect forms("é [o |]'[a|b]'") == ["é o '[a|b]'", "é '[a|b]'"]
}

fn flaw(phrase: Str) -> Flaw? {
  _ = find(phrase) catch found { return found }
  none
}

test flaw {
  "[a|b"            => :unclosed
  "[a|b [c|d]"      => :unclosed
  `[a|"b]"`         => :unclosed
  "[a|b[0]]"        => :holds_brackets
  "[a[0]|b]"        => :holds_brackets
  "[a|[b|c]]"       => :holds_brackets
  "itens[[0|1]]"    => :inside_brackets
  "[x [a|b] [0] y]" => :inside_brackets
  "a|b [c"          => none
}

test "a phrase may have 1,000 forms and no more, even if they repeat" {
  expect forms("[0|1|2|3|4|5|6|7|8|9]".repeat(3)) == List.filled_by(1000, n => n.zero_pad(3))
  expect flaw("a[{"|".repeat(6)}][{"|".repeat(10)}][{"|".repeat(12)}]") == :too_many_forms
  expect flaw("[a|b]'".repeat(each(10, 64, 200))) == :too_many_forms
}

test "a choice is found just if the plain tokenizer has it outside quotes" (seed: u32) {
  var rng = random.new(seed)
  for _ in 0..20 {
    around = List.filled_by(2, _ => plain.random_text(edit rng, 40).replace("[", ""))
    phrase = "{around[0]}[a|b] {around[1]}"
    expect find(phrase).size == Int(plain.tokenize(phrase, []).has(:wording('[')))
  }
}
