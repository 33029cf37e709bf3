import random
import ./plain

test "a phrase has the wording that its steps will have" {
  parsed = parse("# Pix\n\n  pago  \{valor} em 02x\n")
  expect parsed.list == [Phrase { line: 3, text: `pago  {valor} em 02x` }]
  expect parsed.forms == [
    Form {
      phrase: 0,
      options: [],
      text: `pago {valor} em 02x`,
      wording: concat(["pago ", [hole_mark], " em ", [hole_mark], "x"]),
      slots: [:of_kind(:amount), :exactly(:integer, "2")],
    },
  ]
}

fn refusal(text: Str) -> Text {
  _ = parse(text) catch mistake { return mistake.message }
  "accepted"
}

test refusal {
  `há {int}`        => `{int} isn't one of the slots {texto} {inteiro} {número} {valor} {código}`
  `R$ {número}`     => `leave out R$, and write {valor}, which includes it`
  `é "{texto}"`     => `a slot can't be inside quotes; write {texto}, which includes them`
  `"a" {texto} "b"` => "accepted"
  `} a {`           => "accepted"
}

test "a phrase is refused if any of its forms is empty, or would be refused" {
  expect refusal("[a|] [b| ]") == "the choices give an empty form"

  (phrase, form) = each(
    (`há [{inteiro}|{int}]`, `há {int}`),
    (`[são|R$] {número}`, `R$ {número}`),
    (`é ["a"|"{texto}"] e "b"`, `é "{texto}" e "b"`),
  )
  expect refusal(phrase) == "{refusal(form)} (in the form: {form})"
}

test "a form is read once its options are joined" {
  expect parse("R$ [10|20]").forms.map(form => copy form.slots)
    == [[:exactly(:amount, "10.00")], [:exactly(:amount, "20.00")]]
}

test "a phrase without choices has its blanks tidied before it's read" {
  expect parse(each("R$  10.50", "R$\t10.50")).forms == parse("R$ 10.50").forms
}

test "quotes and R$ are told in a phrase as they are in a step" {
  expect refusal(each(`digo "a\"b" a {texto} e "c"`, `a '5"' {texto} "b"`, `pago AR$ {número}`))
    == "accepted"
  expect refusal(each(`é '{texto}'`, `é “{texto}”`)).starts_with("a slot can't be inside quotes")
}

test "an apostrophe after a number's slot opens no quote" {
  expect parse(`dura {inteiro}' com 3' de pausa`).forms[0].wording
    == concat(["dura ", [hole_mark], "' com ", [hole_mark], "' de pausa"])
}

test "a slot isn't refused for quotes that an apostrophe opens right after a brace" {
  expect parse(`{texto}'de {inteiro}'`).forms[0].wording
    == concat([[hole_mark], "'de ", [hole_mark], "'"])
  expect refusal(`a}'{inteiro}'`) == "accepted"
  expect refusal(`{int}' {inteiro}'`) == refusal(`{int}`)
}

// Each is a piece of a phrase, and the same piece of a step that it's meant for.
const pieces = [
  (`{texto}`, `"Ana"`),
  (`{inteiro}`, `5`),
  (`{inteiro}'`, `5'`),
  (`3'`, `3'`),
  (`{texto}'a'`, `"Ana"'a'`),
  (`'{inteiro}'`, `'5'`),
  (`"{inteiro}"`, `"5"`),
  (`“de {inteiro}”`, `“de 5”`),
  (`R$ {inteiro}`, `R$ 5`),
  (`-R${inteiro}`, `-R$5`),
  (`AR$ {inteiro}`, `AR$ 5`),
  (`"a\"b"`, `"a\"b"`),
  (`'tela 15"'`, `'tela 15"'`),
  (`“"”`, `“"”`),
  (`d'água`, `d'água`),
  (`"R$"`, `"R$"`),
]

test "a phrase fits its step if each slot is one of the step's values, and is refused if not" (
  seed: u32,
) {
  var rng = random.new(seed)
  chosen = List.filled_by(1 + rng.below(4), _ => pieces[rng.below(pieces.size)])
  (phrase, step) = (chosen.map(piece => piece.0).join(" "), chosen.map(piece => piece.1).join(" "))
  slot_count = phrase.count(`{`)
  lifted = plain.tokenize(step, [])
    .count(token => token is :value("texto", "Ana") | :value("inteiro", "5"))
  expect (refusal(phrase) == "accepted") == (lifted == slot_count)
  if lifted != slot_count { return }

  parsed = parse(phrase).forms[0]
  (wording, values) = templates.reduce_step(step)
  expect parsed.wording == wording and parsed.accepts(values)
}

fn kinds_taken_by(slot: Kind) -> List<Kind> {
  Kind.all.filter(kind => Slot.of_kind(slot).accepts(Value { kind, written: "1" }))
}

test kinds_taken_by {
  :text    => [:text]
  :integer => [:integer]
  :decimal => [:integer, :decimal]
  :amount  => [:amount]
  :code    => [:integer, :code]
}
