test "a phrase has the wording that its steps will have" {
  expect parse("# Pix\n\n  pago  \{valor} em 02x\n") == [
    Phrase {
      line: 3,
      text: `pago  {valor} em 02x`,
      wording: concat(["pago ", [hole_mark], " em ", [hole_mark], "x"]),
      slots: [:of_kind(:amount), :exactly(:integer, "2")],
    },
  ]
}

fn refusal(text: Str) -> Text {
  _ = parse(text) catch mistake { return mistake.message }
  "accepted"
}

test refusal {
  `há {int}`        => `{int} isn't one of the slots {texto} {inteiro} {número} {valor} {código}`
  `R$ {número}`     => `leave out R$, and write {valor}, which includes it`
  `é "{texto}"`     => `a slot can't be inside quotes; write {texto}, which includes them`
  `"a" {texto} "b"` => "accepted"
  `} a {`           => "accepted"
}

test "quotes and R$ are told in a phrase as they are in a step" {
  expect refusal(each(`digo "a\"b" a {texto} e "c"`, `a '5"' {texto} "b"`, `pago AR$ {número}`))
    == "accepted"
  expect refusal(each(`é '{texto}'`, `é “{texto}”`)).starts_with("a slot can't be inside quotes")
}

fn kinds_taken_by(slot: Kind) -> List<Kind> {
  Kind.all.filter(kind => Slot.of_kind(slot).accepts(Value { kind, written: "1" }))
}

test kinds_taken_by {
  :text    => [:text]
  :integer => [:integer]
  :decimal => [:integer, :decimal]
  :amount  => [:amount]
  :code    => [:integer, :code]
}
