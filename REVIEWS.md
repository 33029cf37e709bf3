# Reviews

Of the bugs below, only 4 and 7 are still open. The summary now counts ambiguous steps in drafts.

## 2027-01-08, at b27ba70

Tried on the built program:
- About 6,000 generated features, with choices, drafts, odd cells and long or wide tables, against a
  separate Python model of all three commands. Nothing differed.
- About 8,600 damaged or cut-short files, odd file names, links, pipes, nested folders and a full
  disk. Nothing panicked, and the JSON was always valid.
- A million rows, 100,000 rules, 10,000 columns and a 2 MB step. Each took under a second.
- Files saved during a run, mistyped headings, and prose that resembles headings. These found bugs.

### Bugs, worst first

**1. Saving files during a run can silently drop a whole file, so `check` passes an ambiguous step.**
Seen on ext4. `sed -i ''` replaces a file with an identical copy, as many editors save it.

    echo 'pago {valor}' > f.txt; mkdir d
    for i in $(seq -w 200); do
      printf 'Funcionalidade: x\nEsquema do Cenário: y\nDado pago R$ <v>\nExemplos:\n| v |\n' > d/$i.feature
      seq -f '| %g |' 500 >> d/$i.feature
    done
    tmp/main expand f.txt d | { sleep 1; sed -i '' d/001.feature d/200.feature; wc -l; }

- Right: 100,000 lines, or a complaint and exit code 2. Each row yields exactly one scenario (SPEC.md),
  and every file was whole, with the same text, at every moment.
- Got: 99,500 lines, none from d/200.feature, no message and exit code 0, in 3 runs of 3.
- `check` does it too. Take 10,000 such files of 100 rows, and a last one, z.feature, with an ambiguous
  step. Run `sed -i ''` on the first file and z.feature 20 ms after it starts. In 20 runs of 20 it said
  `in 10,000 files` and `0 ambiguous`, and exited with 0. Left alone, it reports the step and exits with 1.

**2. A mistyped `Regra:` can silently make drafts of real scenarios, or give them another's background.**
With the phrase `pago {valor}`:

    Funcionalidade: Pix
      @rascunho
      Regra: futura
        Cenário: a escrever
      Regra 2: atual
        Cenário: b
          Dado algo novo

- Right: refuse the file at line 5, or report the unknown step. README.md said that a usual slip in a
  heading gets the file refused, and nobody tagged the second rule. NOTES.md promises less: only a
  refusal if a step comes before the next heading, which is never so for a rule.
- Got: `0 unknown`, `Drafts: 2.` and exit code 0, and `expand` gives scenario b `"draft":true`.
  `Regra :`, `regra:` and `Rule:` pass too.
- Likewise, if a first rule is headed `Regra 1:` and has a `Contexto:`, `expand` puts that background
  in the scenarios of a later `Regra:` as well.

**3. Ordinary prose is refused as a mistyped heading.**

    Funcionalidade: x
      Cenário: b
        Fundo de 30 dias com resgate automático.
        Dado pago R$ 5

- Right: one scenario, with its step matched. Line 3 is a sentence, and prose is accepted (NOTES.md,
  rule 9).
- Got: `3: this has steps below it, but isn't a heading such as Cenário:`, and exit code 2. So did
  `Exemplo de 3 parcelas sem juros.` and the wrapped line `fundos (DI e ações) no mesmo dia.`

**4. A step with apostrophes stops matching when its numbers come from a table.** The phrase is
`dura {inteiro}' com {inteiro}' de pausa`, and the step is `dura <a>' com <b>' de pausa`, with the
cells 5 and 3.
- Right: matched, with the integers 5 and 3, just as `dura 5' com 3' de pausa` is.
- Got: `Unknown step: dura {inteiro}{texto} de pausa`. `expand` lifts the text ` com 3`.

### Known gaps, for the owner to decide

In each of these, `check` exits with 0, though a step or a row went unchecked:
- A stray step that's worded like no phrase passes for a description. That covers a first step
  `Quadno algo novo`, and a whole scenario of new steps headed `CT01:`, if no step is right above it.
- So can a step that has a phrase, even an ambiguous one: `- Dado pago R$ 5` or `1. Quando pago R$ 5`
  below `Cenário:`, and `dado pago R$ 5` below a first heading `CT01:`. `Contexto: Dado pago R$ 5` is
  only a heading.
- A mistyped placeholder in quotes, `"<nomee>"`, fits `{texto}`, and every row is run with the text
  `<nomee>`. If `Exemplos:` is forgotten below `Cenário:`, the rows are passed over as the step's own
  table, and the scenario runs once with `<nome>`.
- A linked folder inside a named one is skipped without a word, and its phrases are called unused.
- A .feature file that has been cut to nothing counts as a good file.

Others:
- Drafts can still fail the build in two ways. One is an ambiguous step, and the summary then says
  `0 ambiguous` (an open question in NOTES.md). The other is an unknown step in an untagged feature's
  background that only drafts use.
- NOTES.md says that an amount keeps all its decimals, but zeros at the end go after the second:
  `R$ 5,4320` is lifted as `5.432`. Its worth is the same, and `written` has them.
- NOTES.md says that each no-break space is a space, but the narrow one, U+202F, isn't. After `R$` it
  gives an unknown step.
- Two loads are slow. A million rows against 1,000 phrases such as `o banco é 237` take 29 s, where one
  phrase with `{inteiro}` takes 0.06 s. And 5,000 unknown steps that are far from all of 36,000 forms
  take 13 s.

## 2027-01-08, a second review, at e07b31e

The code is the same, so the bugs above still stand. Tried on the built program:
- About 3,500 small slips in a feature's keywords, tags, bars and fences, each compared with the
  unharmed file. Also headings with nothing below them yet, and signs and cells as people paste them.
  These found bugs.
- 6,000 random steps, each used as its own phrase. All matched.
- One, two and four cores, 32 open files, a terminal, a non-blocking pipe, a reader that stalls for
  130 s, input that stalls for 70 s, and a pause by SIGSTOP. Nothing was lost.
- A 4.4 GB file, folders 300 deep, 20,000 malformed files, 200,000 phrases, 3 million forms (2.2 GB of
  memory), and a 1.3 MB unknown step against 3,000 phrases. None panicked, or took 10 s.

### Bugs, worst first

**5. Below a scenario that has no steps yet, a mistyped scenario silently becomes part of it.** If the
first is a draft, the second's unknown steps pass. With the phrase `pago {valor}`:

    Funcionalidade: x
      @rascunho
      Cenário: a escrever

      Cenário Pix agendado
        Dado pago R$ 5
        Então algo novo

- Right: refuse the file at line 5, which lacks its colon. A mistyped heading is refused if a step comes
  before the next heading (NOTES.md), and this one is, when it's right below `Funcionalidade:`.
- Got: `0 scenarios`, `0 unknown`, `Drafts: 1.` and exit code 0. `expand` has no Pix agendado, and gives
  its steps to the draft. `Cenário CT01: …`, `Cenário A: …` and `Cenário de teste: …` pass too.
- No draft is needed. Below an empty `Contexto:`, the scenario vanishes, and `expand` puts its payment
  of R$ 5 in the next scenario as a background.
- Tables go the same way. Below an empty `Exemplos:` that's tagged as a draft, the rows of
  `Exemplos 2:`, `exemplos:` or `Examples:` become drafts, so the cell `10.50` in `pago R$ <v>` passes.

**6. A malformed amount from a cell fits `{texto}`.** The phrases are `o saldo é {valor}` and
`o saldo é {texto}`. The step is `o saldo é R$ <v>`, with the cells `10,,50`, `1 000,00`, `R$ 5,00` and
an empty one.
- Right: 4 unknown steps, as when they're written out. A malformed amount fits no slot (README.md).
- Got: `4 matched`, exit code 0, and the first phrase is called unused. `expand` gives the second phrase
  texts such as `R$ 10,,50` and `R$ R$ 5,00`.

**7. A value right after `×` or `÷` is taken for wording, which can hide an ambiguous step.** The phrases
are `a tela tem {inteiro}×{inteiro}` and `a tela tem 1920×1080`, and the step is `a tela tem 1920×1080`.
- Right: ambiguous, as it is with `*` in place of `×`. A digit that follows a letter is wording
  (NOTES.md), but these signs aren't letters.
- Got: it matches only the second phrase, 1080 isn't lifted, and the exit code is 0.
- Likewise, `pago 3×R$ 10,00` is unknown, though there's the phrase `pago {inteiro}×{valor}`.

**8. Two ordinary sentences in a feature's description get the file refused.** Unlike in bug 3, there's
no scenario or step here yet.

    Funcionalidade: x
      Cenários de erro ficam em outro arquivo.

      Dados de teste vêm do cadastro.
      Cenário: c
        Dado pago R$ 5

- Right: one scenario, as when the two sentences are swapped. Neither is worded like a phrase, and
  other prose is accepted (NOTES.md, rule 9).
- Got: `2: this has steps below it, but isn't a heading such as Cenário:`, and exit code 2.

### More gaps, for the owner to decide

In each of these, `check` exits with 0:
- If a table's header lacks its first bar, as in `nome |`, the first row becomes the header and is lost.
  A step with `"<nome>"` still matches in the other rows, with the text `<nome>`.
- The prose `Regra: só vale em dias úteis.` below `Cenário:` begins a rule. The scenario's steps go
  unchecked if they're all new, and later scenarios lose their own rule's background.
- A step on the line of a closing fence, `""" Então algo novo`, is dropped.
- `expand` leaves out a step's own table, so a column that's only used there is nowhere in its output.
- A byte order mark inside the file of phrases, as `cat` can leave, becomes part of a phrase. That
  phrase is called unused, and a step that seems to fit both it and another isn't ambiguous.
- A cell keeps its curly or single quotes, so `“Ana”` is lifted with them, though `"Ana"` isn't.
- The phrase `agência [0001|0002]` lifts `0001` as `1`, since only `{código}` keeps zeros.

These fail the check, perhaps needlessly:
- `moro em <cidade>/<uf>` is one value, so it doesn't fit `moro em {texto}/{texto}`.
- A folder's hidden files are read, such as Emacs's lock `.#a.feature` and macOS's `._a.feature`.
- A link from one named folder into another is refused, with advice to edit package.stet.
