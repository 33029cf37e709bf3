# Reviews

## 2027-01-08, at b27ba70

Tried on the built program:
- About 6,000 generated features, with choices, drafts, odd cells and long or wide tables, against a
  separate Python model of all three commands. Nothing differed.
- About 8,600 damaged or cut-short files, odd file names, links, pipes, nested folders and a full
  disk. Nothing panicked, and the JSON was always valid.
- A million rows, 100,000 rules, 10,000 columns and a 2 MB step. Each took under a second.
- Files saved during a run, mistyped headings, and prose that resembles headings. These found bugs.

### Bugs, worst first

**1. Saving files during a run can silently drop a whole file, so `check` passes an ambiguous step.**
Seen on ext4. `sed -i ''` replaces a file with an identical copy, as many editors save it.

    echo 'pago {valor}' > f.txt; mkdir d
    for i in $(seq -w 200); do
      printf 'Funcionalidade: x\nEsquema do Cenário: y\nDado pago R$ <v>\nExemplos:\n| v |\n' > d/$i.feature
      seq -f '| %g |' 500 >> d/$i.feature
    done
    tmp/main expand f.txt d | { sleep 1; sed -i '' d/001.feature d/200.feature; wc -l; }

- Right: 100,000 lines, or a complaint and exit code 2. Each row yields exactly one scenario (SPEC.md),
  and every file was whole, with the same text, at every moment.
- Got: 99,500 lines, none from d/200.feature, no message and exit code 0, in 3 runs of 3.
- `check` does it too. Take 10,000 such files of 100 rows, and a last one, z.feature, with an ambiguous
  step. Run `sed -i ''` on the first file and z.feature 20 ms after it starts. In 20 runs of 20 it said
  `in 10,000 files` and `0 ambiguous`, and exited with 0. Left alone, it reports the step and exits with 1.

**2. A mistyped `Regra:` can silently make drafts of real scenarios, or give them another's background.**
With the phrase `pago {valor}`:

    Funcionalidade: Pix
      @rascunho
      Regra: futura
        Cenário: a escrever
      Regra 2: atual
        Cenário: b
          Dado algo novo

- Right: refuse the file at line 5, or report the unknown step. README.md said that a usual slip in a
  heading gets the file refused, and nobody tagged the second rule. NOTES.md promises less: only a
  refusal if a step comes before the next heading, which is never so for a rule.
- Got: `0 unknown`, `Drafts: 2.` and exit code 0, and `expand` gives scenario b `"draft":true`.
  `Regra :`, `regra:` and `Rule:` pass too.
- Likewise, if a first rule is headed `Regra 1:` and has a `Contexto:`, `expand` puts that background
  in the scenarios of a later `Regra:` as well.

**3. Ordinary prose is refused as a mistyped heading.**

    Funcionalidade: x
      Cenário: b
        Fundo de 30 dias com resgate automático.
        Dado pago R$ 5

- Right: one scenario, with its step matched. Line 3 is a sentence, and prose is accepted (NOTES.md,
  rule 9).
- Got: `3: this has steps below it, but isn't a heading such as Cenário:`, and exit code 2. So did
  `Exemplo de 3 parcelas sem juros.` and the wrapped line `fundos (DI e ações) no mesmo dia.`

**4. A step with apostrophes stops matching when its numbers come from a table.** The phrase is
`dura {inteiro}' com {inteiro}' de pausa`, and the step is `dura <a>' com <b>' de pausa`, with the
cells 5 and 3.
- Right: matched, with the integers 5 and 3, just as `dura 5' com 3' de pausa` is.
- Got: `Unknown step: dura {inteiro}{texto} de pausa`. `expand` lifts the text ` com 3`.

### Known gaps, for the owner to decide

In each of these, `check` exits with 0, though a step or a row went unchecked:
- A stray step that's worded like no phrase passes for a description. That covers a first step
  `Quadno algo novo`, and a whole scenario of new steps headed `CT01:`, if no step is right above it.
- So can a step that has a phrase, even an ambiguous one: `- Dado pago R$ 5` or `1. Quando pago R$ 5`
  below `Cenário:`, and `dado pago R$ 5` below a first heading `CT01:`. `Contexto: Dado pago R$ 5` is
  only a heading.
- A mistyped placeholder in quotes, `"<nomee>"`, fits `{texto}`, and every row is run with the text
  `<nomee>`. If `Exemplos:` is forgotten below `Cenário:`, the rows are passed over as the step's own
  table, and the scenario runs once with `<nome>`.
- A linked folder inside a named one is skipped without a word, and its phrases are called unused.
- A .feature file that has been cut to nothing counts as a good file.

Others:
- Drafts can still fail the build in two ways. One is an ambiguous step, and the summary then says
  `0 ambiguous` (an open question in NOTES.md). The other is an unknown step in an untagged feature's
  background that only drafts use.
- NOTES.md says that an amount keeps all its decimals, but zeros at the end go after the second:
  `R$ 5,4320` is lifted as `5.432`. Its worth is the same, and `written` has them.
- NOTES.md says that each no-break space is a space, but the narrow one, U+202F, isn't. After `R$` it
  gives an unknown step.
- Two loads are slow. A million rows against 1,000 phrases such as `o banco é 237` take 29 s, where one
  phrase with `{inteiro}` takes 0.06 s. And 5,000 unknown steps that are far from all of 36,000 forms
  take 13 s.
