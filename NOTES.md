# Notes

## Open questions
- Should an empty .feature file be refused? If an editor has emptied one to save it in place just as a
  run begins, nothing tells it from one that was always empty, so rule 13 can't cover it. For now an
  empty file is accepted, unless it had text when the run looked it up.

## Rules that always hold
1. A step that fits forms of two phrases is always reported as ambiguous, with every phrase that it
   fits, each listed once. No phrase is ever ambiguous with itself.
2. Each example row yields exactly one scenario.
3. A row's values are never mistaken for step wording, whatever its cells hold.
4. The matches equal those from a plain tokenizer.
5. An amount is lifted exactly as it was written, and is never rounded or guessed at.
6. A phrase is never called unused if some step fits any of its forms.
7. No form of any phrase is nearer to an unknown step than the one that's suggested.
8. In a matched step, a code is lifted exactly as it was written.
9. A description line that looks like a step, by README.md's rule, always gets its file refused.
   Other prose is accepted, but for rule 14 and the slips that are listed below.
10. In a file that isn't refused, every step of every scenario is matched at least once.
11. A step fits a phrase just if it would fit one of its forms, written as a phrase of its own.
12. An unknown step in a draft never fails a check, and one outside a draft always does.
13. No file that was found is left out without a complaint, whatever is saved during the run.
14. A description line that looks like a heading, by README.md's two guesses, always gets its file
    refused, and a sentence is never taken for a heading.
15. A value that the step begins with `R$` or `-R$`, outside quotes, never fills `{texto}`.

## Other rules
Wording and values:
- Case, accents and punctuation count. A run of spaces and tabs counts as one space.
- Files are UTF-8. They're read in NFC, with each no-break space as a space, even inside quotes.
- A digit that follows a letter is wording, as in `P2P`. A `-` is a sign only after a blank or `(`.
- A point only groups thousands, so `1.500` is an integer, and `1.5` and `0.500` are codes.
- An amount keeps all its decimals, and is lifted with at least two. A number has no size limit.
- An integer is lifted without leading zeros or points, unless it fills `{código}` in a matched step.
  Its kind is `inteiro` either way.
- A value that a phrase spells out fits equal values of its kind, from a step or from a cell. So
  `banco 001` fits `banco 1`. A malformed amount is compared as it's written in the step and in the
  form, so the phrase `R$  10.50`, with two spaces, fits only a step that has one.
- A quote that isn't closed is wording. In quotes, `\` escapes the closing quote and itself.
- `<name>` is a placeholder only if the table has that column. Otherwise it stays as it's written.
  A name may have any character. If two fit, one with no `<`, `>` or escape wins, and then the first.
  Quotes are paired before that, so one inside a name can close the text around it.
- A cell is always a value, so `Então o pagamento é <status>` fits `o pagamento é {texto}`, and never
  `o pagamento é aprovado`.
- A cell's own double quotes are dropped, if its placeholder is the whole value and isn't in quotes.
  Cells have the escapes `\|`, `\\` and `\n`.
- A phrase is refused if it has an unknown slot, or a slot after `R$` or inside quotes. One that's
  listed twice makes its steps ambiguous.
- A phrase can't have a pair of braces as wording, as `/pix/{id}` does. One that no step can fit, such
  as `{inteiro}/{inteiro}`, is only called unused.

Choices:
- To find a phrase's choices, its quotes are paired as it's written, so `[15"|17"]` is no choice. But
  a quote right after a choice opens nothing if it couldn't in any form, as in `[5|10]'`.
- A `[` that has no bar and is never closed is wording, as in `a faixa [0, 10) é [aceita|recusada]`.
- A form is put in NFC once its options are joined. One that begins with `#` isn't a comment.
- The limit of 1,000 counts forms that repeat. A refusal for one bad form shows that form.

Features:
- `check` matches and counts a background's steps once. `expand` repeats them in each scenario.
- Tags other than `@rascunho`, and a step's own table or doc string, are passed over. Only a comment
  can share a line with tags, and a doc string that's closed on its first line is refused.
- Only blanks end a tag, so `@pix@rascunho` and `@rascunho#12` mark no draft.
- A background is a draft only if its feature or its rule is, even if all the scenarios that use it are.
- As in Gherkin, free text between a heading and its first step is a description. But a first step
  such as `dado …` is refused, unless the line right above it is an unfinished sentence.
- To see if a description line looks like a step, it's read with each of its scenario's tables in
  turn, even one with no rows. The descriptions of `Exemplos:` count as the scenario's.
- In the description of a feature or a rule, a mistyped heading such as `Cenário 1:` or `Scenario:` is
  refused if a step comes before the next heading. Any other line there that begins with `Cenário`, and
  isn't a sentence, is refused if a step comes right after it.
- The description of a scenario or a background can't have a table, and that of `Exemplos:` can't
  have a line that begins with a step's keyword.
- A malformed file is reported at one of its mistakes and left out, and the others are still read.
  Unused phrases aren't listed then.
- A file that's reached twice counts once, under its first name. If a save parts it from a link to it
  before both are looked up, they're two files.
- A folder must have a .feature file somewhere below it. A .feature link that leads out of it is refused.

Reports:
- The nearest form is the fewest character edits away, with any value as one character. Ties go to
  the form whose slots take more of the step's kinds, then to the first phrase, then to its first form.
- Ambiguous steps with the same wording, kinds and phrases share an entry, whichever forms they fit.
- `check` and `forms` replace the characters that could control a terminal.
- The summary can give ambiguous steps in drafts without `Drafts:`, if a draft has only a background.
- An unused phrase doesn't fail a check.
- `expand` exits with 0 whatever the verdicts are.
