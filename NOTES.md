# Notes

## Rules that always hold
1. A step that fits forms of two phrases is always reported as ambiguous, with every phrase that it
   fits, each listed once. A phrase that's listed twice counts as two, but none is ever ambiguous
   with itself.
2. Each example row yields exactly one scenario.
3. A cell is always a value, and is never mistaken for step wording, whatever it holds.
4. The matches equal those from a plain tokenizer.
5. A number or an amount is lifted at its exact worth, at any size, and is never rounded or guessed
   at. An amount gets at least two decimals, and drops trailing zeros after its second, so
   `R$ 5,4320` is `5.432`.
6. A phrase is never called unused if some step fits any of its forms.
7. No form of any phrase is fewer character edits from an unknown step than the one that's suggested,
   with any value as one character. Ties go to the form whose slots take more of the step's kinds,
   then to the first phrase, then to its first form.
8. In a matched step, whatever fills `{código}` is lifted exactly as it was written. Any other integer
   is lifted without leading zeros or points.
9. A description line that looks like a step or a heading, by README.md's rules, always gets its file
   refused, and a sentence is never taken for a heading.
10. In a file that isn't refused, every step of every scenario is matched at least once.
11. A step fits a phrase just if it would fit one of its forms, written as a phrase of its own.
12. An unknown step in a draft never fails a check, and one outside a draft always does.
13. No file that was found is left out without a complaint, whatever is saved during the run. But one
    that's rewritten in place is read as it stands, if it's empty when the run begins or is partly
    written. An empty .feature file is accepted.
14. A value that the step begins with `R$` or `-R$`, outside quotes, never fills `{texto}`.

## Other rules
Wording and values:
- Case, accents and punctuation count. A run of spaces and tabs counts as one space.
- Files are UTF-8. They're read in NFC, with the no-break space U+00A0 as a space, even inside quotes.
  The narrow one, U+202F, isn't read as a space.
- A digit that follows a letter is wording, as in `P2P`. A `-` is a sign only after a blank or `(`.
- A point only groups thousands, so `1.500` is an integer, and `1.5` and `0.500` are codes.
- A quote that isn't closed is wording. In quotes, `\` escapes the closing quote and itself.
- `<name>` is a placeholder only if the table has that column. A name may have any character. If two
  fit, one with no `<`, `>` or escape wins, and then the first. Quotes are paired before that, so one
  inside a name can close the text around it.
- A cell's own double quotes are dropped, if its placeholder is the whole value and isn't in quotes.
  Cells have the escapes `\|`, `\\` and `\n`.

Phrases:
- A value that a phrase spells out fits equal values of its kind, from a step or from a cell, so
  `banco 001` fits `banco 1`. A malformed amount is compared as it's written in the step and in the
  form, so the phrase `R$  10.50`, with two spaces, fits only a step that has one.
- A phrase is refused if it has a slot after `R$` or inside quotes, or a pair of braces that isn't a
  slot, as `/pix/{id}` does. One that no step can fit, such as `{inteiro}/{inteiro}`, is accepted.
- An apostrophe right after any slot but `{texto}` opens no quote, as in `{inteiro}'`. One right after
  any `}` never gets a slot refused for being in quotes, so `{texto}'de {inteiro}'` is accepted.
- To find a phrase's choices, its quotes are paired as it's written, so `[15"|17"]` is no choice. But
  a quote right after a choice opens nothing if it couldn't in any form, as in `[5|10]'`.
- A `[` that has no bar and is never closed is wording, as in `a faixa [0, 10) é [aceita|recusada]`.
- A form is put in NFC once its options are joined. One that begins with `#` isn't a comment.
- If a phrase with choices is refused for one bad form, the message shows that form.

Features:
- `check` matches and counts a background's steps once. `expand` repeats them in each scenario.
- A step's own table or doc string plays no part in matching it. A doc string that's closed on its
  first line is refused.
- Only a comment can share a line with tags. Only blanks end a tag, so `@pix@rascunho` and
  `@rascunho#12` mark no draft.
- A first step with a miscased keyword, such as `dado …`, is refused, unless the line right above it
  is an unfinished sentence.
- To see if a description line looks like a step, it's read with each of its scenario's tables in
  turn, even one with no rows. The descriptions of `Exemplos:` count as the scenario's.
- In the description of a feature or a rule, a mistyped heading such as `Cenário 1:` or `Scenario:` is
  refused if a step comes before the next heading, and so is `do Cenário:` in any description. Any
  other line that begins with `Cenário` or `Esquema do Cenário`, and isn't a sentence, is refused
  there if a step comes right after it.
- The description of a scenario or a background can't have a table, and that of `Exemplos:` can't
  have a line that begins with a step's keyword.

Files:
- A malformed file is reported at one of its mistakes and left out, and the others are still read.
- A file that's reached twice counts once, under its first name. If a save parts it from a link to it
  before both are looked up, they're two files.
- A folder must have a .feature file somewhere below it. A .feature link that leads out of it is refused.

Reports:
- Ambiguous steps with the same wording, kinds and phrases share an entry, whichever forms they fit.
- `check` and `forms` replace the characters that could control a terminal.
- The summary can give ambiguous steps in drafts without `Drafts:`, if a draft has only a background.
