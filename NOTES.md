# Notes

## Open questions
- SPEC.md names no formats. Scenarios are taken to be Gherkin with its Portuguese keywords, and the
  phrases a file with one on each line, with slots such as `{valor}`. Is that what the team has?
- A cell is always a value, so `Então o pagamento é <status>` fits `o pagamento é {texto}`, and never
  `o pagamento é aprovado`. That's how "never mistaken for step wording" was read. A runner that
  pastes cells into steps would choose the other phrase.
- Should an unused phrase fail a check? Today it's reported, and the exit code stays 0.

## Rules that always hold
1. A step that fits two phrases is always reported as ambiguous, with every phrase that it fits.
2. Each example row yields exactly one scenario.
3. A row's values are never mistaken for step wording, whatever its cells hold.
4. The matches equal those from a plain tokenizer.
5. An amount is lifted exactly as it was written, and is never rounded or guessed at.
6. A phrase that some step fits is never called unused.
7. No phrase is nearer to an unknown step than the one that's suggested.
