# Notes

## Open questions
SPEC.md leaves these open, and QTI 2.1 is silent or is read in different ways. Each says what was chosen.

- **What is "the declared maximum"?** Both `normalMaximum` on the SCORE outcome and the default value of a MAXSCORE outcome count, and each is checked. A mapping's `upperBound` is only a cap.
- **Is a `mapEntry` without `caseSensitive` case-sensitive?** Yes. The standard's own "York" and "york" example needs that, though some copies of the schema default to false.
- **May a student leave a question blank despite `minChoices`?** No. Only a valid response counts, so a best score can be negative.
- **Do a mapping's bounds apply to a single value?** Yes. They don't apply to a blank answer, which scores 0, as the standard `map_response` template says.

## Rules that must always hold
1. The best answer that's printed is one that a student could really give.
2. That answer earns exactly the best score that's printed.
3. No answer that a student could give earns more.
4. A question is flagged as out of reach exactly when no student could earn its declared maximum.
5. A file that has a mistake, or anything outside the supported subset, is never passed as sound.
6. A mistake is reported with its file and line, and no file, however damaged, crashes the run or hides the other files' reports.
