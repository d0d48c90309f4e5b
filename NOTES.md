# Notes

## Rules that must always hold
1. The best answers that are printed are ones that a student could really give, all together. Each earns exactly the score that's printed for it, and with the start they earn exactly the printed total, which is the best score. No student could earn more, in one part or in all.
2. A declared maximum, a pass mark or a declared minimum is flagged as out of reach exactly when no student could earn as much.
3. A file that has a mistake, or anything outside the supported subset, is never passed as sound. That includes `normalMaximum`, `masteryValue` or `normalMinimum` on MAXSCORE, and a rule with any piece outside the two forms.
4. A mistake is reported with its file and line, and no file, however damaged, crashes the run or hides the other files' reports.
5. A key is never printed when a mistake leaves its scoring in doubt. A mistake in something that the scoring never reads doesn't change the best score, or hide a maximum that's out of reach.
6. A choice's wording never changes a verdict or a score, and a pass mark or a declared minimum never changes the best answer or its score.
7. The key never runs together text that a student sees on separate lines, in separate cells, or raised or lowered.
8. In a key, each of the scorer's rubrics is printed whole, on one line.
9. The warning about ticking every choice is given only when a student really can, and really earns the best score by it.

## Other rules

### Answers and their points
- A student can't leave a question blank despite `minChoices`. Only a valid response counts, so a best score can be negative.
- `maxChoices` other than 1 on a single response is a mistake, and the best score counts one choice.
- A mapping's bounds apply to a single value too. They don't apply to a blank answer, which scores 0.
- Typed strings are compared exactly, with no trimming or normalizing. A `mapEntry` is case-sensitive unless it has `caseSensitive="false"`, which uses Unicode's simple case folding, and applies only to strings.
- A student can type an answer that isn't listed, and earn the mapping's default. If that's best, the key shows the first unlisted whole number.
- If the declared correct answer earns the best score, it's the best answer that's printed.
- A map key or a correct value that no student could give is a mistake, and earns nothing, so a mistake in that key's points doesn't lose the marking key. In a text box, that's one that is empty, or has a control character or a line or paragraph separator.

### Declared scores
- If a question declares its maximum in both ways, each is checked. A mapping's `upperBound` is only a cap.
- A question that declares no maximum can be sound. Its key says `none declared`, as it does if the only maximum isn't a number.
- A pass mark or a minimum is reported at its own line. Neither counts as a declared maximum or changes the key, and it's no mistake that a student can score under one.
- If MAXSCORE has a mistake, such as a wrong type or several values, its first value still counts as a maximum if it's a number. If it's declared twice, each counts.
- An integer SCORE, MAXSCORE or `baseValue` isn't held to QTI's 32 bits, as a typed integer is.
- On one line, a finding about a maximum comes first, then the pass mark's, and then the minimum's. The three numbers on MAXSCORE are each reported at their own line, and in that order too.

### Warnings
- These are warnings: a best score above the declared maximum, even if no answer earns that maximum exactly, a correct answer that another beats, a mapping that `match_correct` or a rule of the first form ignores, an ordering's `maxChoices` without `minChoices`, and a typed answer that begins or ends with a space or isn't in Unicode's form NFC.
- With no declared maximum, it's also a warning if a mapping's `upperBound` can't be reached, or if no answer gains points from it. Each part is judged by its own best score.
- An ordering's "two or more choices" are those that it offers, even if its limits let a student place only one. On one line, a part's warning about a giveaway comes after its other findings.

### Names, parts and response rules
- It's an error, which leaves the key, for a choice to be named SCORE or MAXSCORE, or like a response or an earlier part's choice. In a question with rules, RESPONSE is a name like any other.
- These are errors that lose the key: a second interaction on one response, a rule for an undeclared response, and a response named SCORE, MAXSCORE, `duration`, `numAttempts` or `completionStatus`. The last three are QTI's built-in variables, though a choice may have such a name.
- An interaction with no `responseIdentifier`, or a declaration with no `identifier`, is an error that loses the key, with a template or with rules. Each part that has both of its names is still checked, but no response is called undeclared, unused or unscored, since that might be false.
- Scoring by a correct answer that's missing is an error that leaves the key. Scoring by a mapping that's missing loses it.
- A part that no rule scores needs no correct answer, and its mapping is checked but not used.
- Whatever is wrong inside a `responseCondition`, it gets just one unchecked finding, at its first line. That includes stray text, a missing attribute, an extra one such as `xml:lang`, and a `baseValue` that doesn't fit its type or can't be held exactly. A second rule for a response gets the same finding, but only a rule in one of the two forms counts as the first.
- A `templateLocation` beside rules counts as a template.
- A fraction of a point with an integer SCORE is reported at its `baseValue` or its mapping. A float such as 2.0 is no fraction. The rule itself isn't unchecked, so a part that no rule scores still gets its warning.

### Mistakes, and what's unchecked
- A mistake that leaves in doubt what a student can enter, such as a bad limit or cardinality, loses the key even in a part that no rule scores, since rule 1 above couldn't be kept. So does an outcome with no name, which might be SCORE.
- Where an element can't hold text, only spaces, tabs and line ends may stand between its children. A no-break or a zero-width space there is a mistake. Each run of stray text is reported at the line where it starts.
- An element or an attribute with an unknown name is unchecked, even if it's only misspelled. So is an unknown encoding, even if the file has a byte-order mark.
- Two keys that overlap are unchecked even in a mapping that's ignored, or that has a mistake too. If an ignored mapping is repeated, only the first gets the warning.
- Once an unsupported element or attribute is found, only the file's structure and the form of its rules are checked, since any other finding might be false. The same goes for rules beside a template. A number on MAXSCORE, an unchecked `responseCondition` or an unusable part doesn't stop the rest from being read. But with no key, nothing is compared with a best score, and no correct answer with its limits.
- An interaction inside another is reported once, and each one inside a rubric, at any depth and whatever its `view`, gets a finding of its own. Either way, no part is then read.
- A rubric inside an interaction or another rubric is unchecked at any depth. Its finding names its own parent, such as a `div`, and what it holds isn't looked at.
- A rubric's `view` that's missing, empty or has an unknown word is one error, and the key stays but leaves that rubric out. An outcome's `view` takes the same words, and gets the same error, but may be missing or empty.
- A `view` may repeat a word. Its words are case-sensitive, and only spaces, tabs and line ends separate them.

### Wording and printing
- Control characters from a file, U+2028 and U+2029 are spelled out, as in `\u{1b}`. In a finding, as in an answer, so are just these:
  - **Invisible:** the blank Braille cell U+2800, the annotation and object marks U+FFF9 to U+FFFC, and Unicode's default ignorable code points. Those are U+00AD, U+034F, U+061C, U+115F, U+1160, U+17B4, U+17B5, U+180B to U+180F, U+200B to U+200F, U+202A to U+202E, U+2060 to U+206F, U+3164, U+FE00 to U+FE0F, U+FEFF, U+FFA0, U+FFF0 to U+FFF8, U+1BCA0 to U+1BCA3, U+1D173 to U+1D17A and U+E0000 to U+E0FFF.
  - **Unusual spaces:** U+00A0, U+1680, U+2000 to U+200A, U+202F, U+205F and U+3000.
- A finding about an element or an attribute from another namespace shows only the first 100 bytes of that namespace's name.
- A choice's wording keeps its no-break spaces, which aren't trimmed or merged. A rubric whose wording is just a no-break or a zero-width space isn't empty, so it gets a line.
- White space just inside a superscript, a subscript or a description shrinks to one space, but isn't trimmed, so `<sup> 3 </sup>` is `^( 3 )`.
- An `alt` or an object's text is blank if it has only white space, which there includes no-break and zero-width spaces.
- A mistake in the markup of a choice or a rubric is reported, and it's still worded. An image with neither `alt` nor `src` is `[image: ]`.
- A rubric where a `div` would be a mistake, such as inside a `p`, is the same mistake, and the key still prints it.

### Large files
- The limit of 100 MB is 100,000,000 bytes. It and the limit on memory are that high because questions can embed media. The limit on memory is a loose one, so a machine needs about 3 GB.
- A file that's stopped for its memory gets a message on standard error, after a few lines that say where the check had got to.
