# Notes

## Open questions
- Should the key say so when its only declared maximum isn't a number? The scoring never reads a maximum, so the key is printed. For now its last line says "none declared", as it does for an empty correct answer, and the error above it gives the line.

## Rules that must always hold
1. The best answer that's printed is one that a student could really give.
2. That answer earns exactly the best score that's printed.
3. No answer that a student could give earns more.
4. A question is flagged as out of reach exactly when no student could earn as much as its declared maximum.
5. A file that has a mistake, or anything outside the supported subset, is never passed as sound.
6. A mistake is reported with its file and line, and no file, however damaged, crashes the run or hides the other files' reports.
7. The key never runs together text that a student sees on separate lines, in separate cells, or raised or lowered.
8. A choice's wording never changes a verdict or a score.
9. A pass mark or a declared minimum is flagged exactly when no student could earn as much.
10. Neither ever changes the best answer or its score.
11. A file with `normalMaximum`, `masteryValue` or `normalMinimum` on MAXSCORE is never passed as sound.
12. The parts' best answers can be given together, and with the start they earn exactly the printed total. No student earns more. In a question with rules, that total is the best score.
13. A file is never passed as sound if any rule, or any piece of one, is outside the two forms.
14. Support for rules changes nothing in the report of a file that has a template and no rules.
15. Support for rubrics changes nothing in the report of a file that has none.
16. In a key, each of the scorer's rubrics is printed whole, on one line.
17. The warning about ticking every choice is given only when a student really can, and really earns the best score by it.
18. A mistake in something that the scoring never reads doesn't change the best score, or hide a maximum that's out of reach.
19. A key is never printed when a mistake leaves its scoring in doubt.

## Other rules
- Both `normalMaximum` on the SCORE outcome and the default value of a MAXSCORE outcome count as the declared maximum, and each is checked. A mapping's `upperBound` is only a cap.
- On one line, a finding about a maximum comes first, then the pass mark's, and then the minimum's. The three numbers on MAXSCORE are each reported at their own line, and in that order too.
- If MAXSCORE has a mistake, such as a wrong type or several values, its first value still counts as a maximum if it's a number. If it's declared twice, each counts.
- A `mapEntry` without `caseSensitive` is case-sensitive.
- A student can't leave a question blank despite `minChoices`. Only a valid response counts, so a best score can be negative.
- A mapping's bounds apply to a single value too. They don't apply to a blank answer, which scores 0.
- A question that declares no maximum can be sound. Its key says "none declared".
- These are warnings, and leave a file sound: a best score above the declared maximum, even if no answer earns that maximum exactly, a correct answer that another beats, a mapping that `match_correct` ignores, an ordering's `maxChoices` without `minChoices`, and a typed answer that isn't what it looks like: it begins or ends with a space, has an invisible character or an unusual space, or isn't in Unicode's form NFC.
- An integer SCORE, MAXSCORE or `baseValue` isn't held to QTI's 32 bits, as a typed integer is.
- The limits on a file are 100,000,000 bytes, and 1 GB of memory to check it. They're that high because questions can embed media. The limit on memory is a loose one, so a machine needs about 3 GB.
- With no declared maximum, it's also a warning if a mapping's `upperBound` can't be reached, or if no answer gains points from it. Each part is judged by its own best score.
- An ordering's "two or more choices" are those that it offers, even if its limits let a student place only one. On one line, a part's warning about a giveaway comes after its other findings.
- A mistake that leaves in doubt what a student can enter, such as a bad limit or cardinality, loses the key even in a part that no rule scores, since rule 1 couldn't be kept. So does an outcome with no name, which might be SCORE.
- Two keys that overlap are unchecked even in a mapping that's ignored, or that has a mistake too. If an ignored mapping is repeated, only the first gets the warning.
- Once an unsupported element or attribute is found, only the file's structure and the form of its rules are checked, since any other finding might be false. The same goes for rules beside a template. A number on MAXSCORE, an unchecked `responseCondition` or an unusable part doesn't stop the rest from being read. But with no key, nothing is compared with a best score, and no correct answer with its limits.
- Whatever is wrong inside a `responseCondition`, it gets just the one unchecked finding. That includes stray text, a missing attribute, an extra one such as `xml:lang`, and a `baseValue` that doesn't fit its type or can't be held exactly.
- Under a template too, no response is called undeclared or unused while a name is missing. A part is only checked by itself once it has both of its names.
- An interaction inside another is reported once, and then no part is read.
- Only a rule in one of the two forms counts as a response's first.
- A `templateLocation` beside rules counts as a template.
- A fraction of a point with an integer SCORE is reported at its `baseValue` or its mapping. A float such as 2.0 is no fraction. The rule itself isn't unchecked, so a part that no rule scores still gets its warning.
- A part that no rule scores needs no correct answer, and its mapping is checked but not used.
- An element or an attribute with an unknown name is unchecked, even if it's only misspelled.
- Where an element can't hold text, only spaces, tabs and line ends may stand between its children. A no-break or a zero-width space there is a mistake. Each run of stray text is reported at the line where it starts.
- A map key or a correct value that no student could give is a mistake, and earns nothing, so a mistake in that key's points doesn't lose the marking key. In a text box, that's one that is empty, or has a control character or a line or paragraph separator.
- `maxChoices` other than 1 on a single response is a mistake, and the best score counts one choice.
- Typed strings are compared exactly, with no trimming or normalizing. `caseSensitive="false"` uses Unicode's simple case folding, and applies only to strings.
- A student can type an answer that isn't listed, and earn the mapping's default. If that's best, the key shows the first unlisted whole number.
- If the declared correct answer earns the best score, it's the best answer that's printed.
- A choice can't be named SCORE or MAXSCORE, or like a response or an earlier part's choice. In a question with rules, RESPONSE is a name like any other.
- A finding about an element or an attribute from another namespace shows only the first 100 bytes of that namespace's name.
- Control characters from a file are printed as `\u{1b}`. In an answer or a finding, so are invisible characters and every space but the ordinary one.
- A file that's stopped for its memory gets a message on standard error, after a few lines that say where the check had got to.
- An encoding's name that the checker doesn't know is unchecked, even if the file has a byte-order mark.
- A choice's wording keeps its no-break spaces, which aren't trimmed or merged.
- White space just inside a superscript, a subscript or a description shrinks to one space, but isn't trimmed, so `<sup> 3 </sup>` is `^( 3 )`.
- An `alt` or an object's text is blank if it has only white space, which there includes no-break and zero-width spaces.
- A mistake in a choice's markup is reported, and the choice is still worded. An image with neither `alt` nor `src` is `[image: ]`.
- A rubric inside an interaction or another rubric is unchecked at any depth. Its finding names its own parent, such as a `div`, and what it holds isn't looked at.
- Each interaction inside a rubric, at any depth, gets an unchecked finding, and then no part is read.
- A rubric where a `div` would be a mistake, such as inside a `p`, is the same mistake. The key still prints it, as it does one with a mistake in its markup.
- A `view` may repeat a word. Its words are case-sensitive, and only spaces, tabs and line ends separate them.
- A rubric whose wording is just a no-break or a zero-width space isn't empty, so it gets a line.
