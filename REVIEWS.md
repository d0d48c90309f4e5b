# Reviews

## 2027-01-06, at 9e8f291
Three bugs were found, none of them a wrong best answer or score.

### Bugs, worst first
**1. A mistake in a mapping that nothing uses loses the key, and an unreachable maximum goes unflagged.**

    sed 's/map_response/match_correct/; s/"Bogota"/"Bogotá"/' examples/capital.xml > q.xml

- **Right:** the error about the repeated key, an error that the maximum of 2 is out of reach, and a key with `Best: "Bogotá" (1 point)`. `match_correct` ignores the mapping, so the scoring is certain. NOTES.md says that a faulty file keeps its key "unless the mistake leaves its scoring in doubt", and its rule 4 and SPEC.md ask for the flag.
- **Seen:** FAULTY, with only `the key "Bogotá" is mapped twice`, and no key. The warning that the mapping is ignored is missing too.
- Questions with rules have the same fault. In examples/france.xml, YEAR's rule ignores any mapping, yet giving it one with a repeated key or `mappedValue="0,5"` loses the whole key. So do crossed bounds on a part that no rule scores, whose mapping NOTES.md calls "checked but not used".

**2. An invalid `view` on an outcome is passed as sound.**

    sed 's/normalMaximum="2"/& view="marker"/' examples/capital.xml > q.xml

- **Right:** FAULTY, or at least UNCHECKED, by rule 5. QTI allows the same six readers there as on a rubric. README.md excuses unchecked values only in the body.
- **Seen:** SOUND, with no finding and exit code 0. So is `view="scorer,tutor"`, which is an error on a rubric.

**3. A few invisible characters in a typed answer are neither spelled out nor warned of.** They're rare.

    sed 's/Bogotá/La\&#x2800;Paz/' examples/capital.xml > q.xml

- **Right:** `Best: "La\u{2800}Paz"` and a warning, as README.md promises for "any invisible character or unusual space". U+2800, the blank Braille cell, looks like a space, and typing `La Paz` earns 0.
- **Seen:** SOUND, with no warning, and the character printed as it is in a best answer of 2 points. U+FFF9 and U+FFFC get through in the same way.

### Gaps, for the owner to decide
Each was tried. The program breaks no stated rule, but could mislead someone.
- **A rubric's structure is lost.** `<ol><li>2</li><li>3</li></ol>` is `2 3`, with no numbering, and `<q>` loses its quotation marks. A table of marks loses its rows, and its footer comes first, where QTI has it written: rows A 1 and B 2 above a total of 3 are `Total 3 A 1 B 2`.
- **An embedded picture can flood the key.** In a scorer's rubric, an image with `alt=""` and a `data:` address prints all of its base64, up to a line of 99 MB.
- **Two choices can read the same.** "The rate of the reaction goes up when the temperature rises" and "… falls" are both cut at `tempe…`, which leaves only their identifiers to tell them apart.
- **A correct answer that earns 0 leaves a file sound,** with a warning and exit code 0. Try `<value>Lima</value>` in examples/capital.xml.
- **So do declared scores that contradict each other.** `normalMaximum="2" masteryValue="3" normalMinimum="4"` with a best score of 5 gets only the warning that the maximum can be passed. So does a MAXSCORE of -3.
- **Some answers that nobody would type get no warning.** A `mapKey` that's wrapped over two lines keeps its indent as a run of spaces, and a UTF-8 file that says it's ISO-8859-1 has the best answer `"BogotÃ¡"`. Both are sound.
- **A broken body can be sound:** a missing picture, `width="x"`, a repeated `id` or a link inside a link.

Look-alike letters get no warning either, which the owner has already settled. An interaction inside a candidate's rubric is unchecked, as NOTES.md's open question says.

### What was tried, and held
- The 27 given cases match exactly.
- 5,000 random questions with up to four parts of choices, orderings and drop-downs agree with a separate model that tries every answer, in their best answers, totals, flags and rubrics.
- 30,000 damaged files, and one cut at every byte, were compared with the XML parser Expat. None crashed, and none that Expat refuses was passed as sound.
- Odd numbers, case folding and views; a question inside a question, a comment or CDATA; and one written twice.
- Links, a folder, an endless device, control characters in a file's name, and the program piped into itself.
- 99 MB of media in the body, a choice or a rubric takes under 2 s. Files that pass the memory limit don't hide the next file's report.
