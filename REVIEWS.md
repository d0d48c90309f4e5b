# Reviews

## 2027-01-06, at 9e8f291
Three bugs were found, none of them a wrong best answer or score.

### Bugs, worst first
**1. A mistake in a mapping that nothing uses loses the key, and an unreachable maximum goes unflagged.**

    sed 's/map_response/match_correct/; s/"Bogota"/"Bogotá"/' examples/capital.xml > q.xml

- **Right:** the error about the repeated key, an error that the maximum of 2 is out of reach, and a key with `Best: "Bogotá" (1 point)`. `match_correct` ignores the mapping, so the scoring is certain. NOTES.md says that a faulty file keeps its key "unless the mistake leaves its scoring in doubt", and its rule 4 and SPEC.md ask for the flag.
- **Seen:** FAULTY, with only `the key "Bogotá" is mapped twice`, and no key. The warning that the mapping is ignored is missing too.
- Questions with rules have the same fault. In examples/france.xml, YEAR's rule ignores any mapping, yet giving it one with a repeated key or `mappedValue="0,5"` loses the whole key. So do crossed bounds on a part that no rule scores, whose mapping NOTES.md calls "checked but not used".

**2. An invalid `view` on an outcome is passed as sound.**

    sed 's/normalMaximum="2"/& view="marker"/' examples/capital.xml > q.xml

- **Right:** FAULTY, or at least UNCHECKED, by rule 5. QTI allows the same six readers there as on a rubric. README.md excuses unchecked values only in the body.
- **Seen:** SOUND, with no finding and exit code 0. So is `view="scorer,tutor"`, which is an error on a rubric.

**3. A few invisible characters in a typed answer are neither spelled out nor warned of.** They're rare.

    sed 's/Bogotá/La\&#x2800;Paz/' examples/capital.xml > q.xml

- **Right:** `Best: "La\u{2800}Paz"` and a warning, as README.md promises for "any invisible character or unusual space". U+2800, the blank Braille cell, looks like a space, and typing `La Paz` earns 0.
- **Seen:** SOUND, with no warning, and the character printed as it is in a best answer of 2 points. U+FFF9 and U+FFFC get through in the same way.

### Gaps, for the owner to decide
Each was tried. The program breaks no stated rule, but could mislead someone.
- **A rubric's structure is lost.** `<ol><li>2</li><li>3</li></ol>` is `2 3`, with no numbering, and `<q>` loses its quotation marks. A table of marks loses its rows, and its footer comes first, where QTI has it written: rows A 1 and B 2 above a total of 3 are `Total 3 A 1 B 2`.
- **An embedded picture can flood the key.** In a scorer's rubric, an image with `alt=""` and a `data:` address prints all of its base64, up to a line of 99 MB.
- **Two choices can read the same.** "The rate of the reaction goes up when the temperature rises" and "… falls" are both cut at `tempe…`, which leaves only their identifiers to tell them apart.
- **A correct answer that earns 0 leaves a file sound,** with a warning and exit code 0. Try `<value>Lima</value>` in examples/capital.xml.
- **So do declared scores that contradict each other.** `normalMaximum="2" masteryValue="3" normalMinimum="4"` with a best score of 5 gets only the warning that the maximum can be passed. So does a MAXSCORE of -3.
- **Some answers that nobody would type get no warning.** A `mapKey` that's wrapped over two lines keeps its indent as a run of spaces, and a UTF-8 file that says it's ISO-8859-1 has the best answer `"BogotÃ¡"`. Both are sound.
- **A broken body can be sound:** a missing picture, `width="x"`, a repeated `id` or a link inside a link.

Look-alike letters get no warning either, which the owner has already settled. An interaction inside a candidate's rubric is unchecked, as NOTES.md's open question says.

### What was tried, and held
- The 27 given cases match exactly.
- 5,000 random questions with up to four parts of choices, orderings and drop-downs agree with a separate model that tries every answer, in their best answers, totals, flags and rubrics.
- 30,000 damaged files, and one cut at every byte, were compared with the XML parser Expat. None crashed, and none that Expat refuses was passed as sound.
- Odd numbers, case folding and views; a question inside a question, a comment or CDATA; and one written twice.
- Links, a folder, an endless device, control characters in a file's name, and the program piped into itself.
- 99 MB of media in the body, a choice or a rubric takes under 2 s. Files that pass the memory limit don't hide the next file's report.

## 2027-01-06, a second review, at 7c78fa9
This one looked where the first didn't. The code hasn't changed, so the bugs above are still open. It found four more, the last two minor. None is a wrong best answer or score, or passes a faulty file as sound.

### Bugs, worst first
**1. Other mistakes that can't change a score also lose the key, and an unreachable maximum goes unflagged.** This is like the first review's bug 1, but here the mapping is in use, and its points are all valid.

    sed '/<value>/d' examples/noble_gases.xml > q.xml

- **Right:** the error about the empty `correctResponse`, an error that the maximum of 3 is out of reach, and a key with `Best: He, Ne (2 points)`. `map_response` never looks at the correct answer, and with the whole element deleted, the file gets both the flag and the key. NOTES.md keeps the key "unless the mistake leaves its scoring in doubt", and its rule 4 asks for the flag.
- **Seen:** FAULTY, with only `<correctResponse> needs at least one <value>`, and no key. In examples/france.xml, deleting `<value>Paris</value>` loses the key of both parts.
- Two other slips in examples/noble_gases.xml do the same. One is a default of `0,0` on SCORE, or `0.0` on an integer SCORE, though a template never uses that default. The other is `caseSensitive="False"` on a choice's key, though NOTES.md says that it applies only to strings.

**2. A part that doesn't name its response hides the mistakes in later parts.**

    sed 's/ responseIdentifier="CITY"//; s/1789/17x9/' examples/france.xml > q.xml

- **Right:** the missing attribute at line 16, and `the correct value "17x9" isn't a 32-bit integer` at line 12. NOTES.md says that "an unusable part doesn't stop the rest from being read", and line 12 is reported if CITY is only misspelled.
- **Seen:** FAULTY, with only the error at line 16. Leaving `identifier` off CITY's declaration hides line 12 too.

**3. An invisible character in a choice's identifier isn't spelled out beside its points.**

    sed 's/maxChoices="2"/maxChoices="3"/; s/"N"/"He\&#x200d;"/' examples/noble_gases.xml > q.xml

- **Right:** Nitrogen's row begins `He\u{200d}`. README.md promises that for an answer, and `Correct:`, `Best:` and a text box's rows all do it.
- **Seen:** two rows that both read `He`, worth 1 and -1, above `Best: He, Ne, Ar`.

**4. A file whose name isn't UTF-8 is reported under a wrong name.** An old archive can have such names.

    cp examples/capital.xml $'bogot\xe1.xml'

- **Right:** `bogot\x{e1}.xml`, which is how the program writes that byte when it can't read the file.
- **Seen:** `bogot\u{10fee1}.xml: SOUND`, with a character that isn't in the name.

### Gaps, for the owner to decide
Each was tried.
- **A question that gives full marks away is sound, with no warning.** In examples/noble_gases.xml, ticking every box earns 3 of 3 with `maxChoices="0"` and no `defaultValue`. With `maxChoices="3"` and `lowerBound="3"`, so does Nitrogen alone. An ordering of every choice that's scored by a mapping earns the same in any order.
- **A third written as a program would write it, `0.3333333333333333`, is unchecked,** so the file gets no key, and even a maximum of 3 with a best score under 1 isn't flagged.
- **Within one part, a mistake can hide the next.** A repeated choice hides a correct value that isn't a choice, and `mappedValue="1,5"` hides crossed bounds. The report doesn't say that there may be more.
- **More kinds of choice can read the same:** code in a `pre` that differs only in its indent, and pictures with a blank `alt` in one deep folder, which are each `[image: resources/images/chemistry/noble_gases/…`.
- **Direction marks, which are ordinary in Hebrew and Arabic, are spelled out** in a rubric or a choice's wording, as `\u{200f}` and `\u{200e}`.
- **Blanks are sound:** a choice with no wording at all, and a question with `identifier=""`.

### What was tried, and held
- 6,000 random questions with up to three text boxes, which the first review's model left out, agree with a separate model in their verdicts, flags, totals, `Best:` and `Correct:` lines and each key's points. They mixed keys that ignore case, spellings of integers, bounds, all four encodings, prefixed names and the three kinds of line end, and each flag was at the right line.
- 720 well-formed files, each with one element or attribute of an example removed, repeated, moved or spoiled. None crashed, each that wasn't sound said why, and the sound ones showed only the blanks above.
- 30,000 files in one run take about 2 s, and 1,000 pass with only 256 open files allowed. A link to itself, a broken link and a full output device each get a message.
- The exact limits on depth and size. Eight files of 99 MB in one run take under 500 MB of memory. Files near that size in UTF-16 and ISO-8859-1, 300,000 keys, 200,000 attributes and 400,000 combining marks each take about a second or less.
