# qticheck

Checks QTI 2.1 question files. It reports mistakes by file and line, prints each question's marking key, and flags a declared maximum score, pass mark or minimum that no student could reach.

    stet release -o out/qticheck    # builds it
    out/qticheck examples/*.xml

For `out/qticheck examples/noble_gases.xml`, it prints:

    examples/noble_gases.xml: FAULTY
    examples/noble_gases.xml:5: error: the correct answer has 3 values, but a student can give at most 2
    examples/noble_gases.xml:16: error: the declared maximum is out of reach: normalMaximum is 3, but the best possible score is 2
      Question: noble_gases, "Noble gases"
      Task:     Choice, pick up to 2 of 4
      Scoring:  the points below added up, at least 0
        He   1  Helium
        N   -1  Nitrogen
        Ne   1  Neon
        Ar   1  Argon
      Correct:  He, Ne, Ar (no student can give this)
      Best:     He, Ne (2 points)
      Maximum:  3 (normalMaximum, OUT OF REACH)

    1 file: 0 sound, 1 faulty, 0 unchecked

| Verdict | Meaning | Exit code |
|-|-|-|
| SOUND | It's all in the subset below, and has no mistake. It may have warnings. | 0 |
| FAULTY | It has a mistake, or its maximum, pass mark or minimum is out of reach. | 1 |
| UNCHECKED | No mistake was found, but it uses something outside the subset. | 3 |

A file counts as unreadable if it can't be read, is over 100 MB or takes over 1 GB of memory to check. That gives 2, as does a wrong command line. With several files, 2 outranks 1, and 1 outranks 3.

An answer is printed with any invisible character or unusual space spelled out, as in `"York\u{200b}"`, and so is a choice's name in its row. A typed answer that has one gets a warning. Just these count:
- **Invisible:** the blank Braille cell U+2800, the annotation and object marks U+FFF9 to U+FFFC, and Unicode's default ignorable code points. Those are U+00AD, U+034F, U+061C, U+115F, U+1160, U+17B4, U+17B5, U+180B to U+180F, U+200B to U+200F, U+202A to U+202E, U+2060 to U+206F, U+3164, U+FE00 to U+FE0F, U+FEFF, U+FFA0, U+FFF0 to U+FFF8, U+1BCA0 to U+1BCA3, U+1D173 to U+1D17A and U+E0000 to U+E0FFF.
- **Unusual spaces:** U+00A0, U+1680, U+2000 to U+200A, U+202F, U+205F and U+3000.

Control characters, U+2028 and U+2029 are spelled out too, but can't be typed at all. Letters that look like others, such as a Cyrillic `о` in `York`, aren't looked for.

## Which mistakes lose the key
A faulty file keeps its key, and the findings that go with it, if the scoring never reads what's wrong. If it does, or if anything is unchecked, the key is left out.

| A mistake in | Leaves the key |
|-|-|
| a mapping | if the mapping is ignored, or no rule scores its part |
| `caseSensitive` | also if the answer isn't a string |
| a `correctResponse` that's empty or repeated | if a mapping or nothing scores the part. It's shown as `none declared`. |
| SCORE's default | under a template |
| `normalMaximum`, a pass mark, a minimum or MAXSCORE | always. A maximum that isn't a number is left out, and the others are still checked. |
| an attribute that has no effect, such as `base` on a box for a string, or an ordering's `maxChoices` without `minChoices` | always |

## Questions that give their marks away
In a file with a key, each of these is a warning at the mapping's line. Neither changes a verdict or a score.

| The warning | Is given if |
|-|-|
| `ticking every choice earns the best score, 3 points` | a student may tick all of a part's two or more choices, and that earns the part's best score, which is above 0. It isn't given for an ordering, or if the declared correct answer names every choice. |
| `this mapping gives the same points for any order` | a mapping scores an ordering of two or more choices |

## Questions with several parts
A question with written-out rules may have one or more interactions. Each is a part, and is bound to its own response, of any name. The `responseProcessing` names no template, and has at most one rule for each response, in one of two forms. The first adds an integer or a float above 0 for the correct answer:

    <responseCondition>
      <responseIf>
        <match><variable identifier="YEAR"/><correct identifier="YEAR"/></match>
        <setOutcomeValue identifier="SCORE">
          <sum><variable identifier="SCORE"/><baseValue baseType="float">0.5</baseValue></sum>
        </setOutcomeValue>
      </responseIf>
    </responseCondition>

The second adds what the response's mapping gives, within its bounds:

    <responseCondition>
      <responseIf>
        <not><isNull><variable identifier="CITY"/></isNull></not>
        <setOutcomeValue identifier="SCORE">
          <sum><variable identifier="SCORE"/><mapResponse identifier="CITY"/></sum>
        </setOutcomeValue>
      </responseIf>
    </responseCondition>

The operands of `match` or `sum` may come in either order. SCORE starts at its default value, or 0, and a part that's left blank adds nothing. The maximums, the pass mark and the minimum are compared with the best total. examples/france.xml has those two rules, and its report is:

    examples/france.xml: SOUND
      Question: france, "France"
      Part 1:   CITY
        Task:     Text entry, type a string
        Scoring:  the points below
          "Paris"        2
          "paris"        1
          anything else  0
        Correct:  "Paris" (2 points)
        Best:     "Paris" (2 points)
      Part 2:   YEAR
        Task:     Text entry, type an integer
        Scoring:  0.5 points for the correct answer, and 0 for any other
        Correct:  1789 (0.5 points)
        Best:     1789 (0.5 points)
      Total:    2.5 points
      Maximum:  2.5 (normalMaximum)

Parts are numbered in the body's order, and a `Start:` line comes before `Total:` if the start isn't 0. If any part is unchecked, or its scoring is in doubt, there's no key at all. Each part gets the findings that a question with a template would, by its own scores. Besides those:

| If there's | The finding is | The key |
|-|-|-|
| a part that no rule scores, which earns 0 | a warning, unless any rule is unchecked | stays |
| a rule of the first form, for a response that has a mapping | a warning | stays |
| a rule of the first form, with no correct answer | an error | stays |
| a choice that's named like any response, or like an earlier part's choice | an error | stays |
| a rule of the second form, with no mapping | an error | is left out |
| a second interaction on one response, a rule for an undeclared response, or a response named SCORE or MAXSCORE | an error | is left out |
| a response named `duration`, `numAttempts` or `completionStatus`, which are QTI's built-in variables, though a choice may have such a name | an error | is left out |
| an interaction with no `responseIdentifier`, or a declaration with no `identifier` | an error. The other parts are still checked, but no response is called undeclared, unused or unscored, since that might be false. | is left out |
| any other `responseCondition`, or a second for the same response | unchecked, once, at its first line | is left out |

## Rubrics
A `rubricBlock` may stand in the body wherever a `div` may. Like a `blockquote`, it holds blocks and no bare text. It takes `id`, `class` and `label`, and needs `view`, which lists one or more of `author`, `candidate`, `proctor`, `scorer`, `testConstructor` and `tutor`, separated by white space.

    <rubricBlock view="tutor scorer"><p>Accept only the modern name.</p></rubricBlock>

Each rubric whose `view` lists `scorer` gets one line of the key, straight after `Question:`, in the file's order:

      Question: q, "Capital"
      Rubric:   Accept only the modern name.

It's worded as a choice is, but never cut, and gets no line if its wording is empty. A `view` that's missing, empty or has any other word is one error, and the key stays but leaves that rubric out. A file with no key prints no rubric.

A rubric inside an interaction or another rubric is unchecked. So is an interaction inside a rubric, whatever its `view`, since a student may never be shown it.

## How a choice's wording is shown
The key puts each choice on one line, by these rules, which apply at any depth.

| Markup | Is shown as | Example |
|-|-|-|
| a superscript or a subscript | `^(…)` or `_(…)` | `10<sup>3</sup>` is `10^(3)`, and `H<sub>2</sub>O` is `H_(2)O` |
| a line break, a horizontal rule, or the start or end of a paragraph, heading, list item, table cell, caption or other block | a space | `<p>one</p><p>two</p>` is `one two` |
| an image | its `alt` text, or its `src` if that's blank or missing | `[image: A cat]` |
| an object | its own text, or its `data` if that's blank | `[object: wren.mp3]` |
| other inline markup, such as bold or a link | just its text | `<b>un</b>even` is `uneven` |

Then each run of white space becomes one space, the ends are trimmed, the wording is cut at 48 columns unless it's a rubric's, and control characters are spelled out. Stylesheets aren't read.

## The supported subset
Each file is one `assessmentItem` in the QTI 2.1 namespace, with either a template and one interaction that's bound to `RESPONSE`, or rules and one or more parts.

| Interaction | Cardinality | Base type | Limits |
|-|-|-|-|
| `choiceInteraction` | single, multiple | identifier | `minChoices` (0 if left out), `maxChoices` (1 if left out, and 0 for no limit) |
| `orderInteraction` | ordered | identifier | every choice, or from `minChoices` to `maxChoices` if it has `minChoices` |
| `inlineChoiceInteraction` | single | identifier | `required` |
| `textEntryInteraction` | single | string, integer | |

- **Scoring:** the standard `match_correct` and `map_response` templates, or the two forms of rule above. A `mapping` may have `defaultValue`, `lowerBound`, `upperBound`, negative points and `caseSensitive` keys.
- **The declared maximum:** `normalMaximum` on `SCORE`, or the default value of `MAXSCORE`.
- **The pass mark and the declared minimum:** `masteryValue` and `normalMinimum` on `SCORE`. Each is an error, at its own line, if it's above the best score. It's no mistake that a student can score under either one. Neither counts as a declared maximum or changes the marking key.
- **An outcome's `view`:** the same six words as a rubric's, but it may be missing or empty. Any other word is the same error, and the key stays.
- **Numbers:** up to 9 billion either way, with up to 9 decimal places. They're added exactly, so 0.333 three times doesn't reach 1.
- **The body:** QTI's XHTML for text, lists, tables, links, images and objects, and rubrics. Which kinds of element go inside which is checked, though a link inside a link passes. Its attributes' names are checked, but not their values, and linked files aren't opened. src/subset.stet lists every element and attribute.
- **XML:** version 1.0 with namespaces, in UTF-8, UTF-16, ISO-8859-1 or US-ASCII.

**Everything else is reported as unchecked,** and gets no marking key. That includes:
- other interactions, several under a template, one inside another, and none
- other rules, rules beside a template, other templates, and questions marked by hand
- a response that no interaction uses, and a fraction of a point with an integer SCORE
- adaptive items, template variables, feedback, MathML and XInclude
- a rubric inside an interaction or another rubric, and an interaction inside a rubric
- record cardinality, float entry, `patternMask`, a response's default value, area mappings, lookup tables and other outcomes
- `normalMaximum`, `masteryValue` or `normalMinimum` on `MAXSCORE`, with or without a default, since the file can't settle what they mean for the question
- two keys with different points that match the same text because one ignores case
- tests, manifests and other versions of QTI
- a DOCTYPE, nesting over 1,000 deep, and a namespace's name of over 1,000 bytes

## What's proved, and what's tested
The proofs start once a file's XML has been read. They cover the verdict, the exit code, and the key's `Rubric:`, `Best:`, `Total:` and `Maximum:` lines. Printing the rest of the key is only tested, including the `Correct:` line and the points beside each choice or answer.

**What the file declares**
- A key is worked out from just what the file declares: its parts in order, its maximums, its pass mark and its minimum, leaving out any of those three that isn't a number. Each part has the file's choices, limits, cardinality and correct answer, and the default points and bounds of any mapping that scores it.
- A `correctResponse` that's empty or repeated counts as none, and no part of a key is scored by one. A question with rules has no key unless SCORE's default is left out or is just one number.
- Each part is scored as its template or its response's rule says, and is unscored only if no rule is for it. With rules, the start is SCORE's default or 0, and with a template it's 0.
- A value is worth the points of the map entry that matches it, or the default if none does. If several match, they have the same points. A map key that no student could give matches nothing.
- A file with a key isn't adaptive, and has no outcome but SCORE and MAXSCORE. With a template, it has just one interaction and one response.
- With rules, no interaction is inside another, and each has a response of its own, so no answer limits another. There's no other response, no rule for one, and no response named SCORE, MAXSCORE, `duration`, `numAttempts` or `completionStatus`.

**Rubrics**
- A key's rubrics are exactly those in the file whose `view` is valid and lists `scorer`, and whose wording isn't empty, in the file's order.
- Each one's wording is printed uncut on a single `Rubric:` line, from the key's second line on. Working out that wording is only tested, including that it keeps all of the rubric's text.

**The best answer**
- Each part's is one that a student can give, and earns exactly that part's best score. With the start, they earn exactly the best total, which is the question's best score.
- No answers that a student can give earn more, in one part or in all. A box for a string takes any text, unless it's empty or has a line break or a control character.
- For each part, the key has a `Best:` line with that answer and that score. With rules, its `Total:` line has the best total.
- The key's `Maximum:` line marks a declared maximum as out of reach exactly when every student earns less, and then the file is faulty.
- A file with a key is faulty if every student earns less than its pass mark or its declared minimum. Checking those two adds one error for each that's out of reach, and no other. In a sound file, the best answers together reach both.
- Checking a part for ticking every choice adds a finding exactly when it isn't an ordering, a student can tick all of its two or more choices, that earns more than 0 and no answer earns more, and the correct answer leaves a choice out.

**The verdict**
- A file gets an unchecked finding, no key and no sound verdict if it has any of these:
  - an element or an attribute that src/subset.stet doesn't allow where it stands. The exception is a block where only inline markup belongs, such as a rubric inside a `p`, or the reverse. That's never sound either, but may keep its key.
  - a `responseCondition` with any piece outside the two forms, a second for the same response, or one beside a template
  - `normalMaximum`, `masteryValue` or `normalMinimum` on MAXSCORE
  - an interaction inside a rubric
- A file is sound only if it has a marking key, and nothing was reported as an error or as unchecked.
- In a sound file, each element has its required attributes, and children in the right order, number and nesting, with no stray text. A student can give each correct answer, and pick or type each map key.
- In a sound file, each attribute's value fits its type in src/subset.stet. One that's listed there as plain text, such as an image's `width`, passes with any value, even where QTI is stricter.
- The report begins with the verdict, and prints each finding with the file's name and the finding's line.

**The run**
- Each file that's named is checked once, in order, and gets its own report unless reading it fails or its check is stopped. That only the limit on memory stops a check is tested.
- The counts that the summary is written from follow the files' verdicts. The exit code is 2 if any file is unreadable, or else 1 if any is faulty, or else 3 if any is unchecked, or else 0.
- Checking a file and writing its report don't panic, apart from running out of stack, and an overflow in the search for an unlisted number, which would take billions of keys. So the run-time checks that the choices are distinct, their limits consistent and a text box's keys typable never fail.

Those rest on definitions, which a reader has to judge: `can_give` and `earned` in src/question.stet for an answer and its score, their namesakes in src/item.stet for the parts together, src/declared.stet for what a file declares, and src/valid.stet and src/subset.stet for the subset. The definitions share seven helpers with the code, which are only tested: what a box for an integer accepts, how an integer `baseValue` is written, what an identifier is, which numbers are too large or too precise, the text inside a `<value>` or a `<baseValue>`, a rubric's wording, and which characters are too hard to see to be printed as they are.

**Only tested**
- Decoding a file and reading its XML. The tests write random trees in XML's various spellings, and read them back.
- That a valid file is passed as sound, and that a faulty one still gets its key. A checker that refused every file would meet the claims about what a file declares.
- That a mistake which the scoring doesn't read leaves the key, the best score and the flags on the other maximums, and that one which it does read loses the key, except as proved above. The tests spoil each attribute that has a type, and remove or repeat pieces, in five kinds of question under each way of scoring.
- That a missing name hides no other part's mistakes, and gets no response called undeclared, unused or unscored.
- That every part is checked for a giveaway, and that the findings are only warnings. The model below says when each is due.
- Which characters count as invisible, by trying every one, and that a row spells its value as `Best:` does, with its columns in line.
- That src/subset.stet leaves out what this page says it does, that it bars a rubric from interactions and other rubrics, that it gives an outcome's `view` its six words, and that no number which it lists is ignored.
- The mistakes and unsupported parts that aren't named above, such as bounds that cross, a key that's mapped twice, a bad declaration of an outcome, a choice that's named like a response or an earlier part's choice, or a fraction of a point with an integer SCORE.
- The warnings, each finding's words, that its line is the right one, and that a file without a key has a finding that says why. The tests put each of 14 slips on each line of a question, and change each piece of each form of rule in turn.
- That a pass mark or a minimum changes nothing else in the report, and the order of findings that share a line.
- That each `Best:` line is under its own part's heading, the summary's words, and the exit code for a wrong command line.
- How a choice or a rubric is worded, and that its wording changes no verdict or score. The tests draw nested markup.
- That rubrics change nothing in the report but their own lines, that no other line is a rubric's, and that a file with no key prints none. That a file with no rubric gets the same report as before rubrics were supported rests on the older tests.
- That a run ends, and its time, memory and stack. The tests damage the examples at random, and run files with 100,000 choices, 100,000 parts, 100,000 rubrics, a rubric of 99 MB, keys of 10 MB and markup 990 deep, and files that would take gigabytes.

The tests also compare the printed best answer with a model that tries every answer, for each kind of interaction, and the printed total with every combination of up to three parts' answers.
