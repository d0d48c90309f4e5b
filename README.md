# qticheck

qticheck is a command for exam editors, which checks question files in the QTI 2.1 format. It reports mistakes by file and line, and prints a marking key for each question. It also works out the best score that a student could really earn, and flags a declared maximum, pass mark or minimum that nobody could reach.

## Building and running it
With Stet installed, build the program from this folder, and then give it one or more files:

    stet build -o out/qticheck
    out/qticheck examples/noble_gases.xml

That question has three right choices, but lets a student pick only two, so the report is:

    examples/noble_gases.xml: FAULTY
    examples/noble_gases.xml:5: error: the correct answer has 3 values, but a student can give at most 2
    examples/noble_gases.xml:16: error: the declared maximum is out of reach: normalMaximum is 3, but the best possible score is 2
      Question: noble_gases, "Noble gases"
      Task:     Choice, pick up to 2 of 4
      Scoring:  the points below added up, at least 0
        He   1  Helium
        N   -1  Nitrogen
        Ne   1  Neon
        Ar   1  Argon
      Correct:  He, Ne, Ar (no student can give this)
      Best:     He, Ne (2 points)
      Maximum:  3 (normalMaximum, OUT OF REACH)

    1 file: 0 sound, 1 faulty, 0 unchecked

| Verdict | Meaning | Exit code |
|-|-|-|
| SOUND | The whole file is supported, and has no mistake. It may have warnings. | 0 |
| FAULTY | It has a mistake, or its maximum, pass mark or minimum is out of reach. | 1 |
| UNCHECKED | No mistake was found, but it uses something that isn't supported. | 3 |

The exit code is 2 if the command line is wrong, or if a file can't be read, is over 100 MB or takes over 1 GB of memory to check. With several files, 2 outranks 1, and 1 outranks 3.

## What it supports
Each file holds one question, which is an `assessmentItem` in the QTI 2.1 namespace. A student answers it through one or more of these interactions:

| Interaction | Cardinality | Base type | Limits |
|-|-|-|-|
| `choiceInteraction` | single, multiple | identifier | `minChoices` (0 if left out), `maxChoices` (1 if left out, and 0 for no limit) |
| `orderInteraction` | ordered | identifier | every choice, or from `minChoices` to `maxChoices` if it has `minChoices` |
| `inlineChoiceInteraction` | single | identifier | `required` |
| `textEntryInteraction` | single | string, integer | |

- **Scoring** is by the standard `match_correct` or `map_response` template, for one interaction whose response is named `RESPONSE`, or else by [two forms of rule](#questions-with-rules). A `mapping` may have `defaultValue`, `lowerBound`, `upperBound`, negative points and `caseSensitive` keys.
- **The declared maximum** is `normalMaximum` on the SCORE outcome, or the default value of MAXSCORE. The pass mark and the minimum are SCORE's `masteryValue` and `normalMinimum`. Each of the three is an error if it's above the best score.
- **Numbers** may be up to 9 billion either way, with up to 9 decimal places. They're added exactly, so 0.333 three times doesn't reach 1.
- **The body** may have text, lists, tables, links, images, objects and [rubrics](#rubrics). src/subset.stet lists every element and attribute.
- **The XML** is version 1.0 with namespaces, in UTF-8, UTF-16, ISO-8859-1 or US-ASCII.

Everything else is reported as unchecked, and gets no marking key. That includes:
- other interactions, several under a template, one inside another or inside a rubric, and none
- other rules, rules beside a template, other templates, and questions marked by hand
- adaptive items, template variables, feedback, MathML and XInclude
- record cardinality, float entry, `patternMask`, a response's default value, area mappings, lookup tables and other outcomes
- a response that no interaction uses, and a fraction of a point with an integer SCORE
- `normalMaximum`, `masteryValue` or `normalMinimum` on MAXSCORE
- two map keys with different points that match the same text because one ignores case
- a rubric inside an interaction or another rubric
- tests, manifests, other versions of QTI, a DOCTYPE, nesting over 1,000 deep, and a namespace's name of over 1,000 bytes

## What's proved, and what's only tested
`stet prove --thorough` checks the proofs, and `stet test --thorough --scripts` runs the tests. These are proved for every file, once its XML has been read:
- **The best answer is right.** A student can give each part's best answer, and it earns exactly its printed score. With the starting score, those add up to the best total, and no answers earn more.
- **The key follows the file.** It's worked out from just the parts, choices, limits, correct answers, mappings, scoring and starting score that the file declares.
- **An unreachable score is flagged.** The key marks a maximum as out of reach exactly when every student earns less. A file with a key is faulty if its maximum, pass mark or minimum is out of reach.
- **What's unsupported is never sound.** An element or an attribute outside src/subset.stet gets an unchecked finding and no key. So do an unsupported rule, the three attributes on MAXSCORE, and an interaction inside a rubric.
- **A sound file is well made.** It has a key, nothing worse than warnings, and the attributes and children that src/subset.stet asks for. A student can give each correct answer and each map key.
- **The report shows what was found.** It has the verdict, each finding with its file and line, and the proved `Best:`, `Total:` and `Maximum:` lines. A key has the wording of each of the scorer's rubrics, uncut on one line.
- **The check for ticking every choice** adds a finding exactly when [it's due](#questions-that-give-their-marks-away).
- **Each file is checked once, in order,** and the summary's counts and the exit code follow the verdicts. Checking a file can't panic, except by running out of stack, or by an overflow that would take billions of map keys.

The proofs rest on definitions that a reader has to judge: `can_give` and `earned` in src/question.stet and src/item.stet, and all of src/declared.stet, src/valid.stet and src/subset.stet.

These are only tested:
- Decoding a file and reading its XML are tested with random trees and damaged files.
- So that refusing everything couldn't pass, tests check that a valid file is sound, and that a faulty one keeps its key when it should.
- Tests cover the other mistakes, unsupported features and warnings, that every part is checked for a giveaway, and each finding's words, line and order.
- They cover the rest of the report, including the `Correct:` line, the points beside each choice, the parts' headings, and how choices and rubrics are worded. They check that wording, rubrics and pass marks change no score.
- They cover the helpers that the definitions share with the code, which read an element's text and recognize integers, identifiers, numbers that are too large or precise, and invisible characters.
- Time, memory and stack are tested on files with 100,000 choices, parts or rubrics, and on files of almost 100 MB.

The tests also compare the printed best answers with a model that tries every answer.

## Known limits
- A file's name that isn't UTF-8 is shown wrongly.
- A rubric loses a table's rows, a list's numbers and the quotation marks of a `<q>`, and prints a `data:` address whole. Direction marks are spelled out in any wording.
- Two choices can read the same once they're cut to 48 columns.
- Within one part, a mistake can hide the next.
- These leave a file sound: a correct answer that earns 0, declared scores that contradict each other, a `lowerBound` that gives full marks, a run of spaces or wrongly decoded text in an answer, a choice with no wording, and a blank question identifier.
- So do look-alike letters, a link inside a link, and any value of an attribute that src/subset.stet lists as plain text, such as an image's `width`. Linked files and stylesheets aren't opened.

## Details

### Questions with rules
A question with rules may have several interactions. Each is a *part*, with its own response, of any name. Each response has at most one rule, in one of two forms. The first adds an integer or a float above 0 for the correct answer:

    <responseCondition>
      <responseIf>
        <match><variable identifier="YEAR"/><correct identifier="YEAR"/></match>
        <setOutcomeValue identifier="SCORE">
          <sum><variable identifier="SCORE"/><baseValue baseType="float">0.5</baseValue></sum>
        </setOutcomeValue>
      </responseIf>
    </responseCondition>

The second adds what the response's mapping gives, within its bounds:

    <responseCondition>
      <responseIf>
        <not><isNull><variable identifier="CITY"/></isNull></not>
        <setOutcomeValue identifier="SCORE">
          <sum><variable identifier="SCORE"/><mapResponse identifier="CITY"/></sum>
        </setOutcomeValue>
      </responseIf>
    </responseCondition>

The operands of `match` or `sum` may come in either order. SCORE starts at its default value, or 0, and a blank part adds nothing. The key numbers the parts in the body's order, and then gives any `Start:` other than 0, and the `Total:`, which is the best score. examples/france.xml has both forms.

Each part gets the findings that a question with a template would. A part that no rule scores earns 0, and gets a warning unless any rule is unchecked.

### Which mistakes lose the key
A faulty file keeps its key if the scoring never reads what's wrong.

| A mistake in | Leaves the key |
|-|-|
| a mapping | if the mapping is ignored, or no rule scores its part |
| `caseSensitive` | also if the answer isn't a string |
| a `correctResponse` that's empty or repeated | if a mapping or nothing scores the part. It's shown as `none declared`. |
| SCORE's default | under a template, which ignores it |
| `normalMaximum`, a pass mark, a minimum or MAXSCORE | always. One that isn't a number is left out, and the others are still checked. |
| an attribute that has no effect, such as `base` on a box for a string | always |

### Questions that give their marks away
In a file with a key, a part with two or more choices gets a warning at its mapping in two cases:
- Ticking every choice is allowed, and earns the part's best score, which is above 0. That doesn't apply to an ordering, or if the correct answer names every choice.
- A mapping scores an ordering, and so gives the same points for any order.

### Rubrics
A `rubricBlock` is a note for certain readers. It may stand wherever a `div` may, and holds blocks but no bare text. Its `view` has to list one or more of `author`, `candidate`, `proctor`, `scorer`, `testConstructor` and `tutor`. Each rubric for the `scorer` that has any wording gets a `Rubric:` line straight after the key's `Question:`, in the file's order.

### How text is shown
The key puts each choice or rubric on one line, with its white space merged and trimmed. Only a choice is cut short.

| Markup | Is shown as |
|-|-|
| a superscript or a subscript | `10^(3)` or `H_(2)O` |
| a line break, or the edge of a block, list item or table cell | a space |
| an image | `[image: A cat]`, from its `alt`, or its `src` if that's blank |
| an object | `[object: An owl]`, from its text, or its `data` if that's blank |
| other inline markup | just its text |

An invisible character or an unusual space is spelled out in an answer or a choice's name, as in `"York\u{200b}"`, and a typed answer that has one gets a warning. NOTES.md lists those characters, along with the program's finer rules.
