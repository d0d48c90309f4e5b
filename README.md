# qticheck

Checks QTI 2.1 question files. It reports mistakes by file and line, prints each question's marking key, and flags a declared maximum score, pass mark or minimum that no student could reach.

    stet release -o out/qticheck    # builds it
    out/qticheck examples/*.xml

For `out/qticheck examples/noble_gases.xml`, it prints:

    examples/noble_gases.xml: FAULTY
    examples/noble_gases.xml:5: error: the correct answer has 3 values, but a student can give at most 2
    examples/noble_gases.xml:16: error: the declared maximum is out of reach: normalMaximum is 3, but the best possible score is 2
      Question: noble_gases, "Noble gases"
      Task:     Choice, pick up to 2 of 4
      Scoring:  the points below added up, at least 0
        He   1  Helium
        N   -1  Nitrogen
        Ne   1  Neon
        Ar   1  Argon
      Correct:  He, Ne, Ar (no student can give this)
      Best:     He, Ne (2 points)
      Maximum:  3 (normalMaximum, OUT OF REACH)

    1 file: 0 sound, 1 faulty, 0 unchecked

| Verdict | Meaning | Exit code |
|-|-|-|
| SOUND | It's all in the subset below, and has no mistake. It may have warnings. | 0 |
| FAULTY | It has a mistake, or its maximum, pass mark or minimum is out of reach. | 1 |
| UNCHECKED | No mistake was found, but it uses something outside the subset. | 3 |

A file counts as unreadable if it can't be read, is over 100 MB or takes over 1 GB of memory to check. That gives 2, as does a wrong command line. With several files, 2 outranks 1, and 1 outranks 3.

An answer is printed with any invisible character or unusual space spelled out, as in `"York\u{200b}"`. A typed answer that has one gets a warning. Letters that look like others, such as a Cyrillic `о` in `York`, aren't looked for.

## How a choice's wording is shown
The key puts each choice on one line, by these rules, which apply at any depth.

| Markup | Is shown as | Example |
|-|-|-|
| a superscript or a subscript | `^(…)` or `_(…)` | `10<sup>3</sup>` is `10^(3)`, and `H<sub>2</sub>O` is `H_(2)O` |
| a line break, a horizontal rule, or the start or end of a paragraph, heading, list item, table cell, caption or other block | a space | `<p>one</p><p>two</p>` is `one two` |
| an image | its `alt` text, or its `src` if that's blank or missing | `[image: A cat]` |
| an object | its own text, or its `data` if that's blank | `[object: wren.mp3]` |
| other inline markup, such as bold or a link | just its text | `<b>un</b>even` is `uneven` |

Then each run of white space becomes one space, the ends are trimmed, the wording is cut at 48 columns, and control characters are spelled out. Stylesheets aren't read.

## The supported subset
Each file is one `assessmentItem` in the QTI 2.1 namespace, with one interaction that's bound to `RESPONSE`.

| Interaction | Cardinality | Base type | Limits |
|-|-|-|-|
| `choiceInteraction` | single, multiple | identifier | `minChoices` (0 if left out), `maxChoices` (1 if left out, and 0 for no limit) |
| `orderInteraction` | ordered | identifier | every choice, or from `minChoices` to `maxChoices` if it has `minChoices` |
| `inlineChoiceInteraction` | single | identifier | `required` |
| `textEntryInteraction` | single | string, integer | |

- **Scoring:** the standard `match_correct` and `map_response` templates. A `mapping` may have `defaultValue`, `lowerBound`, `upperBound`, negative points and `caseSensitive` keys.
- **The declared maximum:** `normalMaximum` on `SCORE`, or the default value of `MAXSCORE`.
- **The pass mark and the declared minimum:** `masteryValue` and `normalMinimum` on `SCORE`. Each is an error, at its own line, if it's above the best score. It's no mistake that a student can score under either one. Neither counts as a declared maximum or changes the marking key.
- **Numbers:** up to 9 billion either way, with up to 9 decimal places. They're added exactly, so 0.333 three times doesn't reach 1.
- **The body:** QTI's XHTML for text, lists, tables, links, images and objects. Which kinds of element go inside which is checked, though a link inside a link passes. Its attributes' names are checked, but not their values, and linked files aren't opened. src/subset.stet lists every element and attribute.
- **XML:** version 1.0 with namespaces, in UTF-8, UTF-16, ISO-8859-1 or US-ASCII.

**Everything else is reported as unchecked,** and gets no marking key. That includes:
- other interactions, several in one item, and none
- response rules that are written out, other templates, and questions marked by hand
- adaptive items, template variables, feedback, rubrics, MathML and XInclude
- record cardinality, float entry, `patternMask`, a response's default value, area mappings, lookup tables and other outcomes
- `normalMaximum`, `masteryValue` or `normalMinimum` on `MAXSCORE`, with or without a default, since the file can't settle what they mean for the question
- two keys with different points that match the same text because one ignores case
- tests, manifests and other versions of QTI
- a DOCTYPE, nesting over 1,000 deep, and a namespace's name of over 1,000 bytes

## What's proved, and what's tested
The proofs start from the tree of elements that the XML reader returns, and end at the text that's printed and the exit code.

**What the file declares**
- A file's key is for the question that the file declares. It has the file's choices, limits, cardinality, template, correct answer, default points, bounds, maximums, pass mark and minimum, with none dropped and none added.
- Each value is worth the points of every map entry that covers it, or else the default. A key that no student could give covers nothing.
- A file with a key has just one interaction and one response, isn't adaptive, and has no outcome but SCORE and MAXSCORE.

**The best answer**
- It's one that a student can give, and it earns exactly the best score.
- No answer that a student can give earns more. A box for a string takes any text, unless it's empty or has a line break or a control character.
- The key's `Best:` line has that answer and that score.
- Its `Maximum:` line marks a declared maximum as out of reach exactly when every such answer earns less, and then the file is faulty.
- A file with a key is faulty if every such answer earns less than its pass mark or its declared minimum. Checking those two adds one error for each that's out of reach, and no other. In a sound file, the best answer reaches both.

**The verdict**
- An element or an attribute that src/subset.stet doesn't allow where it stands, at any depth, gets the file an unchecked finding, no key and no sound verdict.
- So does `normalMaximum`, `masteryValue` or `normalMinimum` on MAXSCORE.
- A file is sound only if it has a marking key, and nothing was reported as an error or as unchecked.
- In a sound file, each element has its required attributes, each attribute's value fits its type in src/subset.stet, and children have the right order, number and nesting, with no stray text. A student can give its correct answer, and each key of its mapping.
- The report begins with the verdict, and prints each finding with the file's name and the finding's line.

**The run**
- Each file that's named is checked once, in order, and gets its own report unless reading it fails or its check is stopped. That only the limit on memory stops a check is tested.
- The counts that the summary is written from follow the files' verdicts. The exit code is 2 if any file is unreadable, or else 1 if any is faulty, or else 3 if any is unchecked, or else 0.
- Checking a file and writing its report don't panic, apart from running out of stack, and an overflow in the search for an unlisted number, which would take billions of keys. So the run-time checks that the choices are distinct, their limits consistent and a text box's keys typable never fail.

Those rest on definitions, which a reader has to judge: `can_give` and `earned` in src/question.stet for an answer and its score, src/declared.stet for what a file declares, and src/valid.stet and src/subset.stet for the subset. The definitions share five helpers with the code, which are only tested: what a box for an integer accepts, what an identifier is, which numbers are too large or too precise, the text inside a `<value>`, and which characters are too hard to see to be printed as they are.

**Only tested**
- Decoding a file and reading its XML. The tests write random trees in XML's various spellings, and read them back.
- That a valid file is passed as sound, and that a faulty one still gets its key. A checker that refused every file would meet the claims about what a file declares.
- That src/subset.stet leaves out what this page says it does, and that no number which it lists is ignored.
- The mistakes and unsupported parts that aren't named above, such as bounds that cross, a key that's mapped twice, a bad declaration of an outcome, or a fraction of a point with an integer SCORE.
- The warnings, each finding's words, that its line is the right one, and that a file without a key has a finding that says why. The tests put each of 14 slips on each line of a question.
- That a pass mark or a minimum changes nothing else in the report, and the order of findings that share a line.
- The key's other lines, the summary's words, and the exit code for a wrong command line.
- How a choice is worded, and that its wording changes no verdict or score. The tests draw nested markup.
- That a run ends, and its time, memory and stack. The tests damage the examples at random, and run files with 100,000 choices, keys of 10 MB and markup 990 deep, and files that would take gigabytes.

The tests also compare the printed best answer with a model that tries every answer, for each kind of interaction.
