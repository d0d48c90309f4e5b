// The supported subset of QTI 2.1, as data: each element, its attributes and what it may hold.
// Whatever isn't listed here is reported as unchecked, so add something only along with the code
// that accounts for its effect on the score.

pub const namespace = "http://www.imsglobal.org/xsd/imsqti_v2p1"

// Who a rubric or an outcome can be for.
pub const views = words("author candidate proctor scorer testConstructor tutor")

pub type ValueType =
  | text
  | identifier
  | boolean
  | count
  | number
  | one_of(List<Text>)
  | some_of(List<Text>)  // one or more, separated by white space
  | any_of(List<Text>)   // the same, or none

pub data AttributeDefinition { name: Text, value: ValueType, is_required: Bool }

pub table Occurs | is_required: Bool | repeats: Bool {
  at_most_once   | false             | false
  any_number     | false             | true
  at_least_once  | true              | true
}

// One place in a sequence of children, which any of these elements can fill.
pub data Slot { names: List<Text>, occurs: Occurs }

pub type Content =
  | sequence(List<Slot>)
  | text
  | inline  // text and inline elements
  | block   // block elements alone
  | flow    // text, and both kinds of element
  | logic   // a response rule, which rules.stet judges as a whole, along with its attributes

// Where an element goes in the body of a question.
pub type Level = inline | block

pub data Definition {
  attributes: List<AttributeDefinition>,
  content: Content,
  level: Level? = none,
  bars_rubrics: Bool = false,  // If so, no rubric may be inside the element, at any depth.
}

pub const definitions: Map<Text, Definition> = Map.of_pairs(
  item_definitions()
    + barring_rubrics(interaction_definitions() + rubric_definitions())
    + markup_definitions()
)

fn required(name: Str, take value: ValueType = :text) -> AttributeDefinition {
  AttributeDefinition { name, value, is_required: true }
}

fn optional(name: Str, take value: ValueType = :text) -> AttributeDefinition {
  AttributeDefinition { name, value, is_required: false }
}

fn words(names: Str) -> List<Text> { names.words().map(name => Text(name)) }
fn one_of(names: Str) -> ValueType { :one_of(words(names)) }
fn texts(names: Str) -> List<AttributeDefinition> { words(names).map(name => optional(name)) }
fn slot(names: Str, occurs: Occurs) -> Slot { Slot { names: words(names), occurs } }

fn define(
  name: Str,
  take attributes: List<AttributeDefinition>,
  take slots: List<Slot>,
) -> (Text, Definition) {
  (name, Definition { attributes, content: :sequence(slots) })
}

// Returns the same definition for each of some elements of the body, which all take id, class and
// label.
fn body(
  names: Str,
  level: Level?,
  content: Content,
  own: [AttributeDefinition] = [],
) -> List<(Text, Definition)> {
  attributes = texts("id class label") + own
  words(names).map(name => (name, Definition { attributes, content, level }))
}

fn barring_rubrics(named: [(Text, Definition)]) -> List<(Text, Definition)> {
  named.map(((name, own)) => (name, Definition { ..own, bars_rubrics: true }))
}

fn item_definitions() -> List<(Text, Definition)> {
  variable: List<AttributeDefinition> = [
    required("identifier", :identifier),
    required("cardinality", one_of("single multiple ordered record")),
    optional(
      "baseType",
      one_of("identifier boolean integer float string point pair directedPair duration file uri"),
    ),
  ]

  [
    define(
      "assessmentItem",
      texts("label toolName toolVersion") + [
        required("identifier"),
        required("title"),
        optional("adaptive", :boolean),
        required("timeDependent", :boolean),
      ],
      [
        slot("responseDeclaration", :any_number),
        slot("outcomeDeclaration", :any_number),
        slot("stylesheet", :any_number),
        slot("itemBody", :at_most_once),
        slot("responseProcessing", :at_most_once),
      ],
    ),
    define("responseDeclaration", variable, [
      slot("correctResponse", :at_most_once),
      slot("mapping", :at_most_once),
    ]),
    define("correctResponse", texts("interpretation"), [slot("value", :at_least_once)]),
    define(
      "mapping",
      [
        optional("defaultValue", :number),
        optional("lowerBound", :number),
        optional("upperBound", :number),
      ],
      [slot("mapEntry", :at_least_once)],
    ),
    define(
      "mapEntry",
      [required("mapKey"), required("mappedValue", :number), optional("caseSensitive", :boolean)],
      [],
    ),
    define(
      "outcomeDeclaration",
      variable + texts("interpretation longInterpretation") + [
        optional("view", :any_of(views)),
        optional("normalMaximum", :number),
        optional("normalMinimum", :number),
        optional("masteryValue", :number),
      ],
      [slot("defaultValue", :at_most_once)],
    ),
    define("defaultValue", texts("interpretation"), [slot("value", :at_least_once)]),
    ("value", Definition { attributes: [], content: :text }),
    define("stylesheet", texts("media title") + [required("href"), required("type")], []),
    define("responseProcessing", texts("template templateLocation"), [
      slot("responseCondition", :any_number),
    ]),
    ("responseCondition", Definition { attributes: [], content: :logic }),
  ]
}

fn interaction_definitions() -> List<(Text, Definition)> {
  response = required("responseIdentifier", :identifier)
  shuffle = optional("shuffle", :boolean)
  choice = [
    required("identifier", :identifier),
    optional("fixed", :boolean),
    optional("showHide", one_of("show hide")),
  ]

  body(
    "choiceInteraction orderInteraction",
    :block,
    :sequence([slot("prompt", :at_most_once), slot("simpleChoice", :at_least_once)]),
    [
      response,
      shuffle,
      optional("minChoices", :count),
      optional("maxChoices", :count),
      optional("orientation", one_of("horizontal vertical")),
    ],
  )
    + body("inlineChoiceInteraction", :inline, :sequence([slot("inlineChoice", :at_least_once)]), [
      response,
      shuffle,
      optional("required", :boolean),
    ])
    + body("textEntryInteraction", :inline, :sequence([]), [
      response,
      optional("base", :count),
      optional("expectedLength", :count),
      optional("placeholderText"),
    ])
    + body("prompt", none, :flow)
    + body("simpleChoice", none, :flow, choice)
    + body("inlineChoice", none, :text, choice)
}

fn rubric_definitions() -> List<(Text, Definition)> {
  body("rubricBlock", :block, :block, [required("view", :some_of(views))])
}

fn markup_definitions() -> List<(Text, Definition)> {
  size = texts("width height")
  table_parts: List<Slot> = [
    slot("caption", :at_most_once),
    slot("col", :any_number),
    slot("colgroup", :any_number),
    slot("thead", :at_most_once),
    slot("tfoot", :at_most_once),
    slot("tbody", :at_least_once),
  ]

  body("itemBody", none, :block)
    + body("p pre address h1 h2 h3 h4 h5 h6", :block, :inline)
    + body("div", :block, :flow)
    + body("blockquote", :block, :block, texts("cite"))
    + body("hr", :block, :sequence([]))
    + body("ul ol", :block, :sequence([slot("li", :any_number)]))
    + body("dl", :block, :sequence([slot("dt dd", :any_number)]))
    + body("li dd", none, :flow)
    + body("dt caption", none, :inline)
    + body("table", :block, :sequence(table_parts), texts("summary"))
    + body("colgroup", none, :sequence([slot("col", :any_number)]), texts("span"))
    + body("col", none, :sequence([]), texts("span"))
    + body("thead tfoot tbody", none, :sequence([slot("tr", :at_least_once)]))
    + body("tr", none, :sequence([slot("th td", :at_least_once)]))
    + body("th td", none, :flow, texts("headers scope abbr axis rowspan colspan"))
    + body("abbr acronym b big cite code dfn em i kbd samp", :inline, :inline)
    + body("small span strong sub sup tt var", :inline, :inline)
    + body("q", :inline, :inline, texts("cite"))
    + body("a", :inline, :inline, texts("type") + [required("href")])
    + body("br", :inline, :sequence([]))
    + body(
      "img",
      :inline,
      :sequence([]),
      size + [required("src"), required("alt"), optional("longdesc")],
    )
    + body("object", :inline, :text, size + [required("data"), required("type")])
}
