import ./samples { Sample, outcome_xml, report_of }

test "every child that a definition names has a definition of its own" {
  for _, parent in definitions {
    :sequence(slots) = parent.content else continue
    expect slots.all(place => place.names.all(name => definitions.has(name)))
  }
}

// The claims take the subset as given, so they'd stay true if one of
// these were added. Each can change what a student may enter or earn, and no code accounts for it.
test "what README.md leaves out isn't in the subset" {
  elements = words("""
    associateInteraction customInteraction drawingInteraction endAttemptInteraction
    extendedTextInteraction gapMatchInteraction graphicAssociateInteraction
    graphicGapMatchInteraction graphicOrderInteraction hotspotInteraction hottextInteraction
    matchInteraction mediaInteraction positionObjectInteraction selectPointInteraction
    sliderInteraction uploadInteraction
    responseProcessingFragment setOutcomeValue lookupOutcomeValue exitResponse
    templateDeclaration templateProcessing templateBlock templateInline printedVariable
    feedbackBlock feedbackInline modalFeedback infoControl math include
    areaMapping matchTable interpolationTable
    """)
  expect elements.filter(name => definitions.has(name)) == []

  attributes = words("patternMask templateIdentifier stringIdentifier fieldIdentifier")
  for _, definition in definitions {
    expect definition.attributes.all(known => not attributes.has(known.name))
  }

  expect definitions["responseDeclaration"].content is :sequence(slots)
    and slots.all(place => not place.names.has("defaultValue"))
  expect definitions["responseProcessing"].content
    == :sequence([slot("responseCondition", :any_number)])
  expect definitions.filter((_, definition) => definition.content == :logic).keys()
    == ["responseCondition"]
  expect definitions["value"].content == :text and definitions["value"].attributes == []
}

// Plain text passes with any value, so it's only for what QTI makes a string or an address.
test "outside the body, every attribute that QTI gives a stricter type has one" {
  free = words("""
    assessmentItem.identifier assessmentItem.title assessmentItem.label assessmentItem.toolName
    assessmentItem.toolVersion correctResponse.interpretation defaultValue.interpretation
    mapEntry.mapKey outcomeDeclaration.interpretation outcomeDeclaration.longInterpretation
    stylesheet.href stylesheet.type stylesheet.media stylesheet.title
    responseProcessing.template responseProcessing.templateLocation
    """)
  for (element, own) in item_definitions() {
    plain = own.attributes.filter(known => known.value == :text)
    expect plain.map(known => "{element}.{known.name}").filter(name => not free.has(name)) == []
  }
}

test "no number that the subset lists is ignored, wherever it stands" {
  sample = Sample {
    correct: [],
    entries: ["mapKey='A' mappedValue='1'"],
    outcomes: outcome_xml("SCORE") + outcome_xml("MAXSCORE"),
  }

  lines = sample.xml().replace("><", ">\n<").lines().map(line => Text(line))
  for element, definition in definitions {
    for number in definition.attributes.filter(attribute => attribute.value is :number) {
      tag = "<{element} "
      expect lines.any(line => line.starts_with(tag))
      for at, line in lines {
        if not line.starts_with(tag) { continue }

        rest = line.trim_prefix(tag).replace("{number.name}='1'", "")
        reports = ["0.5", "50"].map(value => {
          changed = lines[..at] + ["{tag}{number.name}='{value}' {rest}"] + lines[at + 1..]
          report_of(changed.join("\n"))
        })

        expect reports[0] != reports[1] or reports[0].starts_with("q.xml: UNCHECKED")
      }
    }
  }
}
