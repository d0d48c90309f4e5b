import ./samples { listed }

// Returns the findings, and then the limits or the kind of box if the interaction can be used.
fn outcome(kind: Kind, attributes: Str, declared: Str, ids: Str = "A B C") -> List<Text> {
  tag = if kind == :inline_choice { "inlineChoice" } else { "simpleChoice" }
  choices = ids.words().map(id => "<{tag} identifier='{id}'/>").join("\n")
  (cardinality, base_type) = declared.cut(' ')
  element = xml.parse("<i {attributes}>\n{choices}</i>")
  response = xml.parse("<r cardinality='{cardinality}' baseType='{base_type else "identifier"}'/>")

  var found = Findings {}
  interaction = parse(kind, element, response, taken_by_template, edit found) catch Unusable(_) {
    return listed(found)
  }

  meaning: Text = match interaction.input {
    :choices(offered) => "{offered.fewest} to {offered.most}"
    :box(box) => box.name
  }

  listed(found) + [meaning]
}

test "a choice allows one pick unless it says otherwise" {
  expect outcome(:choice, "", each("single", "multiple")) == ["0 to 1"]
  expect outcome(:choice, "minChoices='1' maxChoices='2'", "multiple") == ["1 to 2"]
  expect outcome(:choice, each("maxChoices='0'", "maxChoices='9'"), "multiple") == ["0 to 3"]
}

test "limits that no student could meet are mistakes" {
  expect outcome(:choice, "minChoices='2'", "multiple")
    == ["1 error: minChoices is 2, but maxChoices is 1"]
  expect outcome(:choice, "minChoices='4' maxChoices='0'", "multiple")
    == ["1 error: minChoices is 4, but the number of choices is 3"]
}

test "single cardinality with several picks is a mistake" {
  mistake = "1 error: maxChoices is 2, but a response with single cardinality holds only one value"
  expect outcome(:choice, "maxChoices='2'", "single") == [mistake, "0 to 2"]
  expect outcome(:choice, "maxChoices='2' minChoices='2'", "single") == [mistake]
}

test "an ordering takes every choice unless it has minChoices" {
  expect outcome(:order, "", "ordered") == ["3 to 3"]
  expect outcome(:order, "minChoices='2'", "ordered") == ["2 to 3"]
  expect outcome(:order, "minChoices='1' maxChoices='2'", "ordered") == ["1 to 2"]
  expect outcome(:order, "maxChoices='2'", "ordered") is [warning, "3 to 3"]
    and warning.starts_with("1 warning")
  limits = each("minChoices='0'", "minChoices='1' maxChoices='4'", "minChoices='1' maxChoices='0'")
  expect outcome(:order, limits, "ordered") is [only] and only.starts_with("1 error")
}

test "a drop-down may be required" {
  expect outcome(:inline_choice, "", "single") == ["0 to 1"]
  expect outcome(:inline_choice, "required='true'", "single") == ["1 to 1"]
}

test "a text box takes a string or an integer" {
  expect outcome(:text_entry, "", "single string") == ["string"]
  expect outcome(:text_entry, "base='10'", "single integer") == ["integer"]
  expect outcome(:text_entry, "base='16'", "single integer") is [only]
    and only.starts_with("1 unchecked")
  expect outcome(:text_entry, "", each("single float", "record integer")) is [only]
    and only.starts_with("1 unchecked")
}

test "the response has to suit the interaction" {
  expect outcome(:choice, "", "ordered")
    == ["1 error: cardinality is ordered, but <choiceInteraction> needs single or multiple"]
  expect outcome(:order, "", "ordered string")
    == ["1 error: baseType is string, but <orderInteraction> needs identifier"]
  expect outcome(:text_entry, "", each("single identifier", "multiple string")) is [only]
    and only.starts_with("1 error")
}

test "two choices can't share an identifier" {
  expect outcome(:choice, "", "single", ids: "A B A")
    == ["4 error: another choice already has the identifier A"]
}

test "a choice can't have a variable's name" {
  name = each("RESPONSE", "SCORE", "MAXSCORE")
  expect outcome(:choice, "", "single", ids: "A {name}")
    == ["3 error: {name} names a variable, so it can't also name a choice", "0 to 1"]
}
