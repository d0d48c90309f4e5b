// Tests the warnings about a question that gives its marks away. model.tests says when each is due.
import ./samples {
  body_xml, correct_xml, entry_xml, mapping_xml, on_lines, response_xml, score_xml, template_xml,
  worded_choices_xml, worked_report,
}

fn noble_gases(penalty: Str, choices: [Text]) -> Text {
  worked_report("Gases", [
    response_xml("RESPONSE", "multiple", "identifier", on_lines([
      correct_xml(["He", "Ne", "Ar"]),
      mapping_xml(
        on_lines([entry_xml("He", "1"), entry_xml("Ne", "1"), entry_xml("Ar", "1")]),
        penalty,
      ),
    ])),
    score_xml(3),
    body_xml(on_lines([worded_choices_xml("choiceInteraction", "maxChoices='0'", choices)])),
    template_xml("map_response"),
  ])
}

test "ticking every choice gets a warning, unless it costs points or is the correct answer" {
  gases: List<Text> = ["He Helium", "N Nitrogen", "Ne Neon", "Ar Argon"]
  ending = """
      Correct:  He, Ne, Ar (3 points)
      Best:     He, Ne, Ar (3 points)
      Maximum:  3 (normalMaximum)

    """
  expect noble_gases("", gases) == """
    q.xml: SOUND
    q.xml:4: warning: ticking every choice earns the best score, 3 points
      Question: q, "Gases"
      Task:     Choice, pick up to 4 of 4
      Scoring:  the points below added up
        He  1  Helium
        N   0  Nitrogen
        Ne  1  Neon
        Ar  1  Argon
    {ending}
    """
  expect noble_gases("defaultValue='-1'", gases) == """
    q.xml: SOUND
      Question: q, "Gases"
      Task:     Choice, pick up to 4 of 4
      Scoring:  the points below added up
        He   1  Helium
        N   -1  Nitrogen
        Ne   1  Neon
        Ar   1  Argon
    {ending}
    """
  expect noble_gases("", ["He Helium", "Ne Neon", "Ar Argon"]) == """
    q.xml: SOUND
      Question: q, "Gases"
      Task:     Choice, pick up to 3 of 3
      Scoring:  the points below added up
        He  1  Helium
        Ne  1  Neon
        Ar  1  Argon
    {ending}
    """
}

test "an ordering that a mapping scores gets a warning" {
  expect worked_report("Planets", [
    response_xml("RESPONSE", "ordered", "identifier", on_lines([
      correct_xml(["M", "V", "E"]),
      mapping_xml(on_lines([entry_xml("M", "1"), entry_xml("V", "1"), entry_xml("E", "1")])),
    ])),
    score_xml(3),
    body_xml(on_lines([
      worded_choices_xml("orderInteraction", "", ["E Earth", "M Mercury", "V Venus"]),
    ])),
    template_xml("map_response"),
  ]) == """
    q.xml: SOUND
    q.xml:4: warning: this mapping gives the same points for any order
      Question: q, "Planets"
      Task:     Ordering, arrange 3 of 3
      Scoring:  the points below added up in any order
        E  1  Earth
        M  1  Mercury
        V  1  Venus
      Correct:  M then V then E (3 points)
      Best:     M then V then E (3 points)
      Maximum:  3 (normalMaximum)

    """
}
