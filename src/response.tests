import ./points { one_point }
import ./question { Choices }
import ./samples { listed, mapping_xml }

fn a_or_b() -> Input { :choices(Choices { ids: ["A", "B"], fewest: 0, most: 2 }) }

// Each value has a line of its own, from line 2 on.
fn correct_with(input: Input, values: [Text]) -> (List<Text>, List<Text>) {
  inside = values.map(value => "\n<value>{value}</value>").join("")
  declaration = xml.parse("<r><correctResponse>{inside}</correctResponse></r>")
  var found = Findings {}
  read = correct_answer(declaration, input, edit found)
  (values_of(read), listed(found))
}

// Each entry is the attributes of a mapEntry, from line 2 on.
fn mapping_with(
  input: Input,
  entries: [Text],
  attributes: Str = "",
) -> (Reading<Mapping>, List<Text>) {
  inside = entries.map(entry => "\n<mapEntry {entry}/>").join("")
  var found = Findings {}
  read = mapping(xml.parse("<r>{mapping_xml(inside, attributes)}</r>"), input, edit found)
  (read, listed(found))
}

test "identifiers and integers are tidied, and strings aren't" {
  expect correct_with(a_or_b(), [" B\n", "A"]) == (["B", "A"], [])
  expect correct_with(:box(:integer), [" +042 "]) == (["42"], [])
  expect correct_with(:box(:string), ["York "])
    == (
      ["York "],
      ["2 warning: \"York \" begins or ends with a space, which a student has to type too"],
    )
}

test "each correct value has to be one that a student can give" {
  expect correct_with(a_or_b(), ["A", "a", "A"]).1 == [
    "3 error: the correct value \"a\" isn't one of the choices",
    "4 error: the correct answer has \"A\" twice",
  ]
  expect correct_with(:box(:integer), ["1.5"]).1
    == ["2 error: the correct value \"1.5\" isn't a 32-bit integer"]
  expect correct_with(:box(:string), [each("", "\nYork\n")]).1 is [only]
    and only.starts_with("2 error")
}

test "reads a mapping's entries, default and bounds" {
  (read, found) = mapping_with(
    a_or_b(),
    ["mapKey='A' mappedValue='1' caseSensitive='false'"],
    "defaultValue='-2' lowerBound='0' upperBound='3'",
  )
  expect found == []
  expect read == :read(Mapping {
    by_key: Map.of_pairs([("A", one_point)]),
    default: -2 * one_point,
    lower: 0,
    upper: 3 * one_point,
  })
}

test "a key that no student can give is a mistake, and is left out" {
  expect mapping_with(a_or_b(), ["mapKey='C' mappedValue='1'"])
    == (:read(Mapping {}), ["2 error: the key \"C\" isn't one of the choices"])
  expect mapping_with(:box(:string), ["mapKey='' mappedValue='1'"]).0 == :read(Mapping {})
}

test "a mapping that contradicts itself can't be used" {
  expect mapping_with(:box(:integer), ["mapKey='7' mappedValue='1'", "mapKey='07' mappedValue='2'"])
    == (:unreadable, ["3 error: the key \"7\" is mapped twice"])
  expect mapping_with(a_or_b(), ["mapKey='A' mappedValue='1'"], "lowerBound='2' upperBound='1'")
    == (:unreadable, ["1 error: lowerBound is 2, which is above upperBound, 1"])
}

test "keys may differ only in case, unless one answer would match two with different points" {
  exact = "mapKey='York' mappedValue='1'"
  expect mapping_with(:box(:string), [exact, "mapKey='york' mappedValue='0.5'"]).1 == []
  expect mapping_with(:box(:string), [
    exact,
    "mapKey='york' mappedValue='1' caseSensitive='false'",
  ]).1 == []
  expect mapping_with(:box(:string), [
    exact,
    "mapKey='york' mappedValue='0.5' caseSensitive='false'",
  ]).1
    == [
      "2 unchecked: the key \"York\" also matches \"york\", which ignores case and has different points",
    ]
}
