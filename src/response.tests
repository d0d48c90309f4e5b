import ./points { one_point }
import ./question { Choices }
import ./samples { listed }

fn a_or_b() -> Input { :choices(Choices { ids: ["A", "B"], fewest: 0, most: 2 }) }

fn read_correct(input: Input, values: [Text]) -> (List<Text>, List<Text>) {
  element = xml.parse("<c>{values.map(value => "\n<value>{value}</value>").join("")}</c>")
  var found = Findings {}
  read = correct_values(element, input, edit found)
  (read, listed(found))
}

// Each entry is the attributes of a mapEntry, from line 2 on.
fn read_mapping(input: Input, entries: [Text], attributes: Str = "") -> (Mapping?, List<Text>) {
  element =
    xml.parse("<m {attributes}>{entries.map(entry => "\n<mapEntry {entry}/>").join("")}</m>")
  var found = Findings {}
  read = mapping(element, input, edit found) catch Unusable(_) { return (none, listed(found)) }
  (read, listed(found))
}

test "identifiers and integers are tidied, and strings aren't" {
  expect read_correct(a_or_b(), [" B\n", "A"]) == (["B", "A"], [])
  expect read_correct(:box(:integer), [" +042 "]) == (["42"], [])
  expect read_correct(:box(:string), ["York "])
    == (
      ["York "],
      ["2 warning: \"York \" begins or ends with a space, which a student has to type too"],
    )
}

test "each correct value has to be one that a student can give" {
  expect read_correct(a_or_b(), ["A", "a", "A"]).1 == [
    "3 error: the correct value \"a\" isn't one of the choices",
    "4 error: the correct answer has \"A\" twice",
  ]
  expect read_correct(:box(:integer), ["1.5"]).1
    == ["2 error: the correct value \"1.5\" isn't a 32-bit integer"]
  expect read_correct(:box(:string), [each("", "\nYork\n")]).1 is [only]
    and only.starts_with("2 error")
}

test "reads a mapping's entries, default and bounds" {
  (read, found) = read_mapping(
    a_or_b(),
    ["mapKey='A' mappedValue='1' caseSensitive='false'"],
    "defaultValue='-2' lowerBound='0' upperBound='3'",
  )
  expect found == []
  expect read == Mapping {
    by_key: Map.of_pairs([("A", one_point)]),
    default: -2 * one_point,
    lower: 0,
    upper: 3 * one_point,
  }
}

test "a key that no student can give is a mistake, and is left out" {
  expect read_mapping(a_or_b(), ["mapKey='C' mappedValue='1'"])
    == (Mapping {}, ["2 error: the key \"C\" isn't one of the choices"])
  expect read_mapping(:box(:string), ["mapKey='' mappedValue='1'"]).0 == Mapping {}
}

test "a mapping that contradicts itself can't be used" {
  expect read_mapping(:box(:integer), ["mapKey='7' mappedValue='1'", "mapKey='07' mappedValue='2'"])
    == (none, ["3 error: the key \"7\" is mapped twice"])
  expect read_mapping(a_or_b(), ["mapKey='A' mappedValue='1'"], "lowerBound='2' upperBound='1'")
    == (none, ["1 error: lowerBound is 2, which is above upperBound, 1"])
}

test "keys may differ only in case, unless one answer would match two with different points" {
  exact = "mapKey='York' mappedValue='1'"
  expect read_mapping(:box(:string), [exact, "mapKey='york' mappedValue='0.5'"]).1 == []
  expect read_mapping(:box(:string), [
    exact,
    "mapKey='york' mappedValue='1' caseSensitive='false'",
  ]).1 == []
  expect read_mapping(:box(:string), [
    exact,
    "mapKey='york' mappedValue='0.5' caseSensitive='false'",
  ]).1
    == [
      "2 unchecked: the key \"York\" also matches \"york\", which ignores case and has different points",
    ]
}
