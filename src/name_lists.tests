test "each list has its own numbers, and a name doesn't run into the next" {
  var lists = NameLists.new()
  expect lists.is_empty() and lists.bytes() == 0

  lists.add(["b", "", "a"])
  lists.add([])
  lists.add(["a", "é"])
  expect [0, 1, 2].map(number => Text(lists.name(0, number))) == ["b", "", "a"]
  expect lists.name(2, 1) == "é"
  expect lists.number(0, "a") == 2 and lists.number(2, "a") == 0
  expect lists.number(0, "ba") is none and lists.number(1, "a") is none
  expect lists.number(2, "") is none
  expect lists.bytes() == 5 + 5 * 16 + 3 * 8
}

test "a search finds what reading a list from its start does" (
  given: List<List<Text>>,
  other: Text,
) {
  distinct = given.map(names => Set.of(names).keys())
  var lists = NameLists.new()
  for names in distinct { lists.add(names) }

  wanted = given.flatten() + [other]
  for list, names in distinct {
    for number, name in names { expect lists.name(list, number) == name }
    for name in wanted { expect lists.number(list, name) == names.find(name) }
  }
}
