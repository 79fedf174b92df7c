fn rock(name: Str, class: Str, demand: Int) -> Rock {
  Rock { name, support: SupportClass { name: class, demand, measures: "" } }
}

// Neither the order of the list nor that of the classes' names is the order of demand.
fn three_rocks() -> List<Rock> {
  [rock("schist", "Z", 2), rock("gouge", "A", 9), rock("granite", "M", -1)]
}

test "a rock that's only possible still sets the support class" {
  outlook = Outlook.of(three_rocks(), [2, 2], [2, 1, 0, 1])
  expect outlook.expected == [2] and outlook.possible == [0, 1] and outlook.support.name == "A"
}

test "a rock that wasn't found doesn't" {
  expect Outlook.of(three_rocks(), [2, 0], []).support.name == "Z"
}
