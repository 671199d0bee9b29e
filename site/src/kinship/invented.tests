fn said(subject: Str, other: Str) -> List<Text> { lindqvists.words_for(id(subject), id(other)) }

test "the invented family has the relationships that it was drawn up to show" {
  expect said("Rosa", "Ben") == ["second cousin once removed"]
  expect said("Zoe", "Maya") == ["first cousin", "second cousin"]
  expect said("Iris", "Nora") == ["first cousin"]
  expect said("Iris", "Maya") == ["first cousin once removed", "aunt by marriage"]
  expect said("Finn", "Lucy") == ["half-brother"]
  expect said("Omar", "Finn") == ["stepbrother"]
  expect said("Theo", "Omar") == ["stepfather"] and said("Theo", "Lucy") == ["father"]
  expect said("Omar", "Lucy") == ["half-brother"]
  expect said("Jo", "Carmen") == ["child-in-law"]
  expect said("Hugo", "Maya") == ["great-great-uncle"]
  expect said("Gail", "Maya") == []
}

test "only Alma and Otto aren't coming" {
  expect lindqvists.ids().filter(each => not lindqvists.is_coming(each)) == [id("Alma"), id("Otto")]
}
