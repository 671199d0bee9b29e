import ./invented { id, lindqvists }

test "a list has everyone but its owner, with the closest first and those with no term last" {
  names = of(lindqvists, id("Finn")).map(each => each.name)
  expect names.size == 31 and not names.has("Finn")
  expect names[..5] == ["Gail", "Theo", "Kim", "Lucy", "Omar"]
  expect names[29..] == ["Tess", "Asha"]
}
