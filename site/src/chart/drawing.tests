test "text wraps at spaces and hyphens, and is cut short if it must be" {
  expect wrapped("second cousin once removed", 14, 3) == ["second cousin", "once removed"]
  expect wrapped("great-great-grandmother", 14, 3) == ["great-great-", "grandmother"]
  expect wrapped("Mary-Jo", 10, 2) == ["Mary-Jo"]
  expect wrapped("Éléonore de la Fontaine", 10, 2) == ["Éléonore", "de la Fon…"]
}

test "a couple's child hangs between them, but an adoption by one of them has its own line" {
  var family = Family()
  (ann, bo) = (family.add_person("Ann", :female), family.add_person("Bo", :male))
  child = family.add_person("Cy", :male)
  family.add_couple(ann, bo)
  for parent in [ann, bo] { family.add_parent(Link { child, parent }) }
  link = Link { child, parent: ann }
  expect of(family).point(ann) == Point { x: 306.0, y: 78.0 }
  expect of(family).link_path(link).starts_with("M 360.0 78.0 L")
  expect of(family).link_path(link).ends_with("360.0 196.0")
  family.set_adoptive(link, true)
  expect of(family).link_path(link).starts_with("M 306.0 78.0 L")
}
