test "names are trimmed, and have to tell people apart" {
  var family = Family()
  rosa = family.add_person("  Rosa ", :female)
  ben = family.add_person("Ben", :male)
  expect family.name(rosa) == "Rosa" and family.me == rosa
  expect family.add_person("ROSA", :female) fails BadName.taken("Rosa")
  expect family.add_person("\u{a0}", :female) fails BadName.blank
  expect family.add_person("a".repeat(41), :female) fails BadName.too_long
  expect family.change_person(ben, "rosa", :male) fails BadName.taken("Rosa")
  family.change_person(rosa, "ROSA", :neutral)
  expect family.person(rosa) == Person { id: rosa, name: "ROSA", gender: :neutral }
}

test "an adopted child is a full sibling" {
  var family = Family()
  iris = family.add_person("Iris", :female)
  ben = family.add_person("Ben", :male)
  for name in ["Ray", "Lena"] {
    parent = family.add_person(name, :neutral)
    family.add_parent(Link { child: iris, parent }, is_adoptive: true)
    family.add_parent(Link { child: ben, parent })
  }

  family.add_parent(Link { child: iris, parent: family.add_person("Ada", :female) })
  expect family.words_for(iris, ben) == ["sister"] and family.words_for(ben, iris) == ["brother"]
}

test "someone who's removed leaves nothing behind" {
  var family = Family()
  (iris, ray) = (family.add_person("Iris", :female), family.add_person("Ray", :male))
  link = Link { child: iris, parent: ray }
  family.add_parent(link, is_adoptive: true)
  family.remove_person(iris)
  expect family.ids() == [ray] and family.me is none
  expect family.tree.links.is_empty() and not family.is_adoptive(link)
}
