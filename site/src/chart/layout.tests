import ../kinship/invented { lindqvists }
import ../kinship/samples
import ../kinship/tree { Link }

fn row_of(layout: Layout, row: Int) -> Text {
  people = lindqvists.people.filter(person => layout.place(person.id).row == row)
  var ordered = people
  ordered.sort_with((a, b) => layout.place(a.id).column < layout.place(b.id).column)
  ordered.map(person => person.name).join(" ")
}

test "the invented family stands in five rows, with couples together" {
  layout = of(lindqvists.tree, lindqvists.ids())
  expect layout.rows == 5 and layout.columns < 12.0
  expect row_of(layout, 0) == "Alma Otto"
  expect row_of(layout, 3) == "Gail Theo Kim Nora Dev Raj Iris Rosa Jo Marco"
  expect row_of(layout, 4) == "Finn Lucy Omar Maya Ben Zoe Eli Tess"
}

test "a great-aunt's family goes to the outside, and not between the two sides" {
  var made = Tree()
  (me, mom, dad, moms_mom, dads_mom) = (1, 2, 3, 4, 5)
  (elder, great_aunt, her_son, dads_elder) = (6, 7, 8, 9)
  for (child, parent) in [
    (me, mom),
    (me, dad),
    (mom, moms_mom),
    (dad, dads_mom),
    (moms_mom, elder),
    (great_aunt, elder),
    (her_son, great_aunt),
    (dads_mom, dads_elder),
  ] {
    made.add_link(Link { child, parent })
  }

  layout = of(made, [1, 2, 3, 4, 5, 6, 7, 8, 9])
  is_left_of_mom =
    [her_son, dad].map(person => layout.place(person).column < layout.place(mom).column)
  expect is_left_of_mom[0] != is_left_of_mom[1]
}

expect of(Tree(), []) == Layout {}

test "nobody overlaps, and parents are above their children" (
  links: List<samples.Drawn>,
  couples: List<samples.Drawn>,
) {
  family = samples.tangled(9, links, couples)
  layout = of(family.tree, family.ids())
  for link in family.tree.links {
    expect layout.place(link.parent).row < layout.place(link.child).row
  }

  for one in 1..=9 {
    place = layout.place(one)
    expect -0.001 < place.column < layout.columns - 0.999 and 0 <= place.row < layout.rows
    for other in 1..one {
      beside = layout.place(other)
      expect place.row != beside.row or (place.column - beside.column).abs() > 0.999
    }
  }
}
