import ../kinship/invented { lindqvists }
import ../kinship/tree { Link }

fn row_of(layout: Layout, row: Int) -> Text {
  people = lindqvists.people.filter(person => layout.place(person.id).row == row)
  var ordered = people
  ordered.sort_with((a, b) => layout.place(a.id).column < layout.place(b.id).column)
  ordered.map(person => person.name).join(" ")
}

test "the invented family stands in five rows, with couples together" {
  layout = of(lindqvists.tree, lindqvists.ids())
  expect layout.rows == 5 and layout.columns < 12.0
  expect row_of(layout, 0) == "Alma Otto"
  expect row_of(layout, 3) == "Gail Theo Kim Nora Dev Raj Iris Rosa Jo Marco"
  expect row_of(layout, 4) == "Finn Lucy Omar Maya Ben Zoe Eli Tess"
}

expect of(Tree(), []) == Layout {}

type Few = Int where 0 <= it < 9

test "nobody overlaps, and parents are above their children" (
  links: List<(Few, Few)>,
  couples: List<(Few, Few)>,
) {
  var made = Tree()
  for (child, parent) in links {
    _ = made.add_link(Link { child, parent }) catch _ {}
  }

  for (one, other) in couples {
    _ = made.add_couple(one, other) catch _ {}
  }

  layout = of(made, List.filled_by(9, id => id))
  for link in made.links {
    expect layout.place(link.parent).row < layout.place(link.child).row
  }

  for one in 0..9 {
    place = layout.place(one)
    expect -0.001 < place.column < layout.columns - 0.999 and 0 <= place.row < layout.rows
    for other in 0..one {
      beside = layout.place(other)
      expect place.row != beside.row or (place.column - beside.column).abs() > 0.999
    }
  }
}
