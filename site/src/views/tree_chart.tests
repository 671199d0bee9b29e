import test_tabs { BrowserTab, css, open_tab }
import ../chart/paths
import ../chart/points { Point }
import ../helpers { cys_marriage, flos_family_with_abe, open_file, open_with }
import ../kinship/finders { id_in }
import ../kinship/tree { Link }

with test_tabs

fn tag_point(tab: BrowserTab, nth: Int) -> Point {
  moved = tab.attribute(css(".tree .tag:nth-of-type({nth})"), "transform") else panic("it's moved")
  paths.points_along(moved.replace("translate(", "M ").replace(")", ""))[0]
}

// Those whose tags are touched by a line that neither starts nor ends there.
fn run_over(tab: BrowserTab) -> List<Text> {
  names = tab.texts(css(".tree .name"))
  tags = List.filled_by(names.size, i => tag_point(tab, i + 1))
  var found = List<Text>()
  for nth in 1..=tab.count(css(".tree .branch")) {
    path = tab.attribute(css(".tree .branch:nth-of-type({nth})"), "d") else panic("it has a path")
    points = paths.points_along(path)
    for i, tag in tags {
      is_an_end = paths.touches(points[0], tag) or paths.touches(points[points.size - 1], tag)
      if not is_an_end and points.any(point => paths.touches(point, tag)) { found.push(names[i]) }
    }
  }

  found
}

test "after a marriage across generations, no screen's tree has a line behind someone else" {
  set_time_limit(120s)
  tab = open_tab("/")
  tab.click("My family")
  open_file(tab, cys_marriage)
  expect tab.count(css(".tree .branch")) == 14 and run_over(tab) == []
  tab.click("Drill")
  expect tab.count(css(".tree .branch")) == 14 and run_over(tab) == []
  tab.click("Look up")
  tab.type("Who", "Ed")
  expect tab.texts(css(".chips button")) == ["first cousin", "first cousin once removed"]
  expect tab.count(css(".tree .lit")) == 4 and run_over(tab) == []
  tab.type("Who", "Zoe")
  tab.type("To whom", "Di")
  expect tab.count(css(".tree .lit")) > 0 and run_over(tab) == []
}

test "the dotted line from Flo's adoptive grandparents goes round Di" {
  var family = flos_family_with_abe()
  for name in ["Ann", "Bob"] {
    link = Link { child: id_in(family, "Flo"), parent: id_in(family, name) }
    family.add_parent(link, is_adoptive: true)
  }

  tab = open_with(family)
  expect tab.count(css(".tree .adoptive")) == 2 and run_over(tab) == []
}
