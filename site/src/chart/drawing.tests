import json
import random
import ../helpers { cys_marriage }
import ../kinship/invented { lindqvists }
import ../kinship/roster { Entry, Roster }
import ../kinship/samples
import ../kinship/tree { Couple }
import ./paths
import ./points { Point }

test "a couple's child hangs between them, but an adoption by one of them has its own line" {
  var family = Family()
  (ann, bo) = (family.add_person("Ann", :female), family.add_person("Bo", :male))
  child = family.add_person("Cy", :male)
  family.add_couple(ann, bo)
  for parent in [ann, bo] { family.add_parent(Link { child, parent }) }
  link = Link { child, parent: ann }
  expect of(family).plan.point(ann) == Point { x: 306.0, y: 78.0 }
  expect of(family).link_path(link).starts_with("M 360.0 78.0 L")
  expect of(family).link_path(link).ends_with("360.0 196.0")
  family.set_adoptive(link, true)
  expect of(family).link_path(link).starts_with("M 306.0 78.0 L")
}

// Expects a line to run between these two tags, inside the picture, and to touch no third.
fn Drawing.expect_joins(self, path: Str, from: Id, to: Id) {
  points = paths.points_along(path)
  ends = [points[0], points[points.size - 1]]
  expect points.all(
    point => 3.0 < point.x < @plan.width - 3.0 and 3.0 < point.y < @plan.height() - 3.0
  )
  for id in @plan.family.ids() {
    tag = @plan.point(id)
    tested = if id == from or id == to { ends[..] } else { points[..] }
    expect tested.any(point => paths.touches(point, tag)) == (id == from or id == to)
  }
}

fn expect_true_lines(family: Family) {
  picture = of(family)
  for link in family.tree.links {
    // A lit line covers the plain one, and goes on to the parent's own tag.
    lit = picture.link_path(link, is_whole: true)
    expect lit.ends_with(picture.link_path(link).replace("M", "L"))
    picture.expect_joins(lit, link.parent, link.child)
  }

  for Couple { first, second } in family.tree.couples {
    picture.expect_joins(picture.couple_path(first, second), first, second)
    picture.expect_joins(picture.couple_path(second, first), first, second)
  }
}

test "in any family, and any part of one, a line touches just the two whom it joins" (seed: Int) {
  family = samples.grown(seed)
  expect_true_lines(family)
  expect_true_lines(family.around([1, 2]))
}

test "that holds however tangled the family is" (
  links: List<samples.Drawn>,
  couples: List<samples.Drawn>,
) {
  expect_true_lines(samples.tangled(9, links, couples))
}

test "and in whatever order a file lists Cy's family" (seed: Int) {
  var listed = json.decode<Roster>(cys_marriage), rng = random.new(seed)
  rng.shuffle(edit listed.people)
  expect_true_lines(listed.family())
}

// Each line's path, with the two whom it joins.
fn Drawing.lines(self) -> List<(Text, Id, Id)> {
  @plan.family.tree.links.map(link => (@link_path(link), link.parent, link.child))
    + @plan.family.tree.couples.map(
      each => (@couple_path(each.first, each.second), each.first, each.second)
    )
}

test "in any family, lines go the direct way unless one would touch someone else" (seed: Int) {
  family = samples.grown(seed)
  for part in [family, family.around([1]), family.around([2, 3])] {
    picture = of(part)
    if picture.routing is :direct { continue }
    direct = Drawing { ..picture, routing: :direct }
    expect direct.lines().any(((path, from, to)) => {
      others = part.ids().filter(id => id != from and id != to).map(id => direct.plan.point(id))
      paths.points_along(path)
        .any(point => others.any(tag => paths.touches(point, tag, slack: 1.0)))
    })
  }
}

test "the invented family has no detours, and nor has an arch over one partner to another" {
  expect of(lindqvists).routing is :direct
  people = [
    Entry { name: "Al", partners: ["Bo", "Cy", "Di"] },
    Entry { name: "Bo" },
    Entry { name: "Cy" },
    Entry { name: "Di" },
  ]

  expect of(Roster { people }.family()).couple_path(1, 4)
    == "M 306.0 78.0 C 306.0 -5.6 522.0 -5.6 522.0 78.0"
}

test "in any family, detours from different people keep apart, and none parts a couple" (
  seed: Int,
) {
  picture = of(samples.grown(seed))
  :round_the_tags(detours) = picture.routing else return
  for key, lane in detours.offsets {
    for other_key, other in detours.offsets {
      expect key == other_key or key.1 != other_key.1 or (lane - other).abs() > 11.9
    }

    for Couple { first, second } in picture.plan.family.tree.couples {
      if picture.plan.row(first) == key.1 and picture.plan.are_side_by_side(first, second) {
        expect (picture.plan.offset(first) < lane) == (picture.plan.offset(second) < lane)
      }
    }
  }
}
