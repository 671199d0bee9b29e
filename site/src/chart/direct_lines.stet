// A tree's lines as they go directly, and whether any tag is in their way.
import ../kinship/tree { Id, Link }
import ./cards { card_height }
import ./curves { Curve }
import ./plan { Plan }
import ./points { Point }

// Continues a path from the link's fork to the top of the child's tag.
pub fn down_from(fork: Point, plan: Plan, link: Link) -> Text {
  curve = slope(fork, plan, link)
  "L {curve.from.written()} {curve.written()}"
}

// An arch over whoever is between two partners.
pub fn between(plan: Plan, one: Id, other: Id) -> Text {
  curve = arch(plan, one, other)
  "M {curve.from.written()} {curve.written()}"
}

// The straight parts of a line are between neighbors, so only its curve can touch anyone else.
pub fn touch_someone_else(plan: Plan) -> Bool {
  tags = plan.family.ids().map(id => plan.point(id))
  plan.family.tree.links.any(link => {
    fellow = plan.fellow_parent(link) else link.parent
    joined = [link.parent, link.child, fellow].map(id => plan.point(id))
    slope(plan.fork(link), plan, link).touches(tags.filter(tag => not joined.has(tag)))
  })
    or plan.family.tree.couples.any(couple => {
      curve = arch(plan, couple.first, couple.second)
      not plan.are_side_by_side(couple.first, couple.second)
        and curve.touches(tags.filter(tag => tag != curve.from and tag != curve.to))
    })
}

fn slope(fork: Point, plan: Plan, link: Link) -> Curve {
  curves.slope(fork.moved(0.0, card_height / 2.0), plan.top_of(link.child))
}

fn arch(plan: Plan, one: Id, other: Id) -> Curve {
  curves.arch(plan.point(one), plan.point(other), card_height * 1.1)
}
