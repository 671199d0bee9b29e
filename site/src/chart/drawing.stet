// A family's tree as a picture: a plan of its tags, and a path for each of its lines.
import ../kinship/family { Family }
import ../kinship/tree { Id, Link }
import ./detours { Detours }
import ./direct_lines
import ./plan { Plan }

// All of a tree's lines go the same way.
type Routing = direct | round_the_tags(Detours)

pub type Drawing { pub readonly plan: Plan, routing: Routing }

// Lines go the direct way, unless one would touch a tag that it doesn't join.
pub fn of(family: Family) -> Drawing {
  var plan = Plan(family)
  if not direct_lines.touch_someone_else(plan) { return Drawing { plan, routing: :direct } }
  detours = Detours(plan)
  plan.make_room(detours.reach())
  Drawing { plan, routing: :round_the_tags(detours) }
}

// Partners who are side by side are joined by a short bar.
pub fn Drawing.couple_path(self, one: Id, other: Id) -> Text {
  if @plan.are_side_by_side(one, other) {
    return "M {@plan.point(one).written()} L {@plan.point(other).written()}"
  }

  match @routing {
    :direct => direct_lines.between(@plan, one, other)
    :round_the_tags(detours) => detours.between(@plan, one, other)
  }
}

// It starts at the link's fork. `is_whole` adds the stretch from the parent's own card to there.
pub fn Drawing.link_path(self, link: Link, is_whole: Bool = false) -> Text {
  fork = @plan.fork(link)
  down = match @routing {
    :direct => direct_lines.down_from(fork, @plan, link)
    :round_the_tags(detours) => detours.down_from(fork, @plan, link)
  }

  if not is_whole { return "M {fork.written()} {down}" }
  "M {@plan.point(link.parent).written()} L {fork.written()} {down}"
}
