// The whole family, drawn a generation to a row.
import extra/zoomable { Zoomable }
import extra/zoomable/zoom as zoom_rules
import ../chart/drawing { Drawing }
import ../chart/plan { row_height }
import ../kinship/family { Family }
import ../kinship/trace { Hop, Trace }
import ../kinship/tree { Id }
import ./card { Card }

pub view TreeChart(
  family: Family,
  lit: Trace,
  captions: Map<Id, Text> = Map(),
  is_pickable: Bool = false,
  on.pick: Id,
) {
  live picture = drawing.of(family)
  var zoom = zoom_rules.Zoom.new()

  // A tree to pick from opens close enough to read, and then keeps its subject in view.
  task open_close_up {
    if is_pickable { look_at(lit.subject, @picture.plan.width / readable_width()) }
  }

  task follow_subject {
    restart on lit.subject

    across = @picture.plan.point(lit.subject).x / @picture.plan.width
    if (across - @zoom.x).abs() * @zoom.scale > 0.5 { look_at(lit.subject, @zoom.scale) }
  }

  // The view stops at the drawing's edge, so someone near it is off center.
  fn look_at(person: Id, wanted_scale: F64) {
    scale = max(wanted_scale, 1.0)
    across = @picture.plan.point(person).x / @picture.plan.width
    @zoom = zoom_rules.Zoom.new(scale, across.clamp(0.5 / scale, 1.0 - 0.5 / scale))
  }

  <Zoomable
    label="Family tree"
    fills={true}
    zoom={edit @zoom}
    most={@picture.plan.width / 200.0}
    class="tree"
  >
    <svg viewBox="0 0 {@picture.plan.width} {@picture.plan.height()}">
      <Branches family={family} picture={@picture}/>
      for hop in lit.on_subjects_side() key hop {
        <LitHop family={family} picture={@picture} hop={hop}/>
      }
      for hop in lit.on_others_side() key hop {
        <LitHop family={family} picture={@picture} hop={hop} class="others"/>
      }
      for person in family.people {
        <Card
          name={person.name}
          at={@picture.plan.point(person.id)}
          part={lit.part_of(person.id)}
          caption={captions.get(person.id) else ""}
          role={if is_pickable { "button" }}
          aria-label={if is_pickable { "Pick {person.name}" }}
          tabindex={if is_pickable { 0 }}
          on.click={on.pick(person.id)}
          on.keydown.enter={on.pick(person.id)}
          on.keydown.space.prevent={on.pick(person.id)}
        />
      }
    </svg>
  </Zoomable>
}

// How much of the drawing can be in view with its captions still legible.
fn readable_width() -> F64 { (F64(Window.size().0) * 1.3).clamp(500.0, 1250.0) }

view Branches(family: Family, picture: Drawing) {
  for row in 0..picture.plan.rows() if row % 2 == 1 {
    <rect
      class="band"
      y={F64(row) * row_height + 20.0}
      x="-200%"
      width="500%"
      height={row_height - 40.0}
    />
  }
  for link in family.tree.links key (link.child, link.parent) {
    <path class="branch" class.adoptive={family.is_adoptive(link)} d={picture.link_path(link)}/>
  }
  for couple in family.tree.couples key (couple.first, couple.second) {
    <path class="branch couple" d={picture.couple_path(couple.first, couple.second)}/>
  }
}

view LitHop(family: Family, picture: Drawing, hop: Hop, ...path) {
  link = hop.link()
  route = link.map(each => picture.link_path(each, is_whole: true))
    else picture.couple_path(hop.from, hop.to)

  <path
    class="branch lit"
    class.adoptive={link is some(each) and family.is_adoptive(each)}
    d={route}
    ...
  />
}
