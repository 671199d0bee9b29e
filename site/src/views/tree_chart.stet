// The whole family, drawn a generation to a row.
import extra/zoomable { Zoomable }
import ../chart/drawing { Drawing, row_height }
import ../kinship/family { Family }
import ../kinship/trace { Hop, Trace }
import ../kinship/tree { Id }
import ./card { Card }

pub view TreeChart(
  family: Family,
  lit: Trace,
  captions: Map<Id, Text> = Map(),
  is_pickable: Bool = false,
  on.pick: Id,
) {
  live picture = drawing.of(family)

  <Zoomable label="Family tree" fills={true} class="tree">
    <svg viewBox="0 0 {@picture.width()} {@picture.height()}">
      <Branches family={family} picture={@picture}/>
      for hop in lit.subject_hops key hop.from {
        <LitHop family={family} picture={@picture} hop={hop}/>
      }
      for hop in lit.other_hops key hop.from {
        <LitHop family={family} picture={@picture} hop={hop} class="others"/>
      }
      for person in family.people {
        <Card
          name={person.name}
          at={@picture.point(person.id)}
          part={lit.part_of(person.id)}
          caption={captions.get(person.id) else ""}
          role={if is_pickable { "button" }}
          aria-label={if is_pickable { "Pick {person.name}" }}
          tabindex={if is_pickable { 0 }}
          on.click={on.pick(person.id)}
          on.keydown.enter={on.pick(person.id)}
          on.keydown.space.prevent={on.pick(person.id)}
        />
      }
    </svg>
  </Zoomable>
}

view Branches(family: Family, picture: Drawing) {
  for row in 0..picture.rows() if row % 2 == 1 {
    <rect class="band" y={F64(row) * row_height + 20.0} width="100%" height={row_height - 40.0}/>
  }
  for link in family.tree.links key (link.child, link.parent) {
    <path class="branch" class.adoptive={family.is_adoptive(link)} d={picture.link_path(link)}/>
  }
  for couple in family.tree.couples key (couple.first, couple.second) {
    <path class="branch couple" d={picture.couple_path(couple.first, couple.second)}/>
  }
}

view LitHop(family: Family, picture: Drawing, hop: Hop, ...path) {
  link = hop.link()
  route = link.map(each => picture.link_path(each, is_whole: true))
    else picture.couple_path(hop.from, hop.to)

  <path
    class="branch lit"
    class.adoptive={link is some(each) and family.is_adoptive(each)}
    d={route}
    ...
  />
}
