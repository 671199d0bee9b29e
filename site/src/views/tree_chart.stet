// The whole family, drawn a generation to a row.
import extra/zoomable { Zoomable }
import ../chart/drawing { Drawing, row_height }
import ../kinship/family { Family }
import ../kinship/tree { Id }
import ./card { Card }

pub view TreeChart(family: Family) {
  live picture = drawing.of(family)

  <Zoomable label="Family tree" fills={true} class="tree">
    <svg viewBox="0 0 {@picture.width()} {@picture.height()}">
      <Branches family={family} picture={@picture}/>
      for person in family.people {
        <Card name={person.name} at={@picture.point(person.id)}/>
      }
    </svg>
  </Zoomable>
}

view Branches(family: Family, picture: Drawing) {
  for row in 0..picture.rows() if row % 2 == 1 {
    <rect class="band" y={F64(row) * row_height + 20.0} width="100%" height={row_height - 40.0}/>
  }
  for link in family.tree.links key (link.child, link.parent) {
    <path class="branch" class.adoptive={family.is_adoptive(link)} d={picture.link_path(link)}/>
  }
  for couple in family.tree.couples key (couple.first, couple.second) {
    <path class="branch couple" d={picture.couple_path(couple.first, couple.second)}/>
  }
}
