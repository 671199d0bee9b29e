// Draws a ladder.
import ../chart/cards { card_height }
import ../chart/ladder { step_height }
import ../kinship/family { Family }
import ../kinship/ties { Tie }
import ../kinship/trace { Trace }
import ./card { Card }

const padding = 14.0

// `known` is how many of the hops in `lines` to show, which is all of them unless it's given.
pub view LadderChart(
  family: Family,
  tie: Tie,
  lines: Trace,
  known: Size? = none,
  has_labels: Bool = true,
) {
  live shape = ladder.of(family, tie, lines, known, has_labels)

  top = -card_height / 2.0 - padding
  height = F64(@shape.rows - 1) * step_height - 2.0 * top
  width = 2.0 * @shape.half_width

  <svg
    class="ladder"
    role="img"
    aria-label="The lines up from {family.name(tie.subject.person)} and {family.name(tie.other.person)}"
    viewBox="{-width / 2.0} {top} {width} {height}"
    width={width}
    height={height}
  >
    for i, rail in @shape.rails key i {
      is_adoptive = rail.is_known and rail.hop.link() is some(link) and family.is_adoptive(link)
      <path
        class="branch lit"
        class.others={not rail.is_subjects}
        class.adoptive={is_adoptive}
        d={rail.path}
      />
    }
    if @shape.crown_width is some(crown) {
      <rect
        class="crown"
        x={-crown / 2.0}
        y={top + 5.0}
        width={crown}
        height={-2.0 * top - 10.0}
        rx="16"
      />
    }
    for i, label in @shape.labels key i {
      if label.is_rung { <path class="rung" d="M -120 {label.at.y + 8.0} h 240"/> }
      <text class="note" class.overhang={not label.is_rung} x={label.at.x} y={label.at.y}>
        {label.text}
      </text>
    }
    for i, rail in @shape.rails key i {
      step = rail.step else continue
      <g
        class="step"
        class.others={not rail.is_subjects}
        transform="translate({rail.middle.x} {rail.middle.y})"
      >
        <circle r="13"/>
        <text y="5">"{step}"</text>
      </g>
    }
    for i, stop in @shape.stops key i {
      name = stop.person.map(person => family.name(person))
      <Card name={name else "?"} at={stop.at} part={stop.part} class.unknown={name is none}/>
    }
  </svg>
}
