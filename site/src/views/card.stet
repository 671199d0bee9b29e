// A person's name tag, as it's drawn in the charts.
import ../chart/cards { card_corner, card_height, card_width }
import ../chart/points { Point }
import ../chart/wrapping { wrapped }
import ../kinship/trace { Part }

const stripe_height = 9.0
const caption_line = 13.0

pub view Card(name: Str, at: Point, part: Part = :plain, caption: Str = "", ...g) {
  names = wrapped(name, 11, 2)
  captions = if caption.is_empty() { List<Text>() } else { wrapped(caption, 14, 4 - names.size) }
  size = name_size(names, captions.size)
  top = (stripe_height - F64(names.size) * size - F64(captions.size) * caption_line) / 2.0 - 2.0
  (left, edge) = (-card_width / 2.0, -card_height / 2.0)

  <g class="tag" data-part={part.name} transform="translate({at.x} {at.y})" ...>
    <title>
      if caption.is_empty() { {name} } else { "{name}: {caption}" }
    </title>
    <rect
      class="backing"
      x={left}
      y={edge}
      width={card_width}
      height={card_height}
      rx={card_corner}
    />
    <rect
      class="face"
      x={left + 2.0}
      y={edge + stripe_height}
      width={card_width - 4.0}
      height={card_height - stripe_height - 2.0}
      rx="7"
    />
    for i, line in names key i {
      <text class="name" y={top + F64(i + 1) * size - 1.0} font-size={size}>{line}</text>
    }
    for i, line in captions key i {
      <text class="caption" y={top + F64(names.size) * size + F64(i + 1) * caption_line}>
        {line}
      </text>
    }
  </g>
}

fn name_size(lines: [Text], caption_lines: Int) -> F64 {
  longest = lines.map(line => line.char_count()).max() else 0
  if longest > 9 or lines.size > 1 { return 13.0 }
  if longest > 6 or caption_lines > 2 { return 15.0 }
  if caption_lines > 0 { 19.0 } else { 21.0 }
}
