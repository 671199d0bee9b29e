// Fits text on a name tag.

// Breaks text into lines at its spaces and hyphens, since SVG doesn't wrap. What won't fit ends in
// an ellipsis.
pub fn wrapped(text: Str, width: Int, most_lines: Int) -> List<Text> {
  var lines = List<Text>()
  for word in text.replace("-", "- ").replace("/", "/ ").split(' ') {
    last = copy lines.last() else ""
    joined = if last.ends_with("-") or last.ends_with("/") {
      "{last}{word}"
    } else {
      "{last} {word}"
    }

    if not lines.is_empty() and (joined.char_count() <= width or lines.size == most_lines) {
      lines[lines.size - 1] = joined
    } else {
      lines.push(word)
    }
  }

  lines.map(line => shortened(line, width))
}

fn shortened(line: Str, width: Int) -> Text {
  if line.char_count() <= width { return line }
  var kept = ""
  for char in line.chars {
    if kept.char_count() < width - 1 { kept.push_char(char) }
  }

  "{kept}…"
}
