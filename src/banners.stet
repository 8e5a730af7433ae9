// Draws warnings on the chart, each in a yellow box that's as tall as its lines need.
import markup
import unicode

// These are in pixels. SVG doesn't wrap text, so the font is one whose letters have a known width.
const font_size = 14
const letter_width = 9
const wide_letter_width = 27  // Any but ASCII may come from another font, and be much wider.
const line_height = 20
const padding = 12
const gap = 8

// The height includes a gap below each banner.
pub data Stack { markup: Html, height: Int }

pub fn draw(warnings: [LogLine], x: Int, top: Int, width: Int) -> Stack {
  var parts = List<Html>(), y = top
  for warning in warnings {
    lines = wrap(warning.unquoted(), width - 2 * padding)
    height = lines.size * line_height + padding
    texts: List<Html> = List.filled_by(lines.size, at => {
      "<text x=\"{x + padding}\" y=\"{y + (at + 1) * line_height + 1}\">{lines[at]}</text>"
    })

    // These aren't in the style sheet, so that a chart without warnings has no trace of them.
    parts.push("""
      <g class="warning" font-family="Menlo, Consolas, 'Liberation Mono', monospace" font-size="{font_size}" font-weight="bold" fill="#422006">
      <rect x="{x}" y="{y}" width="{width}" height="{height}" rx="6" fill="#fef08a" stroke="#a16207" stroke-width="1.5"/>
      {texts}
      </g>

      """)
    y += height + gap
  }

  Stack { markup: Html.join(parts), height: y - top }
}

fn wrap(text: Str, width: Int) -> List<Text> {
  var lines = List<Text>(), rest = text
  while not rest.is_empty() {
    line = first_line(rest, width)
    lines.push(line)
    rest = rest[line.size..]
  }

  lines
}

// A line ends after a space if it can, and otherwise between letters, each with its accents.
fn first_line(text: Str, width: Int) -> Str {
  require width >= wide_letter_width

  var used = 0
  for (at, char) in unicode.char_indices(text) {
    used += if Int(char) < 128 { letter_width } else { wide_letter_width }
    if used <= width { continue }
    if text[..at].find_last(' ') is some(space) { return text[..=space] }
    start = unicode.grapheme_start(text, at)
    return text[..if start > 0 { start } else { at }]
  }

  text
}

expect wrap("no stay began", 13 * letter_width) == ["no stay began"]
expect wrap("no stay began", 12 * letter_width) == ["no stay ", "began"]
expect wrap("an Innkeeper", 5 * letter_width) == ["an ", "Innke", "eper"]
expect wrap("e\u{301}e\u{301}", 6 * letter_width) == ["e\u{301}", "e\u{301}"]
