// Draws warnings on the chart, each in a yellow box that's as tall as its lines need.
import markup
import ./fonts
import ./lettering

// These are in pixels.
const line_height = 20
const padding = 12
const gap = 8

// The height includes a gap below each banner.
pub data Stack { markup: Html, height: Int }

pub fn draw(warnings: [LogLine], x: Int, top: Int, width: Int) -> Stack {
  var parts = List<Html>(), y = top
  for warning in warnings {
    lines = lettering.wrapped(warning.unquoted(), fonts.warning, width - 2 * padding)
    height = lines.size * line_height + padding
    texts: List<Html> = List.filled_by(lines.size, at => {
      "<text x=\"{x + padding}\" y=\"{y + (at + 1) * line_height + 1}\">{lines[at]}</text>"
    })

    // These aren't in the style sheet, so that a chart without warnings has no trace of them.
    parts.push("""
      <g class="warning" font-family="Menlo, Consolas, 'Liberation Mono', monospace" font-size="{fonts.warning.size}" font-weight="bold" fill="#422006">
      <rect x="{x}" y="{y}" width="{width}" height="{height}" rx="6" fill="#fef08a" stroke="#a16207" stroke-width="1.5"/>
      {texts}
      </g>

      """)
    y += height + gap
  }

  Stack { markup: Html.join(parts), height: y - top }
}
