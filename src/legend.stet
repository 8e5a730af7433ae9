// Draws the legend, which is one row of keys. An option's key brings the styles for that option's
// marks, so that a chart without the option has no trace of them.
import markup
import ./plans { Plan }

const sizes_style: Html = embed "chart_style_sizes.html"
const last_year_style: Html = embed "chart_style_last_year.html"

// The legend begins at `left`, and its text is on the baseline `y`.
pub fn draw(plan: Plan, left: Int, y: Int) -> Html {
  var keys: List<Html> = [basic_keys(left, y)], used = basic_keys_width
  if plan.shows_sizes {
    keys.push(size_key(left, y, used))
    used += size_key_width
  }

  if plan.shows_last_year { keys.push(last_year_key(left + used, y)) }
  Html.join(keys)
}

// Each width is the pixels that the keys below it take, with a gap after them. If their words
// change, so must that.
const basic_keys_width = 930

fn basic_keys(left: Int, y: Int) -> Html {
  """
    <g transform="translate({left} {y})">
    <path class="held" d="M0 -4h30"/><circle class="today" cx="30" cy="-4" r="3"/>
    <text x="42">Rooms held so far</text>
    <path class="range" d="M210 -13v18"/><path class="ahead" d="M180 -4h30"/>
    <circle class="final" cx="210" cy="-4" r="3.5"/>
    <text x="222">Likely final count, and its range</text>
    <rect class="band" x="430" y="-14" width="30" height="20"/>
    <rect class="core" x="430" y="-9" width="30" height="10"/><path class="median" d="M430 -4h30"/>
    <text x="472">Matching past nights: all of them, the middle half, and the median (“usual”)</text>
    </g>

    """
}

const size_key_width = 450

// It begins `x` pixels into the legend.
fn size_key(left: Int, y: Int, x: Int) -> Html {
  """
    {sizes_style}<g transform="translate({left} {y})">
    <path class="size" d="M{x} -4h30"/>
    <text x="{x + 42}">The hotel’s size that night, which caps likely, its range and usual</text>
    </g>

    """
}

fn last_year_key(left: Int, y: Int) -> Html {
  """
    <g transform="translate({left} {y})">{last_year_style}<path class="last_year" d="M0 -4h30"/>
    <text x="42">Last year’s night (point at a night for its date)</text>
    </g>
    """
}
