// Makes a line of the chart's text smaller if it would run out of its place.
import markup
import unicode

// `letter_percent` is the most that the text's letters average in width, as a percentage of the
// font's size.
pub data Font { size: Int, letter_percent: Int }

pub fn Font.width_of(self, text: Str) -> Int {
  (unicode.display_width(text) * @size * @letter_percent).ceil_div(100)
}

pub fn Font.fitted(self, text: Str, room: Int) -> Html {
  width = @width_of(text)
  if width <= room { return "{text}" }
  "<tspan font-size=\"{@size * room / width}\">{text}</tspan>"
}

test "only text that's too wide is made smaller" {
  font = Font { size: 12, letter_percent: 50 }
  expect font.fitted("1 held", 36).xml() == "1 held"
  expect font.fitted("1 held", 35).xml() == `<tspan font-size="11">1 held</tspan>`
}
