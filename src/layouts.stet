// How --rooms and --last-year change where things go on the chart.
import markup
import ./fonts { Font }
import ./lettering
import ./plans { Plan }

// `plot_top` is the pixels above a panel's plot, where a size needs one more line of text.
//
// Either option can crowd the chart. A size or last year's curve may stretch the scale to a
// million, and a rooms list adds to a heading's counts. So with either, long numbers get wider
// margins and long lines get smaller letters. A plain chart gets neither, even if its text is too
// long.
pub table Layout | plot_top: Int | makes_room: Bool {
  plain          | 56            | false
  last_year_only | 56            | true
  with_sizes     | 72            | true
}

pub fn Layout.of(plan: Plan) -> Layout {
  if plan.shows_sizes { return :with_sizes }
  if plan.shows_last_year { :last_year_only } else { :plain }
}

// A line of text that has `room` pixels.
pub fn Layout.line(self, text: Str, font: Font, room: Int) -> Html {
  if @makes_room { lettering.shrunk(text, font, room) } else { "{text}" }
}

// The pixels to add on either side of a plot, whose usual margins hold four digits.
pub fn Layout.extra_margin(self, max_rooms: Int) -> Int {
  if not @makes_room { return 0 }
  font = fonts.plot_number
  max(font.width_of("{max_rooms}") - font.width_of("9999"), 0)
}
