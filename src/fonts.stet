// Every guess at how wide the chart's text will be. A guess is all that there is, since the
// viewer's browser chooses the fonts. lettering.stet fits the text by them.
import unicode

// Hundredths of a pixel, so that a line's letters can be added up before they're rounded.
pub type Hundredths = Int

// The way to guess depends on what's done with text that's too long:
// - `average` gives each letter one generous width, or twice that if it's as wide as a Chinese one.
//   It suits text that's made smaller or given a margin, where too high a guess loses nothing.
// - `bold_arial` looks each letter up. It suits text that's cut, where too high a guess loses
//   letters.
// - `fixed_width` suits text that's wrapped, which has to be read in full and stay in its box. So
//   that's drawn in a font whose ASCII letters have one known width.
pub type Estimate =
  | average(Hundredths)
  | bold_arial
  | fixed_width(ascii: Hundredths, other: Hundredths)

// `size` is in pixels. chart_style.html has to give the same, for all but the warnings.
pub data Font { size: Size, estimate: Estimate }

// A name may be all in the widest letters, but the other lines are our own words and numbers.
pub const hotel_name = Font { size: 20, estimate: :average(2100) }
pub const headline = Font { size: 14, estimate: :average(770) }
pub const figures = Font { size: 12, estimate: :average(600) }

// This is for the numbers on either side of a plot, of which the likely count is the larger.
pub const plot_number = Font { size: 12, estimate: :average(700) }

// Each letter's width includes a share of the gap between the count and the holiday's name.
pub const match_count = Font { size: 10, estimate: :average(600) }

pub const holiday = Font { size: 12, estimate: :bold_arial }

// Any letter but ASCII's may come from another font, and be much wider.
pub const warning = Font { size: 14, estimate: :fixed_width(900, 2700) }

// Cutting and wrapping call this for each letter.
pub inline fn Font.hundredths(self, text: Str) -> Hundredths {
  var width = 0
  match @estimate {
    :average(each) => width = each * unicode.display_width(text)
    :bold_arial => for letter in unicode.graphemes(text) { width += @size * bold_percent(letter) }
    :fixed_width(ascii, other) => for char in text.chars {
      width += if Int(char) < 128 { ascii } else { other }
    }
  }

  width
}

// In whole pixels, rounded up.
pub fn Font.width_of(self, text: Str) -> Int { @hundredths(text).ceil_div(100) }

// The … that ends a cut is as wide as the font is tall.
pub fn Font.ellipsis_hundredths(self) -> Hundredths { 100 * @size }

// The widths of ASCII's letters in bold Arial, from the space on, as percentages of the font's
// size.
const bold_percents: [Int; 95] = [
  28, 33, 47, 56, 56, 89, 72, 24, 33, 33, 39, 58, 28, 33, 28, 28,
  56, 56, 56, 56, 56, 56, 56, 56, 56, 56, 33, 33, 58, 58, 58, 61,
  98, 72, 72, 72, 72, 67, 61, 78, 72, 28, 56, 72, 61, 83, 72, 78,
  67, 78, 72, 67, 61, 72, 67, 94, 67, 67, 61, 33, 28, 33, 58, 56,
  33, 56, 61, 56, 61, 56, 33, 61, 61, 28, 28, 56, 28, 89, 61, 61,
  61, 61, 39, 56, 33, 61, 56, 78, 56, 56, 50, 39, 28, 39, 58,
]

// The same for one letter with its accents. Beyond ASCII's letters, it's rough.
fn bold_percent(letter: Str) -> Int {
  base = unicode.nfd(letter).decode_char(0)?.0 else panic("a letter isn't empty")
  if bold_percents.get(Int(base) - 32) is some(percent) { return percent }

  // A control character is drawn as a wide mark.
  if letter.is_ascii() { return 100 }
  unicode.display_width(letter) * if unicode.is_upper(base) { 80 } else { 58 }
}
