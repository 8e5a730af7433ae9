// Keeps the chart's text in its place, by making it smaller, cutting it short or setting it apart.
import markup
import unicode

// `letter_percent` is the most that the text's letters average in width, as a percentage of the
// font's size.
pub data Font { size: Int, letter_percent: Int }

pub fn Font.width_of(self, text: Str) -> Int {
  (unicode.display_width(text) * @size * @letter_percent).ceil_div(100)
}

pub fn Font.fitted(self, text: Str, room: Int) -> Html {
  width = @width_of(text)
  if width <= room { return "{text}" }
  "<tspan font-size=\"{@size * room / width}\">{text}</tspan>"
}

// The widths of ASCII's letters in bold Arial, from the space on, in hundredths of the font's size.
const bold_widths: [Int; 95] = [
  28, 33, 47, 56, 56, 89, 72, 24, 33, 33, 39, 58, 28, 33, 28, 28,
  56, 56, 56, 56, 56, 56, 56, 56, 56, 56, 33, 33, 58, 58, 58, 61,
  98, 72, 72, 72, 72, 67, 61, 78, 72, 28, 56, 72, 61, 83, 72, 78,
  67, 78, 72, 67, 61, 72, 67, 94, 67, 67, 61, 33, 28, 33, 58, 56,
  33, 56, 61, 56, 61, 56, 33, 61, 61, 28, 28, 56, 28, 89, 61, 61,
  61, 61, 39, 56, 33, 61, 56, 78, 56, 56, 50, 39, 28, 39, 58,
]

const ellipsis_width = 100

// In the same units, for one letter with its accents. Beyond ASCII's letters, it's a guess.
fn bold_width(letter: Str) -> Int {
  base = unicode.nfd(letter).decode_char(0)?.0 else panic("a letter isn't empty")
  if bold_widths.get(Int(base) - 32) is some(width) { return width }

  // A control character is drawn as a wide mark.
  if letter.is_ascii() { return 100 }
  unicode.display_width(letter) * if unicode.is_upper(base) { 80 } else { 58 }
}

// `width` is in pixels. If it's in doubt, the text has to be drawn at just that width.
pub data CutText { text: Text, width: Int, is_in_doubt: Bool }

// As much of `text` as fits in `room` pixels, in bold letters of this size.
pub fn cut_bold(text: Str, size: Size, room: Int) -> CutText {
  require size <= room

  // A browser draws a run of spaces as one.
  whole = text.words().list().join(" ")
  letters = unicode.graphemes(whole).list()
  widths = letters.map(letter => size * bold_width(letter))

  var shown = whole, hundredths = widths.sum()
  if hundredths > 100 * room {
    var kept = 0
    hundredths = size * ellipsis_width
    while hundredths + widths[kept] <= 100 * room {
      hundredths += widths[kept]
      kept += 1
    }

    shown = "{letters[..kept].join("")}…"
  }

  // Without Arial, a browser may use a font that's half as wide again.
  width = hundredths.ceil_div(100)
  CutText { text: shown, width, is_in_doubt: not shown.is_ascii() or 3 * width > 2 * room }
}

// Unicode keeps these blocks for scripts that run from right to left.
fn is_right_to_left(char: Char) -> Bool {
  char is '\u{590}'..='\u{8ff}' | '\u{200f}' | '\u{fb1d}'..='\u{fdff}' | '\u{fe70}'..='\u{fefc}'
    or char is '\u{10800}'..='\u{10fff}' | '\u{1e800}'..='\u{1efff}'
}

// These begin or end a stretch of text that has its own direction.
fn is_direction_control(char: Char) -> Bool {
  char is '\u{202a}'..='\u{202e}' | '\u{2066}'..='\u{2069}'
}

// A browser would draw the numbers after a Hebrew or Arabic name on its far side, so such a name
// goes in one of Unicode's isolates. It loses any control or line break that could end that early.
pub fn set_apart(name: Str) -> Text {
  plain = unicode.split_where(name, is_direction_control).join("")
  if not plain.char_list().any(is_right_to_left) { return plain }
  "\u{2068}{unicode.words(plain).join(" ")}\u{2069}"
}

test "text is cut by the width of its letters, each with its accents" {
  expect cut_bold("WWW", 100, 282) == CutText { text: "WWW", width: 282, is_in_doubt: true }
  expect cut_bold("WWW", 100, 281) == CutText { text: "W…", width: 194, is_in_doubt: true }
  expect cut_bold("i  i", 100, 281) == CutText { text: "i i", width: 84, is_in_doubt: false }
  expect cut_bold("e\u{301}".repeat(9), 100, 220).text == "e\u{301}e\u{301}…"
}

test "only text that's too wide is made smaller" {
  font = Font { size: 12, letter_percent: 50 }
  expect font.fitted("1 held", 36).xml() == "1 held"
  expect font.fitted("1 held", 35).xml() == `<tspan font-size="11">1 held</tspan>`
}
