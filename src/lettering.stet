// Keeps the chart's text in its place, by making it smaller, cutting it short, wrapping it or
// setting it apart. Each `room` is a width in pixels.
import markup
import unicode
import ./fonts { Font }

// The text, in smaller letters if it's too wide.
pub fn shrunk(text: Str, font: Font, room: Int) -> Html {
  width = font.width_of(text)
  if width <= room { return "{text}" }
  "<tspan font-size=\"{font.size * room / width}\">{text}</tspan>"
}

// `width` is in pixels. If it's in doubt, the text has to be drawn at just that width.
pub data CutText { text: Text, width: Int, is_in_doubt: Bool }

// As much of `text` as fits.
pub fn cut(text: Str, font: Font, room: Int) -> CutText {
  require font.ellipsis_hundredths() <= 100 * room

  // A browser draws a run of spaces as one.
  whole = text.words().list().join(" ")
  letters = unicode.graphemes(whole).list()
  widths = letters.map(letter => font.hundredths(letter))

  var shown = whole, hundredths = widths.sum()
  if hundredths > 100 * room {
    var kept = 0
    hundredths = font.ellipsis_hundredths()
    while hundredths + widths[kept] <= 100 * room {
      hundredths += widths[kept]
      kept += 1
    }

    shown = "{letters[..kept].join("")}…"
  }

  // Without Arial, a browser may use a font that's half as wide again.
  width = hundredths.ceil_div(100)
  CutText { text: shown, width, is_in_doubt: not shown.is_ascii() or 3 * width > 2 * room }
}

// SVG doesn't wrap text by itself.
pub fn wrapped(text: Str, font: Font, room: Int) -> List<Text> {
  // Most text needs one line, and is quicker to measure whole.
  if font.width_of(text) <= room { return [text] }

  var lines = List<Text>(), rest = text
  while not rest.is_empty() {
    line = first_line(rest, font, room)
    if line.is_empty() { panic("there's room for any one letter") }
    lines.push(line)
    rest = rest[line.size..]
  }

  lines
}

// A line ends after a space if it can, and otherwise between letters, each with its accents.
fn first_line(text: Str, font: Font, room: Int) -> Str {
  var used = 0
  for (at, char) in unicode.char_indices(text) {
    used += font.hundredths(text[at..at + char.utf8_size()])
    if used <= 100 * room { continue }
    if text[..at].find_last(' ') is some(space) { return text[..=space] }
    start = unicode.grapheme_start(text, at)
    return text[..if start > 0 { start } else { at }]
  }

  text
}

// Unicode keeps these blocks for scripts that run from right to left.
fn is_right_to_left(char: Char) -> Bool {
  char is '\u{590}'..='\u{8ff}' | '\u{200f}' | '\u{fb1d}'..='\u{fdff}' | '\u{fe70}'..='\u{fefc}'
    or char is '\u{10800}'..='\u{10fff}' | '\u{1e800}'..='\u{1efff}'
}

// These begin or end a stretch of text that has its own direction.
fn is_direction_control(char: Char) -> Bool {
  char is '\u{202a}'..='\u{202e}' | '\u{2066}'..='\u{2069}'
}

// A browser would draw the numbers after a Hebrew or Arabic name on its far side, so such a name
// goes in one of Unicode's isolates. It loses any control or line break that could end that early.
pub fn set_apart(name: Str) -> Text {
  plain = unicode.split_where(name, is_direction_control).join("")
  if not plain.char_list().any(is_right_to_left) { return plain }
  "\u{2068}{unicode.words(plain).join(" ")}\u{2069}"
}

test "text is cut by the width of its letters, each with its accents" {
  font = Font { size: 100, estimate: :bold_arial }
  expect cut("WWW", font, 282) == CutText { text: "WWW", width: 282, is_in_doubt: true }
  expect cut("WWW", font, 281) == CutText { text: "W…", width: 194, is_in_doubt: true }
  expect cut("i  i", font, 281) == CutText { text: "i i", width: 84, is_in_doubt: false }
  expect cut("e\u{301}".repeat(9), font, 220).text == "e\u{301}e\u{301}…"
}

test "only text that's too wide is made smaller" {
  expect shrunk("1 held", fonts.figures, 36).xml() == "1 held"
  expect shrunk("1 held", fonts.figures, 35).xml() == `<tspan font-size="11">1 held</tspan>`
}

test "a line ends after a space, or else between letters" {
  letter = fonts.warning.width_of("n")
  expect wrapped("no stay began", fonts.warning, 13 * letter) == ["no stay began"]
  expect wrapped("no stay began", fonts.warning, 12 * letter) == ["no stay ", "began"]
  expect wrapped("an Innkeeper", fonts.warning, 5 * letter) == ["an ", "Innke", "eper"]
  expect wrapped("e\u{301}e\u{301}", fonts.warning, 6 * letter) == ["e\u{301}", "e\u{301}"]
}
