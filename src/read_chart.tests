// Reads a saved chart back the way that a person would, by its headings and its axes.

// A panel's place on the page, and its source.
pub data Panel { x: Int, y: Int, width: Int, height: Int, source: Text }

// A line of text, and where its baseline begins.
pub data Line { x: Int, y: Int, text: Text }

// A warning's box, and the lines in it.
pub data Banner { x: Int, y: Int, width: Int, height: Int, font_size: Int, lines: List<Line> }

// `y` is the baseline of the hotel's heading.
pub data Section { name: Text, headline: Text, y: Int, banners: List<Banner>, panels: List<Panel> }

// `banners` are those before the first hotel.
pub data Page { width: Int, height: Int, banners: List<Banner>, sections: List<Section> }

pub data Point { x: F64, y: F64 }

fn after(text: Str, start: Str) -> Text {
  (_, some(rest)) = text.cut_text(start) else panic("the chart has no {start}")
  rest
}

pub fn between(text: Str, start: Str, end: Str) -> Text { after(text, start).cut_text(end).0 }
fn attribute(tag: Str, name: Str) -> Text { between(tag, " {name}=\"", "\"") }
fn whole(text: Str) -> Int { text.to_int() else panic("{text} isn't a whole number") }
fn number(text: Str) -> F64 { text.to_float() else panic("{text} isn't a number") }

// What follows each `start`, up to the next one.
fn pieces(text: Str, start: Str) -> List<Text> {
  var found = List<Text>()
  for piece in text.split_text(start) { found.push(piece) }
  found[1..]
}

pub fn page(svg: Str) -> Page {
  Page {
    width: whole(attribute(svg, "width")),
    height: whole(attribute(svg, "height")),
    banners: banners(svg.cut_text(`<text class="hotel"`).0),
    sections: pieces(svg, `<text class="hotel"`).map(source => Section {
      name: between(source, ">", "\n"),
      headline: between(after(source, `<tspan class="lead"`), ">", "<"),
      y: whole(attribute(source, "y")),
      banners: banners(source),
      panels: pieces(source, `<g class="night `).map(each => panel(each)),
    }),
  }
}

fn banners(source: Str) -> List<Banner> {
  pieces(source, `<g class="warning"`).map(group => {
    box = between(group, "<rect", ">")
    Banner {
      x: whole(attribute(box, "x")),
      y: whole(attribute(box, "y")),
      width: whole(attribute(box, "width")),
      height: whole(attribute(box, "height")),
      font_size: whole(attribute(group, "font-size")),
      lines: pieces(group.cut_text("</g>").0, "<text").map(line => Line {
        x: whole(attribute(line, "x")),
        y: whole(attribute(line, "y")),
        text: unescaped(between(line, ">", "<")),
      }),
    }
  })
}

fn unescaped(source: Str) -> Text {
  source
    .replace("&lt;", "<")
    .replace("&gt;", ">")
    .replace("&quot;", "\"")
    .replace("&#39;", "'")
    .replace("&amp;", "&")
}

pub fn Banner.text(self) -> Text { @lines.map(line => line.text).join("") }

pub fn panel(source: Str) -> Panel {
  place = between(source, "translate(", ")").words().map(word => whole(word))
  card = after(source, `class="card"`)
  Panel {
    x: place[0],
    y: place[1],
    width: whole(attribute(card, "width")),
    height: whole(attribute(card, "height")),
    source,
  }
}

pub fn Panel.outlook(self) -> Text { @source.cut('"').0 }
pub fn Panel.tooltip(self) -> Text { between(@source, "<title>", "</title>") }
pub fn Panel.drawing(self) -> Text { between(@source, ">", "</g>") }
pub fn Panel.has(self, class: Str) -> Bool { @source.contains("class=\"{class}\"") }
fn Panel.element(self, class: Str) -> Text { after(@source, "class=\"{class}\"") }
pub fn Panel.text(self, class: Str) -> Text { between(@element(class), ">", "<") }

// The words of a line of text, and their font size, which is `usual` unless they were made smaller.
pub fn lettering(source: Str, usual: Int) -> (Text, Int) {
  if not source.starts_with("<tspan") { return (source, usual) }
  (between(source, ">", "<"), whole(attribute(source, "font-size")))
}

pub fn Panel.note(self) -> (Text, Int) { lettering(between(@element("note"), ">", "</text>"), 12) }

// The points of a line, an area or a dot, in pixels from the panel's corner.
pub fn Panel.points(self, class: Str) -> List<Point> {
  tag = @element(class).cut('>').0
  if tag.contains(" cx=") { return [point_at(tag, "cx", "cy")] }
  if tag.contains(" x1=") {
    return [point_at(tag, "x1", "y1"), point_at(tag, "x2", "y2")]
  }

  attribute(tag, "points").words().map(pair => {
    (x, some(y)) = pair.cut(',') else panic("{pair} isn't a point")
    Point { x: number(x), y: number(y) }
  })
}

fn point_at(tag: Str, x: Str, y: Str) -> Point {
  Point { x: number(attribute(tag, x)), y: number(attribute(tag, y)) }
}

// Each tick on the rooms axis, as its label and its height.
pub fn Panel.room_ticks(self) -> List<(Int, F64)> {
  pieces(@source, `class="grid"`).map(tick => {
    (whole(between(after(tick, "<text"), ">", "<")), number(attribute(tick, "y1")))
  })
}

fn Panel.day_ticks(self) -> List<(Int, F64)> {
  pieces(@source, `class="tick middle"`).map(tick => {
    (whole(between(tick, ">", "<")), number(attribute(tick, "x")))
  })
}

// The nearest whole number to `pixels` on an axis with these ticks.
fn along(ticks: [(Int, F64)], pixels: F64) -> Int {
  (low, start) = ticks[0]
  (high, end) = ticks[ticks.size - 1]
  steps = ((pixels - start) / (end - start) * F64(high - low)).round()
  low + (steps.to_int() else panic("an axis has two ticks"))
}

// The points of a mark, as the days left and the rooms that the axes give them.
pub fn Panel.values(self, class: Str) -> List<(Int, Int)> {
  days = @day_ticks()
  rooms = @room_ticks()
  @points(class).map(point => (along(days, point.x), along(rooms, point.y)))
}

// Some letters, by their width in a holiday's name in hundredths of its size, as Chromium draws
// them with Liberation Sans and the fonts that it falls back on.
pub const measured_letters: List<(Int, Str)> = [
  (28, " ,Iil"),
  (33, "t"),
  (39, "r"),
  (56, "0123456789aesx"),
  (58, "+"),
  (61, "FLTghno"),
  (67, "ESÉ"),
  (72, "ABCHN"),
  (78, "GOw"),
  (83, "M"),
  (85, "ю"),
  (89, "m%"),
  (94, "W"),
  (98, "@"),
  (100, "…—Œ"),
  (102, "Щ"),
  (103, "\u{fffd}"),
  (125, "🎄"),
  (142, "Ǆ"),
  (174, "‱"),
]

// How wide these letters are in a holiday's name, in hundredths of a pixel.
pub fn measure(text: Str) -> Int {
  text.char_list().sum(letter => {
    row = measured_letters.first_where(each => each.1.contains("{letter}"))
      else panic("{letter} hasn't been measured")
    12 * row.0
  })
}

// The space between the holiday's name and the count of matches, in hundredths of a pixel.
pub fn Panel.caption_gap(self) -> Int {
  tag = @element("holiday").cut('>').0
  name = if tag.contains(" textLength=") {
    (100.0 * number(attribute(tag, "textLength"))).to_int() else panic("it's a length")
  } else {
    measure(@text("holiday"))
  }

  // The count is anchored at its end. At its size, a digit is 5.57 pixels wide.
  rest = after(@element("holiday"), "<text")
  (digits, word) = between(rest, ">", "<").cut(' ')
  count = 557 * digits.size + if word == "match" { 3001 } else { 4058 }
  100 * (whole(attribute(rest, "x")) - whole(attribute(tag, "x"))) - name - count
}

// What's left of a line without the parts that Unicode's isolates set apart. A browser orders those
// parts by themselves, and the end of a paragraph ends them all.
pub fn outside_isolates(line: Str) -> Text {
  var outside = "", depth = 0
  for char in line.chars {
    match char {
      '\u{2066}'..='\u{2068}' => depth += 1
      '\u{2069}' => depth = max(depth - 1, 0)
      '\n' | '\u{85}' | '\u{2029}' => depth = 0
      else => if depth == 0 { outside.push_char(char) }
    }
  }

  outside
}
