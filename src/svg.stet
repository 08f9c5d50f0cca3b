// Draws the roll as a picture, for a person to look over. Unlike the cutting file, it also shows
// the panels that were held back, in red, each on a strip of roll of its own.
import markup
import ./drawing { Layer, Shape }
import ./layout { Entry }
import ./lettering { Words }
import ./place { Place }
import ./point { Point }
import ./report
import ./sail { Sail }
import ./units { millimetres }

// In micrometres.
const margin = 100_000
const caption_height = 45_000

table color(layer: Layer, is_held: Bool) -> Str {
  :cut       | true  => "#d02020"
  :cut       | false => "#101820"
  :sewing    | _     => "#8090a0"
  :mark      | _     => "#0060d0"
  :grain     | _     => "#208040"
  :lettering | _     => "#101820"
}

// Strips of roll go down the page. `bottom` is the y of the last one's lower edge.
type Page { roll_width: Int, parts: List<Html> = [], right: Int = 0, bottom: Int = 0 }

pub fn picture(sail: Sail, entries: [Entry]) -> Text {
  var page = Page { roll_width: sail.design.roll_width }
  page.add_strip(sail.design.name, layout.cloth_length(entries), page.roll_width)
  for entry in entries {
    if entry.place is some(place) { page.add_shapes(drawing.of_piece(entry.piece, place), false) }
  }

  for entry in entries {
    if entry.place is not none { continue }
    caption = "{entry.piece.name} is held back: {report.why_held(entry, page.roll_width)}"
    page.add_strip(caption, entry.piece.length, max(entry.piece.width, page.roll_width))
    page.add_shapes(drawing.of_piece(entry.piece, Place { start: 0 }), true)
  }

  (width, height) = (millimetres(page.right + 2 * margin), millimetres(page.bottom + margin))
  left = millimetres(-margin)
  whole: Html = """
    <svg xmlns="http://www.w3.org/2000/svg" viewBox="{left} 0 {width} {height}" font-family="sans-serif" stroke-width="2">
    <rect x="{left}" y="0" width="{width}" height="{height}" fill="white"/>
    {page.parts}</svg>
    """
  "{whole.text()}\n"
}

fn Page.add_strip(edit self, caption: Str, length: Int, height: Int) {
  baseline = millimetres(@bottom + 2 * margin - caption_height / 2)
  @bottom += 2 * margin + height
  @right = max(@right, max(length, caption.char_count() * caption_height * 2 / 3))
  top = millimetres(@bottom - @roll_width)
  @parts.push("""
    <text x="0" y="{baseline}" font-size="{millimetres(caption_height)}">{caption}</text>
    <rect x="0" y="{top}" width="{millimetres(length)}" height="{millimetres(@roll_width)}" fill="#f3ecd8"/>

    """)
}

fn Page.add_shapes(edit self, shapes: [Shape], is_held: Bool) {
  for shape in shapes {
    ink = color(shape.layer, is_held)
    part: Html = match shape.figure {
      :ring(corners) => "<polygon points=\"{@points(corners)}\" fill=\"none\" stroke=\"{ink}\"/>\n"
      :stroke(from, to) => "<polyline points=\"{@points([from, to])}\" stroke=\"{ink}\"/>\n"
      :words(words) => @text(words, ink)
    }

    @parts.push(part)
  }
}

// In SVG, y points down.
fn Page.points(self, points: [Point]) -> Text {
  points.map(point => "{millimetres(point.x)},{millimetres(@bottom - point.y)}").join(" ")
}

fn Page.text(self, words: Words, ink: Str) -> Html {
  x = millimetres(words.center.x)
  baseline = millimetres(@bottom - words.center.y + words.height / 2)

  // A font's size is about 1.4 times the height of its capitals.
  size = millimetres(words.height * 7 / 5)
  if words.is_turned {
    y = millimetres(@bottom - words.center.y)
    return """
      <text x="{x}" y="{baseline}" font-size="{size}" text-anchor="middle" fill="{ink}" transform="rotate(180 {x} {y})">{words.text}</text>

      """
  }

  """
    <text x="{x}" y="{baseline}" font-size="{size}" text-anchor="middle" fill="{ink}">{words.text}</text>

    """
}
