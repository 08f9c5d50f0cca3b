// Writes the cutting file, as ASCII DXF R12 in millimetres.
import ./cutting_order
import ./drawing { Shape }
import ./layout { Entry }
import ./point { Point }
import ./report
import ./sail { Sail }
import ./units { millimetres }

pub fn cutting_file(sail: Sail, entries: [Entry]) -> Text {
  // The pieces that are drawn are those that the plan cuts, each once, in order and at its place.
  claim drawing.of_piece.calls.size == cutting_order.of(entries).size
  claim before drawing.of_piece(piece, place) {
    any step, placed in cutting_order.of(entries) {
      identical(entries[placed.panel].piece, piece)
        and entries[placed.panel].place == place
        and drawing.of_piece.calls.size == step
    }
  }

  var out = "999\n{escaped(sail.design.name)}\n"
  for entry in entries {
    if entry.place is none {
      reason = report.why_held(entry, sail.design.roll_width)
      out.add("999\nHELD BACK, {reason}: {escaped(entry.piece.name)}\n")
    }
  }

  out.add("0\nSECTION\n2\nHEADER\n9\n$ACADVER\n1\nAC1009\n9\n$INSUNITS\n70\n4\n0\nENDSEC\n")
  out.add("0\nSECTION\n2\nENTITIES\n")
  for step, placed in cutting_order.of(entries) {
    invariant drawing.of_piece.calls.size == step

    for shape in drawing.of_piece(entries[placed.panel].piece, placed.place) {
      add_shape(edit out, shape)
    }
  }

  out.add("0\nENDSEC\n0\nEOF\n")
  out
}

fn add_shape(edit out: Text, shape: Shape) {
  layer = "8\n{shape.layer.title}\n"
  match shape.figure {
    :ring(corners) => {
      out.add("0\nPOLYLINE\n{layer}66\n1\n70\n1\n{first_point(Point { x: 0, y: 0 })}")
      for corner in corners { out.add("0\nVERTEX\n{layer}{first_point(corner)}") }
      out.add("0\nSEQEND\n{layer}")
    }
    :stroke(from, to) => out.add("0\nLINE\n{layer}{first_point(from)}{second_point(to)}")
    :words(words) => {
      out.add("0\nTEXT\n{layer}{first_point(words.center)}40\n{millimetres(words.height)}\n")
      out.add("1\n{escaped(words.text)}\n")
      if words.is_turned { out.add("50\n180\n") }

      // Codes 72 and 73 center the text on its second point.
      out.add("72\n1\n{second_point(words.center)}73\n2\n")
    }
  }
}

fn first_point(point: Point) -> Text { "10\n{millimetres(point.x)}\n20\n{millimetres(point.y)}\n" }
fn second_point(point: Point) -> Text { "11\n{millimetres(point.x)}\n21\n{millimetres(point.y)}\n" }

// DXF reads \, % and ^ as the start of a code, and has escapes only for 16-bit characters.
fn escaped(text: Str) -> Text {
  var out = ""
  for char in text.chars {
    code = Int(char)
    if code > 0xFFFF {
      out.add("?")
    } else if code > 126 or char is '\\' | '%' | '^' {
      out.add("\\U+{code.hex(4).upper_ascii()}")
    } else {
      out.push_char(char)
    }
  }

  out
}

expect escaped("Fock 5% ü\\⛵🙂") == `Fock 5\U+0025 \U+00FC\U+005C\U+26F5?`
