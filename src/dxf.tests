import ./place { Place }
import ./plan
import ./samples { design_of, mm, rectangle }

// Each word is a line of the file. The first panel has a 10 mm hem below it, and the second starts
// 20 mm after it.
test "a cutting file, worked by hand" {
  var panels = [rectangle("a", 120, 60), rectangle("b", 120, 60)]
  panels[0].edges[0].hem = 10 * mm
  sail = Sail(design_of(panels, []))
  expect cutting_file(sail, plan.make(sail)).lines()
    == """
      999 sample
      0 SECTION 2 HEADER 9 $ACADVER 1 AC1009 9 $INSUNITS 70 4 0 ENDSEC
      0 SECTION 2 ENTITIES
      {closed_ring("SEW", [(0, 10), (120, 10), (120, 70), (0, 70)])}
      0 LINE 8 GRAIN 10 30.000 20 40.000 11 90.000 21 40.000
      0 TEXT 8 LABEL 10 60.000 20 50.000 40 10.000 1 a 72 1 11 60.000 21 50.000 73 2
      {closed_ring("CUT", [(0, 0), (120, 0), (120, 70), (0, 70)])}
      {closed_ring("SEW", [(140, 0), (260, 0), (260, 60), (140, 60)])}
      0 LINE 8 GRAIN 10 170.000 20 30.000 11 230.000 21 30.000
      0 TEXT 8 LABEL 10 200.000 20 40.000 40 10.000 1 b 72 1 11 200.000 21 40.000 73 2
      {closed_ring("CUT", [(140, 0), (260, 0), (260, 60), (140, 60)])}
      0 ENDSEC 0 EOF
      """.words()
      .list()
}

test "panels are cut in the order in which they start, and a turned one's name is turned" {
  sail = Sail(design_of(["a", "b", "c"].map(name => rectangle(name, 120, 60)), []))
  var entries = plan.make(sail)
  entries[0].place = Place { start: 140 * mm }
  entries[1].place = Place { start: 0, across: 80 * mm, is_turned: true }
  entries[2].place = Place { start: 0 }
  expect cutting_order.of(entries).map(placed => placed.panel) == [1, 2, 0]
  expect cutting_file(sail, entries)
    .lines()
    .join(" ")
    .contains(
      """
        ENTITIES
        {closed_ring("SEW", [(120, 140), (0, 140), (0, 80), (120, 80)])}
        0 LINE 8 GRAIN 10 90.000 20 110.000 11 30.000 21 110.000
        0 TEXT 8 LABEL 10 60.000 20 100.000 40 10.000 1 b 50 180 72 1 11 60.000 21 100.000 73 2
        {closed_ring("CUT", [(120, 140), (0, 140), (0, 80), (120, 80)])}
        {closed_ring("SEW", [(0, 0), (120, 0), (120, 60), (0, 60)])}
        """.replace("\n", " ")
    )
}

// Code 70 closes the polyline, without which the knife would leave its last side uncut.
fn closed_ring(layer: Str, corners: [(Int, Int)]) -> Text {
  vertices = corners.map(((x, y)) => "0 VERTEX 8 {layer} 10 {x}.000 20 {y}.000").join(" ")
  "0 POLYLINE 8 {layer} 66 1 70 1 10 0.000 20 0.000 {vertices} 0 SEQEND 8 {layer}"
}
