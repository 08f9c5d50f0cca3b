const sample = """
  \{"name": "tube", "roll_width": 914.4, "tolerance": 2, "mark_spacing": 300,
   "kinds": [\{"name": "lap", "first": 1, "second": 1}, \{"name": "fell", "first": 8, "second": 16}],
   "panels": [\{"name": "p", "grain": -22.5, "edges": [
     \{"name": "a", "hem": 5, "segments": [\{"x": 0, "y": 0.001}]},
     \{"name": "b", "segments": [\{"x": 100, "y": 0, "bow": -1.5}]},
     \{"name": "c", "segments": [\{"x": 50, "y": 80}]}]}],
   "seams": [\{"kind": "fell", "first": ["p", "c"], "second": ["p", "b"]}]}
  """

fn refusal(right: Str, wrong: Str) -> Text {
  _ = parse(sample.replace(right, wrong)) catch e { return e.message }
  "accepted"
}

test "millimetres become micrometres, and names become positions" {
  design = parse(sample)
  expect (design.roll_width, design.tolerance, design.mark_spacing) == (914_400, 2000, 300_000)
  expect design.kinds[1] == SeamKind { name: "fell", first: 8000, second: 16_000 }
  expect design.panels[0].grain == -22_500
  expect design.panels[0].edges[..2] == [
    Edge { name: "a", hem: 5000, segments: [Segment { x: 0, y: 1 }] },
    Edge { name: "b", hem: 0, segments: [Segment { x: 100_000, y: 0, bow: -1500 }] },
  ]
  expect design.seams
    == [Seam { kind: 1, first: EdgeId { panel: 0, edge: 2 }, second: EdgeId { panel: 0, edge: 1 } }]
}

test "a name has to stand for exactly one thing" {
  expect refusal(`"kind": "fell"`, `"kind": "glue"`) == `no seam kind is named "glue"`
  expect refusal(`["p", "c"]`, `["q", "c"]`) == `no panel is named "q"`
  expect refusal(`["p", "c"]`, `["p", "d"]`) == `no edge of "p" is named "d"`
  expect refusal(`"name": "a"`, `"name": "b"`) == `more than one edge of "p" is named "b"`
}

test "a misspelled field or a number out of range is refused" {
  expect refusal(`"hem"`, `"hen"`)
    == `"panels[0].edges[0]": line 4: the name at column 18 isn't allowed here`
  expect refusal(`"hem": 5`, `"hem": -5`).contains("panels[0].edges[0].hem")
  expect refusal(`"x": 100`, `"x": 200000.001`).contains("segments[0].x")
  expect refusal(`"mark_spacing": 300`, `"mark_spacing": 0`).contains("mark_spacing")
}
