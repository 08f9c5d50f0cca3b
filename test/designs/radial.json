{
  "name": "Radial",
  "roll_width": 914,
  "tolerance": 1,
  "mark_spacing": 400,
  "kinds": [{"name": "lap", "first": 12, "second": 12}],
  "panels": [
    {"name": "clew-1", "grain": 0, "edges": [
      {"name": "lower", "hem": 12, "segments": [{"x": 0, "y": 0}]},
      {"name": "end", "hem": 12, "segments": [{"x": 3000, "y": -150}]},
      {"name": "upper", "segments": [{"x": 3000, "y": 150}]}
    ]},
    {"name": "clew-2", "grain": 0, "edges": [
      {"name": "lower", "segments": [{"x": 0, "y": 0}]},
      {"name": "end", "hem": 12, "segments": [{"x": 3000, "y": -150}]},
      {"name": "upper", "segments": [{"x": 3000, "y": 150}]}
    ]},
    {"name": "clew-3", "grain": 0, "edges": [
      {"name": "lower", "segments": [{"x": 0, "y": 0}]},
      {"name": "end", "hem": 12, "segments": [{"x": 3000, "y": -150}]},
      {"name": "upper", "hem": 12, "segments": [{"x": 3000, "y": 150}]}
    ]}
  ],
  "seams": [
    {"kind": "lap", "first": ["clew-1", "upper"], "second": ["clew-2", "lower"]},
    {"kind": "lap", "first": ["clew-2", "upper"], "second": ["clew-3", "lower"]}
  ]
}
