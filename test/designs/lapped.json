{
  "name": "Lapped",
  "roll_width": 914,
  "tolerance": 1,
  "mark_spacing": 250,
  "kinds": [{"name": "lap", "first": 0, "second": 12}],
  "panels": [
    {"name": "g1", "grain": 0, "edges": [
      {"name": "lower", "hem": 12, "segments": [{"x": 0, "y": 0}]},
      {"name": "end", "hem": 12, "segments": [{"x": 3000, "y": -75}]},
      {"name": "upper", "segments": [{"x": 3000, "y": 75}]}
    ]},
    {"name": "g2", "grain": 0, "edges": [
      {"name": "lower", "segments": [{"x": 0, "y": 0}]},
      {"name": "end", "hem": 12, "segments": [{"x": 3000, "y": -75}]},
      {"name": "upper", "segments": [{"x": 3000, "y": 75}]}
    ]},
    {"name": "g3", "grain": 0, "edges": [
      {"name": "lower", "segments": [{"x": 0, "y": 0}]},
      {"name": "end", "hem": 12, "segments": [{"x": 3000, "y": -75}]},
      {"name": "upper", "hem": 12, "segments": [{"x": 3000, "y": 75}]}
    ]}
  ],
  "seams": [
    {"kind": "lap", "first": ["g1", "upper"], "second": ["g2", "lower"]},
    {"kind": "lap", "first": ["g2", "upper"], "second": ["g3", "lower"]}
  ]
}
