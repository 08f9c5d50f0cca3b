{
  "name": "Jib",
  "roll_width": 914,
  "tolerance": 1,
  "mark_spacing": 500,
  "kinds": [{"name": "lap", "first": 12, "second": 12}],
  "panels": [
    {"name": "low", "grain": 0, "edges": [
      {"name": "foot", "hem": 12, "segments": [{"x": 0, "y": 0}]},
      {"name": "leech", "hem": 25, "segments": [{"x": 3000, "y": 0}]},
      {"name": "upper", "segments": [{"x": 3000, "y": 890}]},
      {"name": "luff", "hem": 40, "segments": [{"x": 667.5, "y": 890}]}
    ]},
    {"name": "high", "grain": 0, "edges": [
      {"name": "lower", "segments": [{"x": 667.5, "y": 890}]},
      {"name": "leech", "hem": 25, "segments": [{"x": 3000, "y": 890}]},
      {"name": "head", "hem": 12, "segments": [{"x": 3000, "y": 1780}]},
      {"name": "luff", "hem": 40, "segments": [{"x": 1335, "y": 1780}]}
    ]}
  ],
  "seams": [
    {"kind": "lap", "first": ["low", "upper"], "second": ["high", "lower"]}
  ]
}
