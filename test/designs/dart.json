{
  "name": "Dart",
  "roll_width": 914,
  "tolerance": 1,
  "mark_spacing": 200,
  "kinds": [{"name": "dart", "first": 12, "second": 12}],
  "panels": [
    {"name": "foot", "grain": 0, "edges": [
      {"name": "bottom", "hem": 12, "segments": [{"x": 0, "y": 0}]},
      {"name": "leech", "hem": 12, "segments": [{"x": 1000, "y": 0}]},
      {"name": "aft", "hem": 12, "segments": [{"x": 1000, "y": 600}]},
      {"name": "down", "segments": [{"x": 510, "y": 600}]},
      {"name": "up", "segments": [{"x": 500, "y": 300}]},
      {"name": "fore", "hem": 12, "segments": [{"x": 490, "y": 600}]},
      {"name": "luff", "hem": 12, "segments": [{"x": 0, "y": 600}]}
    ]}
  ],
  "seams": [
    {"kind": "dart", "first": ["foot", "down"], "second": ["foot", "up"]}
  ]
}
