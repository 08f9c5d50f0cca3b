{
  "name": "Rounded", "roll_width": 914, "tolerance": 1, "mark_spacing": 500,
  "panels": [
    {"name": "rounded", "grain": 0, "edges": [
      {"name": "foot", "hem": 12, "segments": [{"x": 0, "y": 0}]},
      {"name": "corner", "hem": 40, "segments": [{"x": 950, "y": 0, "bow": -14.645}]},
      {"name": "rest", "hem": 12, "segments": [
        {"x": 1000, "y": 50}, {"x": 1000, "y": 600}, {"x": 0, "y": 600}
      ]}
    ]}
  ]
}
