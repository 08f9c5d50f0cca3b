{
  "name": "Offcuts", "roll_width": 1370, "tolerance": 1, "mark_spacing": 500,
  "panels": [
    {"name": "gusset", "grain": 90, "edges": [
      {"name": "e0", "segments": [{"x": 0, "y": 0}]},
      {"name": "e1", "segments": [{"x": 1172, "y": 0}]},
      {"name": "e2", "segments": [{"x": 0, "y": 509}]}
    ]},
    {"name": "ring", "grain": 0, "edges": [
      {"name": "e0", "hem": 12, "segments": [{"x": 0, "y": 0, "bow": -59}]},
      {"name": "e1", "hem": 12, "segments": [{"x": 118, "y": 0, "bow": -59}]}
    ]},
    {"name": "yoke", "grain": 180, "edges": [
      {"name": "e0", "segments": [{"x": 0, "y": 0}]},
      {"name": "e1", "segments": [{"x": 1929, "y": 0}]},
      {"name": "e2", "segments": [{"x": 1929, "y": 587}]},
      {"name": "e3", "segments": [{"x": 1843, "y": 587}]},
      {"name": "e4", "segments": [{"x": 1843, "y": 86}]},
      {"name": "e5", "segments": [{"x": 86, "y": 86}]},
      {"name": "e6", "segments": [{"x": 86, "y": 587}]},
      {"name": "e7", "segments": [{"x": 0, "y": 587}]}
    ]},
    {"name": "disc", "grain": 180, "edges": [
      {"name": "e0", "segments": [{"x": 0, "y": 0, "bow": -78}]},
      {"name": "e1", "segments": [{"x": 156, "y": 0, "bow": -78}]}
    ]},
    {"name": "crescent", "grain": 0, "edges": [
      {"name": "e0", "segments": [{"x": 0, "y": 0, "bow": 299.5}]},
      {"name": "e1", "segments": [{"x": 1797, "y": 0, "bow": -449.25}]}
    ]}
  ]
}
