{
  "name": "Oddments", "roll_width": 914, "tolerance": 1, "mark_spacing": 500,
  "kinds": [{"name": "dart", "first": 12, "second": 12}],
  "panels": [
    {"name": "tab", "grain": 0, "edges": [
      {"name": "foot", "hem": 12, "segments": [{"x": 0, "y": 0}]},
      {"name": "leech", "hem": 80, "segments": [{"x": 1000, "y": 0}, {"x": 1050, "y": 0.1}]},
      {"name": "rest", "hem": 12, "segments": [{"x": 1050, "y": 500}, {"x": 0, "y": 500}]}
    ]},
    {"name": "fillet", "grain": 0, "edges": [
      {"name": "foot", "hem": 12, "segments": [{"x": 0, "y": 0}]},
      {"name": "leech", "hem": 40, "segments": [{"x": 1995, "y": 0, "bow": -1.464}, {"x": 2000, "y": 5}]},
      {"name": "rest", "hem": 12, "segments": [{"x": 2000, "y": 890}, {"x": 0, "y": 890}]}
    ]},
    {"name": "collar", "grain": 0, "edges": [
      {"name": "all", "hem": 12, "segments": [
        {"x": 0, "y": 0}, {"x": 600, "y": 0}, {"x": 600, "y": 600}, {"x": 310, "y": 600},
        {"x": 310, "y": 450}, {"x": 450, "y": 450}, {"x": 450, "y": 150}, {"x": 150, "y": 150},
        {"x": 150, "y": 450}, {"x": 290, "y": 450}, {"x": 290, "y": 600}, {"x": 0, "y": 600}
      ]}
    ]},
    {"name": "patch", "grain": 0, "edges": [
      {"name": "all", "segments": [
        {"x": 0, "y": 0}, {"x": 1000, "y": 0}, {"x": 1000, "y": 300.1}, {"x": 300, "y": 300.1},
        {"x": 300, "y": 600}, {"x": 0, "y": 600}
      ]}
    ]},
    {"name": "foot", "grain": 0, "edges": [
      {"name": "rest", "hem": 12, "segments": [
        {"x": 2000, "y": 405}, {"x": 2000, "y": 800}, {"x": 0, "y": 800}, {"x": 0, "y": 0},
        {"x": 2000, "y": 0}
      ]},
      {"name": "in", "segments": [{"x": 2000, "y": 395, "bow": -1.25}]},
      {"name": "out", "segments": [{"x": 1000, "y": 400, "bow": -1.25}]}
    ]}
  ],
  "seams": [{"kind": "dart", "first": ["foot", "in"], "second": ["foot", "out"]}]
}
