{
  "name": "Staysail", "roll_width": 914, "tolerance": 1, "mark_spacing": 600,
  "kinds": [{"name": "lap", "first": 12, "second": 12}],
  "panels": [
    {"name": "foot", "grain": 0, "edges": [
      {"name": "bottom", "hem": 25, "segments": [{"x": 0, "y": 0, "bow": -60}]},
      {"name": "leech", "hem": 25, "segments": [{"x": 2000, "y": 0}]},
      {"name": "top", "segments": [{"x": 2000, "y": 600, "bow": -30}]},
      {"name": "luff", "hem": 25, "segments": [{"x": 0, "y": 600}]}
    ]},
    {"name": "lower", "grain": 0, "edges": [
      {"name": "bottom", "segments": [{"x": 0, "y": 0, "bow": -34}]},
      {"name": "leech", "hem": 25, "segments": [{"x": 2000, "y": 0}]},
      {"name": "top", "segments": [{"x": 2000, "y": 600}]},
      {"name": "luff", "hem": 25, "segments": [{"x": 0, "y": 600}]}
    ]},
    {"name": "middle", "grain": 0, "edges": [
      {"name": "bottom", "segments": [{"x": 0, "y": 0}]},
      {"name": "leech", "hem": 25, "segments": [{"x": 2000, "y": 0}]},
      {"name": "top", "segments": [{"x": 2000, "y": 600}, {"x": 1000, "y": 640}]},
      {"name": "luff", "hem": 25, "segments": [{"x": 0, "y": 600}]}
    ]},
    {"name": "upper", "grain": 0, "edges": [
      {"name": "bottom", "segments": [{"x": 0, "y": 0}, {"x": 1000, "y": -40}]},
      {"name": "leech", "hem": 25, "segments": [{"x": 2000, "y": 0}]},
      {"name": "top", "segments": [{"x": 2000, "y": 600}, {"x": 1000, "y": 600, "bow": -0.5}]},
      {"name": "luff", "hem": 25, "segments": [{"x": 0, "y": 600}]}
    ]},
    {"name": "head", "grain": 0, "edges": [
      {"name": "bottom", "segments": [{"x": 0, "y": 0, "bow": -0.5}, {"x": 1000, "y": 0}]},
      {"name": "leech", "hem": 25, "segments": [{"x": 2000, "y": 0}]},
      {"name": "top", "hem": 25, "segments": [{"x": 2000, "y": 600}]},
      {"name": "luff", "hem": 25, "segments": [{"x": 0, "y": 600}]}
    ]}
  ],
  "seams": [
    {"kind": "lap", "first": ["foot", "top"], "second": ["lower", "bottom"]},
    {"kind": "lap", "first": ["lower", "top"], "second": ["middle", "bottom"]},
    {"kind": "lap", "first": ["middle", "top"], "second": ["upper", "bottom"]},
    {"kind": "lap", "first": ["upper", "top"], "second": ["head", "bottom"]}
  ]
}
