{
  "name": "Corners",
  "roll_width": 914,
  "tolerance": 1,
  "mark_spacing": 500,
  "kinds": [],
  "panels": [
    {"name": "clockwise", "grain": 0, "edges": [
      {"name": "luff", "hem": 40, "segments": [{"x": 0, "y": 0}]},
      {"name": "upper", "hem": 12, "segments": [{"x": 667.5, "y": 890}]},
      {"name": "leech", "hem": 25, "segments": [{"x": 3000, "y": 890}]},
      {"name": "foot", "hem": 12, "segments": [{"x": 3000, "y": 0}]}
    ]},
    {"name": "traced", "grain": 0, "edges": [
      {"name": "foot", "hem": 12, "segments": [{"x": 0, "y": 0}]},
      {"name": "leech", "hem": 25, "segments": [{"x": 3000, "y": 0}]},
      {"name": "upper", "hem": 12, "segments": [{"x": 3000, "y": 890}]},
      {"name": "luff", "hem": 40, "segments": [{"x": 667.5, "y": 890}, {"x": 664.5, "y": 886}, {"x": 661.5, "y": 882}, {"x": 658.5, "y": 878}, {"x": 655.5, "y": 874}, {"x": 652.5, "y": 870}, {"x": 649.5, "y": 866}, {"x": 646.5, "y": 862}, {"x": 643.5, "y": 858}]}
    ]},
    {"name": "curved", "grain": 0, "edges": [
      {"name": "foot", "hem": 12, "segments": [{"x": 0, "y": 0}]},
      {"name": "leech", "hem": 25, "segments": [{"x": 2000, "y": 0}]},
      {"name": "upper", "hem": 12, "segments": [{"x": 2000, "y": 890}]},
      {"name": "luff", "hem": 40, "segments": [{"x": 400, "y": 890, "bow": -5}]},
      {"name": "tack", "hem": 40, "segments": [{"x": 0, "y": 590}]}
    ]},
    {"name": "raw", "grain": 0, "edges": [
      {"name": "foot", "segments": [{"x": 0, "y": 0}]},
      {"name": "leech", "hem": 25, "segments": [{"x": 3000, "y": 0}]},
      {"name": "upper", "segments": [{"x": 3000, "y": 914}]},
      {"name": "luff", "hem": 40, "segments": [{"x": 685.5, "y": 914}]}
    ]},
    {"name": "shallow", "grain": 0, "edges": [
      {"name": "a", "hem": 10, "segments": [{"x": 0, "y": 0}]},
      {"name": "b", "hem": 20, "segments": [{"x": 1000, "y": 0}]},
      {"name": "c", "hem": 20, "segments": [{"x": 1960, "y": 280}]},
      {"name": "d", "hem": 10, "segments": [{"x": 1960, "y": 500}]},
      {"name": "e", "hem": 10, "segments": [{"x": 0, "y": 500}]}
    ]},
    {"name": "step", "grain": 0, "edges": [
      {"name": "a", "hem": 10, "segments": [{"x": 0, "y": 0}]},
      {"name": "b", "hem": 40, "segments": [{"x": 1000, "y": 0}]},
      {"name": "c", "hem": 40, "segments": [{"x": 1960, "y": 280}]},
      {"name": "d", "hem": 10, "segments": [{"x": 1960, "y": 500}]},
      {"name": "e", "hem": 10, "segments": [{"x": 0, "y": 500}]}
    ]}
  ],
  "seams": []
}
