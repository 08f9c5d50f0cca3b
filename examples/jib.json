{
  "name": "Dinghy jib",
  "roll_width": 914,
  "tolerance": 1.5,
  "mark_spacing": 400,
  "kinds": [
    {"name": "lap", "first": 10, "second": 10},
    {"name": "felled", "first": 12, "second": 24}
  ],
  "panels": [
    {
      "name": "jib 1",
      "grain": 0,
      "edges": [
        {"name": "foot", "hem": 20, "segments": [{"x": 0, "y": 0, "bow": -45}]},
        {"name": "leech", "hem": 25, "segments": [{"x": 2300, "y": 0, "bow": 3}]},
        {"name": "upper", "segments": [{"x": 2152, "y": 800, "bow": -18}]},
        {"name": "luff", "hem": 40, "segments": [{"x": 300, "y": 800, "bow": -2}]}
      ]
    },
    {
      "name": "jib 2",
      "grain": 0,
      "edges": [
        {"name": "lower", "segments": [{"x": 300, "y": 800}]},
        {"name": "leech", "hem": 25, "segments": [{"x": 2152, "y": 800, "bow": 3}]},
        {"name": "upper", "segments": [{"x": 2004, "y": 1600, "bow": -16}]},
        {"name": "luff", "hem": 40, "segments": [{"x": 600, "y": 1600, "bow": -2}]}
      ]
    },
    {
      "name": "jib 3",
      "grain": 0,
      "edges": [
        {"name": "lower", "segments": [{"x": 600, "y": 1600}]},
        {"name": "leech", "hem": 25, "segments": [{"x": 2004, "y": 1600, "bow": 3}]},
        {"name": "upper", "segments": [{"x": 1856, "y": 2400, "bow": -12}]},
        {"name": "luff", "hem": 40, "segments": [{"x": 900, "y": 2400, "bow": -2}]}
      ]
    },
    {
      "name": "jib 4",
      "grain": 0,
      "edges": [
        {"name": "lower", "segments": [{"x": 900, "y": 2400}]},
        {"name": "leech", "hem": 25, "segments": [{"x": 1856, "y": 2400, "bow": 3}]},
        {"name": "upper", "segments": [{"x": 1708, "y": 3200, "bow": -7}]},
        {"name": "luff", "hem": 40, "segments": [{"x": 1200, "y": 3200, "bow": -2}]}
      ]
    },
    {
      "name": "jib 5",
      "grain": 0,
      "edges": [
        {"name": "lower", "segments": [{"x": 1200, "y": 3200}]},
        {"name": "leech", "hem": 25, "segments": [{"x": 1708, "y": 3200, "bow": 3}]},
        {"name": "head", "hem": 20, "segments": [{"x": 1560, "y": 4000}]},
        {"name": "luff", "hem": 40, "segments": [{"x": 1500, "y": 4000, "bow": -2}]}
      ]
    }
  ],
  "seams": [
    {"kind": "felled", "first": ["jib 1", "upper"], "second": ["jib 2", "lower"]},
    {"kind": "lap", "first": ["jib 2", "upper"], "second": ["jib 3", "lower"]},
    {"kind": "lap", "first": ["jib 3", "upper"], "second": ["jib 4", "lower"]},
    {"kind": "lap", "first": ["jib 4", "upper"], "second": ["jib 5", "lower"]}
  ]
}
