{
  "name": "Mainsail",
  "roll_width": 1370,
  "tolerance": 1,
  "mark_spacing": 500,
  "kinds": [{"name": "lap", "first": 10, "second": 10}],
  "panels": [
    {"name": "head-1", "grain": -87.7, "edges": [
      {"name": "left", "hem": 25, "segments": [{"x": 0, "y": 11000, "bow": -8}]},
      {"name": "base", "segments": [{"x": 0, "y": 7480}]},
      {"name": "right", "segments": [{"x": 280, "y": 7480}]}
    ]},
    {"name": "head-2", "grain": -83.2, "edges": [
      {"name": "left", "segments": [{"x": 0, "y": 11000, "bow": -8}]},
      {"name": "base", "segments": [{"x": 280, "y": 7480}]},
      {"name": "right", "segments": [{"x": 560, "y": 7480}]}
    ]},
    {"name": "head-3", "grain": -78.8, "edges": [
      {"name": "left", "segments": [{"x": 0, "y": 11000, "bow": -8}]},
      {"name": "base", "segments": [{"x": 560, "y": 7480}]},
      {"name": "right", "segments": [{"x": 840, "y": 7480}]}
    ]},
    {"name": "head-4", "grain": -74.4, "edges": [
      {"name": "left", "segments": [{"x": 0, "y": 11000, "bow": -8}]},
      {"name": "base", "segments": [{"x": 840, "y": 7480}]},
      {"name": "right", "segments": [{"x": 1120, "y": 7480}]}
    ]},
    {"name": "head-5", "grain": -70.3, "edges": [
      {"name": "left", "segments": [{"x": 0, "y": 11000, "bow": -8}]},
      {"name": "base", "segments": [{"x": 1120, "y": 7480}]},
      {"name": "right", "segments": [{"x": 1400, "y": 7480}]}
    ]},
    {"name": "head-6", "grain": -66.4, "edges": [
      {"name": "left", "segments": [{"x": 0, "y": 11000, "bow": -8}]},
      {"name": "base", "segments": [{"x": 1400, "y": 7480}]},
      {"name": "right", "hem": 25, "segments": [{"x": 1680, "y": 7480}]}
    ]},
    {"name": "mid-1", "grain": -88.3, "edges": [
      {"name": "left", "hem": 25, "segments": [{"x": 0, "y": 7480, "bow": -8}]},
      {"name": "base", "segments": [{"x": 0, "y": 3850}]},
      {"name": "right", "segments": [{"x": 500, "y": 3850}]},
      {"name": "top", "segments": [{"x": 280, "y": 7480}]}
    ]},
    {"name": "mid-2", "grain": -84.8, "edges": [
      {"name": "left", "segments": [{"x": 280, "y": 7480, "bow": -8}]},
      {"name": "base", "segments": [{"x": 500, "y": 3850}]},
      {"name": "right", "segments": [{"x": 1000, "y": 3850}]},
      {"name": "top", "segments": [{"x": 560, "y": 7480}]}
    ]},
    {"name": "mid-3", "grain": -81.4, "edges": [
      {"name": "left", "segments": [{"x": 560, "y": 7480, "bow": -8}]},
      {"name": "base", "segments": [{"x": 1000, "y": 3850}]},
      {"name": "right", "segments": [{"x": 1500, "y": 3850}]},
      {"name": "top", "segments": [{"x": 840, "y": 7480}]}
    ]},
    {"name": "mid-4", "grain": -78.0, "edges": [
      {"name": "left", "segments": [{"x": 840, "y": 7480, "bow": -8}]},
      {"name": "base", "segments": [{"x": 1500, "y": 3850}]},
      {"name": "right", "segments": [{"x": 2000, "y": 3850}]},
      {"name": "top", "segments": [{"x": 1120, "y": 7480}]}
    ]},
    {"name": "mid-5", "grain": -74.7, "edges": [
      {"name": "left", "segments": [{"x": 1120, "y": 7480, "bow": -8}]},
      {"name": "base", "segments": [{"x": 2000, "y": 3850}]},
      {"name": "right", "segments": [{"x": 2500, "y": 3850}]},
      {"name": "top", "segments": [{"x": 1400, "y": 7480}]}
    ]},
    {"name": "mid-6", "grain": -71.6, "edges": [
      {"name": "left", "segments": [{"x": 1400, "y": 7480, "bow": -8}]},
      {"name": "base", "segments": [{"x": 2500, "y": 3850}]},
      {"name": "right", "hem": 25, "segments": [{"x": 3000, "y": 3850}]},
      {"name": "top", "segments": [{"x": 1680, "y": 7480}]}
    ]},
    {"name": "clew-1", "grain": 174.5, "edges": [
      {"name": "left", "segments": [{"x": 4000, "y": 0, "bow": -8}]},
      {"name": "base", "hem": 25, "segments": [{"x": 0, "y": 770}]},
      {"name": "right", "hem": 25, "segments": [{"x": 0, "y": 0}]}
    ]},
    {"name": "clew-2", "grain": 163.9, "edges": [
      {"name": "left", "segments": [{"x": 4000, "y": 0, "bow": -8}]},
      {"name": "base", "hem": 25, "segments": [{"x": 0, "y": 1540}]},
      {"name": "right", "segments": [{"x": 0, "y": 770}]}
    ]},
    {"name": "clew-3", "grain": 154.3, "edges": [
      {"name": "left", "segments": [{"x": 4000, "y": 0, "bow": -8}]},
      {"name": "base", "hem": 25, "segments": [{"x": 0, "y": 2310}]},
      {"name": "right", "segments": [{"x": 0, "y": 1540}]}
    ]},
    {"name": "clew-4", "grain": 146.0, "edges": [
      {"name": "left", "segments": [{"x": 4000, "y": 0, "bow": -8}]},
      {"name": "base", "hem": 25, "segments": [{"x": 0, "y": 3080}]},
      {"name": "right", "segments": [{"x": 0, "y": 2310}]}
    ]},
    {"name": "clew-5", "grain": 139.1, "edges": [
      {"name": "left", "segments": [{"x": 4000, "y": 0, "bow": -8}]},
      {"name": "base", "hem": 25, "segments": [{"x": 0, "y": 3850}]},
      {"name": "right", "segments": [{"x": 0, "y": 3080}]}
    ]},
    {"name": "clew-6", "grain": 134.2, "edges": [
      {"name": "left", "segments": [{"x": 4000, "y": 0, "bow": -8}]},
      {"name": "base", "segments": [{"x": 500, "y": 3850}]},
      {"name": "right", "segments": [{"x": 0, "y": 3850}]}
    ]},
    {"name": "clew-7", "grain": 130.2, "edges": [
      {"name": "left", "segments": [{"x": 4000, "y": 0, "bow": -8}]},
      {"name": "base", "segments": [{"x": 1000, "y": 3850}]},
      {"name": "right", "segments": [{"x": 500, "y": 3850}]}
    ]},
    {"name": "clew-8", "grain": 125.5, "edges": [
      {"name": "left", "segments": [{"x": 4000, "y": 0, "bow": -8}]},
      {"name": "base", "segments": [{"x": 1500, "y": 3850}]},
      {"name": "right", "segments": [{"x": 1000, "y": 3850}]}
    ]},
    {"name": "clew-9", "grain": 120.3, "edges": [
      {"name": "left", "segments": [{"x": 4000, "y": 0, "bow": -8}]},
      {"name": "base", "segments": [{"x": 2000, "y": 3850}]},
      {"name": "right", "segments": [{"x": 1500, "y": 3850}]}
    ]},
    {"name": "clew-10", "grain": 114.4, "edges": [
      {"name": "left", "segments": [{"x": 4000, "y": 0, "bow": -8}]},
      {"name": "base", "segments": [{"x": 2500, "y": 3850}]},
      {"name": "right", "segments": [{"x": 2000, "y": 3850}]}
    ]},
    {"name": "clew-11", "grain": 108.0, "edges": [
      {"name": "left", "hem": 25, "segments": [{"x": 4000, "y": 0, "bow": -8}]},
      {"name": "base", "segments": [{"x": 3000, "y": 3850}]},
      {"name": "right", "segments": [{"x": 2500, "y": 3850}]}
    ]}
  ],
  "seams": [
    {"kind": "lap", "first": ["head-1", "base"], "second": ["mid-1", "top"]},
    {"kind": "lap", "first": ["head-2", "left"], "second": ["head-1", "right"]},
    {"kind": "lap", "first": ["head-2", "base"], "second": ["mid-2", "top"]},
    {"kind": "lap", "first": ["head-3", "left"], "second": ["head-2", "right"]},
    {"kind": "lap", "first": ["head-3", "base"], "second": ["mid-3", "top"]},
    {"kind": "lap", "first": ["head-4", "left"], "second": ["head-3", "right"]},
    {"kind": "lap", "first": ["head-4", "base"], "second": ["mid-4", "top"]},
    {"kind": "lap", "first": ["head-5", "left"], "second": ["head-4", "right"]},
    {"kind": "lap", "first": ["head-5", "base"], "second": ["mid-5", "top"]},
    {"kind": "lap", "first": ["head-6", "left"], "second": ["head-5", "right"]},
    {"kind": "lap", "first": ["head-6", "base"], "second": ["mid-6", "top"]},
    {"kind": "lap", "first": ["mid-1", "base"], "second": ["clew-6", "base"]},
    {"kind": "lap", "first": ["mid-2", "left"], "second": ["mid-1", "right"]},
    {"kind": "lap", "first": ["mid-2", "base"], "second": ["clew-7", "base"]},
    {"kind": "lap", "first": ["mid-3", "left"], "second": ["mid-2", "right"]},
    {"kind": "lap", "first": ["mid-3", "base"], "second": ["clew-8", "base"]},
    {"kind": "lap", "first": ["mid-4", "left"], "second": ["mid-3", "right"]},
    {"kind": "lap", "first": ["mid-4", "base"], "second": ["clew-9", "base"]},
    {"kind": "lap", "first": ["mid-5", "left"], "second": ["mid-4", "right"]},
    {"kind": "lap", "first": ["mid-5", "base"], "second": ["clew-10", "base"]},
    {"kind": "lap", "first": ["mid-6", "left"], "second": ["mid-5", "right"]},
    {"kind": "lap", "first": ["mid-6", "base"], "second": ["clew-11", "base"]},
    {"kind": "lap", "first": ["clew-2", "right"], "second": ["clew-1", "left"]},
    {"kind": "lap", "first": ["clew-3", "right"], "second": ["clew-2", "left"]},
    {"kind": "lap", "first": ["clew-4", "right"], "second": ["clew-3", "left"]},
    {"kind": "lap", "first": ["clew-5", "right"], "second": ["clew-4", "left"]},
    {"kind": "lap", "first": ["clew-6", "right"], "second": ["clew-5", "left"]},
    {"kind": "lap", "first": ["clew-7", "right"], "second": ["clew-6", "left"]},
    {"kind": "lap", "first": ["clew-8", "right"], "second": ["clew-7", "left"]},
    {"kind": "lap", "first": ["clew-9", "right"], "second": ["clew-8", "left"]},
    {"kind": "lap", "first": ["clew-10", "right"], "second": ["clew-9", "left"]},
    {"kind": "lap", "first": ["clew-11", "right"], "second": ["clew-10", "left"]}
  ]
}
