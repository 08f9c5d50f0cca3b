{
  "name": "Patches",
  "roll_width": 914,
  "tolerance": 1,
  "mark_spacing": 500,
  "kinds": [],
  "panels": [
    {"name": "pocket", "grain": 0, "edges": [
      {"name": "rim", "hem": 10, "segments": [{"x": 0, "y": 0}, {"x": 480, "y": 0}, {"x": 480, "y": 30}, {"x": 0, "y": 30}]}
    ]},
    {"name": "tack", "grain": 0, "edges": [
      {"name": "rim", "hem": 10, "segments": [{"x": 0, "y": 0}, {"x": 980, "y": 0}, {"x": 980, "y": 380}, {"x": 280, "y": 380}, {"x": 280, "y": 880}, {"x": 0, "y": 880}]}
    ]},
    {"name": "tape", "grain": 90, "edges": [
      {"name": "rim", "hem": 10, "segments": [{"x": 0, "y": 0}, {"x": 980, "y": 0}, {"x": 980, "y": 30}, {"x": 0, "y": 30}]}
    ]},
    {"name": "clew", "grain": 0, "edges": [
      {"name": "rim", "hem": 10, "segments": [{"x": 0, "y": 0}, {"x": 980, "y": 0}, {"x": 980, "y": 380}, {"x": 280, "y": 380}, {"x": 280, "y": 880}, {"x": 0, "y": 880}]}
    ]}
  ],
  "seams": []
}
