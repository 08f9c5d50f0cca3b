{"name": "Storm jib", "roll_width": 914, "tolerance": 1, "mark_spacing": 500,
 "kinds": [{"name": "felled", "first": 10, "second": 20}],
 "panels": [
   {"name": "foot", "grain": 0, "edges": [
     {"name": "bottom", "segments": [{"x": 0, "y": 0}]},
     {"name": "right", "segments": [{"x": 2000, "y": 0}]},
     {"name": "top", "segments": [{"x": 2000, "y": 600}]},
     {"name": "left", "segments": [{"x": 0, "y": 600}]}]},
   {"name": "middle", "grain": 0, "edges": [
     {"name": "bottom", "segments": [{"x": 0, "y": 0}]},
     {"name": "right", "segments": [{"x": 2001, "y": 0}]},
     {"name": "top", "segments": [{"x": 2001, "y": 600}]},
     {"name": "left", "segments": [{"x": 0, "y": 600}]}]},
   {"name": "head", "grain": 0, "edges": [
     {"name": "bottom", "segments": [{"x": 0, "y": 0}]},
     {"name": "right", "segments": [{"x": 2002.001, "y": 0}]},
     {"name": "top", "segments": [{"x": 2002.001, "y": 900}]},
     {"name": "left", "segments": [{"x": 0, "y": 900}]}]}],
 "seams": [
   {"kind": "felled", "first": ["foot", "top"], "second": ["middle", "bottom"]},
   {"kind": "felled", "first": ["middle", "top"], "second": ["head", "bottom"]}]}
