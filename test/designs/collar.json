{"name": "Collar", "roll_width": 624, "tolerance": 1, "mark_spacing": 500,
 "panels": [
   {"name": "collar", "grain": 0, "edges": [
     {"name": "all", "hem": 12, "segments": [
       {"x": 0, "y": 0}, {"x": 600, "y": 0}, {"x": 600, "y": 600}, {"x": 310, "y": 600},
       {"x": 310, "y": 450}, {"x": 450, "y": 450}, {"x": 450, "y": 150}, {"x": 150, "y": 150},
       {"x": 150, "y": 450}, {"x": 290, "y": 450}, {"x": 290, "y": 600}, {"x": 0, "y": 600}]}]},
   {"name": "patch", "grain": 0, "edges": [
     {"name": "bottom", "segments": [{"x": 0, "y": 0}]},
     {"name": "right", "segments": [{"x": 200, "y": 0}]},
     {"name": "top", "segments": [{"x": 200, "y": 200}]},
     {"name": "left", "segments": [{"x": 0, "y": 200}]}]}]}
