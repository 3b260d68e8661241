{
  "ring": {"pockets": 12, "out_of_service": [7]},
  "swap_minutes": 2,
  "operator_away": [{"from": 240, "to": 270}, {"from": 480, "to": 1440}],
  "tools": [
    {"name": "face-80", "wide": true, "life": 180, "cutters": [{"remaining": 70, "pocket": 1}]},
    {"name": "slot-100", "wide": true, "life": 150},
    {"name": "bore-62", "wide": true, "life": 240},
    {"name": "rough-16", "life": 120, "cutters": [{"remaining": 45, "pocket": 3}, {"remaining": 90}]},
    {"name": "finish-10", "life": 200, "cutters": [{"remaining": 160, "pocket": 4}]},
    {"name": "ball-6", "life": 150},
    {"name": "spot-90", "life": 400, "cutters": [{"remaining": 310, "pocket": 5}]},
    {"name": "drill-5", "life": 60},
    {"name": "drill-8.5", "life": 80},
    {"name": "tap-M6", "life": 45},
    {"name": "tap-M10", "life": 45},
    {"name": "ream-12", "life": 90},
    {"name": "chamfer", "life": 300}
  ],
  "jobs": [
    {"name": "housing", "minutes": {"face-80": 25, "rough-16": 55, "bore-62": 30, "drill-8.5": 12, "tap-M10": 8}},
    {"name": "impeller", "minutes": {"rough-16": 40, "ball-6": 170, "finish-10": 25}},
    {"name": "cover", "minutes": {"face-80": 18, "spot-90": 4, "drill-5": 10.5, "tap-M6": 7, "chamfer": 5}},
    {"name": "coupling", "minutes": {"slot-100": 22, "finish-10": 15, "ream-12": 9, "chamfer": 4}},
    {"name": "flange", "minutes": {"face-80": 20, "bore-62": 16, "spot-90": 3, "drill-8.5": 14, "tap-M10": 10}},
    {"name": "diffuser", "minutes": {"rough-16": 35, "ball-6": 85, "finish-10": 30}},
    {"name": "bracket", "minutes": {"face-80": 15, "rough-16": 20, "spot-90": 2, "drill-5": 6, "tap-M6": 5}},
    {"name": "hub", "minutes": {"slot-100": 18, "rough-16": 25, "ream-12": 6, "chamfer": 3}}
  ]
}
