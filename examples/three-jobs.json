{
  "ring": {"pockets": 5},
  "swap_minutes": 2,
  "operator_away": [{"from": 60, "to": 90, "every": "day"}],
  "tools": [
    {"name": "face", "wide": true, "life": 180},
    {"name": "drill", "life": 40, "cutters": [{"remaining": 25, "pocket": 1}]},
    {"name": "tap", "life": 45},
    {"name": "ream", "life": 90}
  ],
  "jobs": [
    {"name": "cover", "minutes": {"face": 18, "drill": 10.5}},
    {"name": "hub", "minutes": {"drill": 35, "tap": 8, "ream": 6}},
    {"name": "flange", "minutes": {"face": 30, "drill": 12}}
  ]
}
