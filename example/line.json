{
  "belt_rate": 900,
  "grades": ["1", "2", "reject"],
  "sizes": [
    {"name": "undersize", "from_grams": 0},
    {"name": "42", "from_grams": 72, "per_tray": 42},
    {"name": "36", "from_grams": 88, "per_tray": 36},
    {"name": "33", "from_grams": 102, "per_tray": 33},
    {"name": "30", "from_grams": 113, "per_tray": 30},
    {"name": "25", "from_grams": 128, "per_tray": 25},
    {"name": "oversize", "from_grams": 160}
  ],
  "tables": [
    {"name": "T1", "rate": 120, "places": 2, "sizes": ["42", "36", "33"]},
    {"name": "T2", "rate": 120, "places": 2, "sizes": ["42", "36", "33"]},
    {"name": "T3", "rate": 160, "places": 3, "grades": ["1"]},
    {"name": "T4", "rate": 160, "places": 3, "grades": ["1"]},
    {"name": "T5", "rate": 120, "places": 2},
    {"name": "T6", "rate": 120, "places": 2},
    {"name": "T7", "rate": 70, "places": 1, "sizes": ["30", "25"]}
  ],
  "bins": [
    {"name": "Bin 1", "rate": 300},
    {"name": "Bin 2", "rate": 300}
  ]
}
