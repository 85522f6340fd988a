{"items": [
  {"number": "P100-crown", "series": "100", "tip": "crown", "tip_diameter": 0.9, "barrel_diameter": 1.37, "stock": 500},
  {"number": "P100-blade", "series": "100", "tip": "blade", "tip_diameter": 0.9, "barrel_diameter": 1.37, "stock": 0},
  {"number": "P100-dome", "series": "100", "tip": "dome", "tip_diameter": 0.9, "barrel_diameter": 1.37, "stock": 500},
  {"number": "P100-cup", "series": "100", "tip": "cup", "tip_diameter": 1.5, "barrel_diameter": 1.37, "stock": 500},
  {"number": "P50-crown", "series": "50", "tip": "crown", "tip_diameter": 0.4, "barrel_diameter": 0.78, "stock": 500},
  {"number": "P50-dome", "series": "50", "tip": "dome", "tip_diameter": 0.4, "barrel_diameter": 0.78, "stock": 500}
]}
