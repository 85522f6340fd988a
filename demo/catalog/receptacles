{"items": [
  {"number": "R100", "series": "100", "diameter": 1.74, "clearance": 0.4, "stock": 500},
  {"number": "R50", "series": "50", "diameter": 0.97, "clearance": 0.15, "stock": 500}
]}
