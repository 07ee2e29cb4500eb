{
  "handover_minutes": 2,
  "beams": [
    {"name": "britain",      "lat": 53, "lon": -4,  "radius_km": 800, "capacity": 40},
    {"name": "rockall",      "lat": 54, "lon": -22, "radius_km": 700, "capacity": 12},
    {"name": "iceland",      "lat": 64, "lon": -21, "radius_km": 400, "capacity": 8},
    {"name": "mid-atlantic", "lat": 53, "lon": -39, "radius_km": 700, "capacity": 8},
    {"name": "newfoundland", "lat": 49, "lon": -56, "radius_km": 750, "capacity": 20},
    {"name": "new-england",  "lat": 43, "lon": -70, "radius_km": 750, "capacity": 40}
  ]
}
