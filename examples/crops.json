[
  {"name": "Tomato", "stages": [
    {"name": "germination", "base_temperature": 8, "degree_days": 60, "max_days": 21, "killing_cold": 2},
    {"name": "leafing", "base_temperature": 8, "degree_days": 280, "max_days": 65, "killing_cold": 2,
     "min_light": 10},
    {"name": "flowering", "base_temperature": 8, "degree_days": 200, "max_days": 35, "killing_cold": 5,
     "killing_heat": 35, "min_light": 14},
    {"name": "ripening", "base_temperature": 8, "degree_days": 400, "max_days": 70, "killing_cold": 3,
     "min_light": 12}
  ]},
  {"name": "Spinach", "stages": [
    {"name": "germination", "base_temperature": 2, "degree_days": 80, "max_days": 21, "killing_cold": -6},
    {"name": "leafing", "base_temperature": 2, "degree_days": 380, "max_days": 75, "killing_cold": -4,
     "killing_heat": 30, "min_light": 8, "max_day_length": 14}
  ]},
  {"name": "Soybean", "stages": [
    {"name": "germination", "base_temperature": 10, "degree_days": 60, "max_days": 18, "killing_cold": 2},
    {"name": "leafing", "base_temperature": 10, "degree_days": 280, "max_days": 55, "killing_cold": 2,
     "min_light": 12},
    {"name": "flowering", "base_temperature": 10, "degree_days": 200, "max_days": 35, "killing_cold": 5,
     "min_light": 14, "max_day_length": 14},
    {"name": "pod filling", "base_temperature": 10, "degree_days": 250, "max_days": 45, "killing_cold": 3,
     "min_light": 12}
  ]}
]
