{
  "time_zone": "America/New_York",
  "drives_on": "right",
  "nodes": {
    "west_s": {"lat": 39.999946, "lon": -75.007044},
    "mid_s": {"lat": 39.999946, "lon": -74.998239},
    "east_s": {"lat": 39.999946, "lon": -74.995304},
    "east_n": {"lat": 40.000054, "lon": -74.995304},
    "mid_n": {"lat": 40.000054, "lon": -74.998239},
    "west_n": {"lat": 40.000054, "lon": -75.007044},
    "mill_end": {"lat": 40.001799, "lon": -74.998239},
    "bakery": {"lat": 39.999874, "lon": -75.0},
    "lights_s": {"lat": 39.999874, "lon": -74.99838},
    "library": {"lat": 40.000126, "lon": -75.0},
    "lights_n": {"lat": 40.000126, "lon": -74.99838},
    "clinic": {"lat": 40.00063, "lon": -74.99838}
  },
  "streets": [
    {"name": "Harbor Avenue", "nodes": ["west_s", "mid_s", "east_s"], "one_way": true, "speed_kmh": 40},
    {"name": "Harbor Avenue", "nodes": ["east_n", "mid_n", "west_n"], "one_way": true, "speed_kmh": 40},
    {"name": "East Gap", "nodes": ["east_s", "east_n"], "one_way": true, "speed_kmh": 10},
    {"name": "West Gap", "nodes": ["west_n", "west_s"], "one_way": true, "speed_kmh": 10},
    {"name": "Mill Lane", "nodes": ["mid_n", "mill_end"], "one_way": false}
  ],
  "paths": [
    {"name": "Harbor Avenue's south side", "nodes": ["bakery", "lights_s"]},
    {"name": "Harbor Avenue's north side", "nodes": ["library", "lights_n"]},
    {"name": "Mill Lane's west side", "nodes": ["lights_n", "clinic"]},
    {"name": "the Mill Lane lights", "nodes": ["lights_n", "lights_s"], "crossing": true, "wait_seconds": 30},
    {"name": "the footbridge", "nodes": ["library", "bakery"], "steps": true, "level": 1}
  ],
  "curbs": [
    {"name": "the bakery", "node": "bakery", "street": "Harbor Avenue"},
    {"name": "the library", "node": "library", "street": "Harbor Avenue"},
    {"name": "the clinic", "node": "clinic", "street": "Mill Lane", "no_stopping": [{"days": ["mon", "tue", "wed", "thu", "fri"], "from": "07:00", "to": "09:30"}]}
  ]
}
