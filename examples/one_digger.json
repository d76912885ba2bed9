{
  "weather": {"wind_from": 270, "wind_speed": 2},
  "homes": [{"name": "Hillview", "east": 1700, "north": 200, "limit": 40}],
  "places": [
    {"name": "bench", "east": 300, "north": 0},
    {"name": "pit floor", "east": -100, "north": 0, "shielding": 7}
  ],
  "diggers": [{
    "name": "EX1",
    "trucks_needed": 2,
    "modes": [
      {"name": "high", "place": "bench", "sound_power": 112, "tonnes_per_hour": 1000},
      {"name": "deep", "place": "pit floor", "sound_power": 112, "tonnes_per_hour": 700}
    ],
    "trucks": [{
      "names": ["T1", "T2"],
      "modes": [
        {"name": "high", "place": "bench", "sound_power": 111, "tonnes_per_hour": 500},
        {"name": "deep", "place": "pit floor", "sound_power": 111, "tonnes_per_hour": 350}
      ]
    }]
  }]
}
