{
  "weather": {"wind_from": 270, "wind_speed": 3, "inversion": false},
  "outlooks": [
    {"name": "backing", "wind_from": 255, "wind_speed": 3, "swing": 15},
    {"name": "inversion", "wind_from": 270, "wind_speed": 3, "inversion": true},
    {"name": "southerly change", "wind_from": 190, "wind_speed": 2, "swing": 20}
  ],
  "homes": [
    {"name": "Hillview", "east": 2300, "north": 500, "limit": 41},
    {"name": "Creek Cottage", "east": 1900, "north": -1100, "limit": 40},
    {"name": "12 Station St", "east": 2900, "north": -200, "limit": 38},
    {"name": "Old Dairy", "east": 1300, "north": 1900, "limit": 39},
    {"name": "School House", "east": 3100, "north": 700, "limit": 38},
    {"name": "Westbrook", "east": -1800, "north": 300, "limit": 38}
  ],
  "places": [
    {"name": "north bench", "east": 300, "north": 600, "shielding": 0},
    {"name": "north floor", "east": 200, "north": 500, "shielding": 7},
    {"name": "south bench", "east": 400, "north": -500, "shielding": 1},
    {"name": "west cut", "east": -600, "north": 0, "shielding": 5},
    {"name": "east ramp", "east": 600, "north": 400, "shielding": 0},
    {"name": "west ramp", "east": -200, "north": 400, "shielding": 4},
    {"name": "south road", "east": 500, "north": -300, "shielding": 1},
    {"name": "top dump", "east": 700, "north": 100, "shielding": 0},
    {"name": "low dump", "east": -300, "north": -200, "shielding": 6},
    {"name": "sump", "east": 0, "north": 0, "shielding": 10}
  ],
  "diggers": [
    {
      "name": "EX1",
      "trucks_needed": 2,
      "modes": [
        {"name": "north bench", "place": "north bench", "sound_power": 114, "tonnes_per_hour": 1800},
        {"name": "north bench, slow", "place": "north bench", "sound_power": 111, "tonnes_per_hour": 1300},
        {"name": "north floor", "place": "north floor", "sound_power": 114, "tonnes_per_hour": 1400}
      ],
      "trucks": [{
        "names": ["T1", "T2", "T3", "T4"],
        "modes": [
          {"name": "east ramp", "place": "east ramp", "loads_at": "north bench", "sound_power": 113, "tonnes_per_hour": 450},
          {"name": "east ramp, slow", "place": "east ramp", "loads_at": "north bench", "sound_power": 109, "tonnes_per_hour": 330},
          {"name": "west ramp", "place": "west ramp", "loads_at": "north floor", "sound_power": 113, "tonnes_per_hour": 350},
          {"name": "west ramp, slow", "place": "west ramp", "loads_at": "north floor", "sound_power": 109, "tonnes_per_hour": 260}
        ]
      }]
    },
    {
      "name": "EX2",
      "trucks_needed": 2,
      "modes": [
        {"name": "south bench", "place": "south bench", "sound_power": 112, "tonnes_per_hour": 1200},
        {"name": "south bench, slow", "place": "south bench", "sound_power": 109, "tonnes_per_hour": 900}
      ],
      "trucks": [{
        "names": ["T5", "T6", "T7"],
        "modes": [
          {"name": "south road", "place": "south road", "loads_at": "south bench", "sound_power": 113, "tonnes_per_hour": 400},
          {"name": "south road, slow", "place": "south road", "loads_at": "south bench", "sound_power": 108, "tonnes_per_hour": 300}
        ]
      }]
    },
    {
      "name": "Loader",
      "trucks_needed": 1,
      "modes": [
        {"name": "west cut", "place": "west cut", "sound_power": 110, "tonnes_per_hour": 700},
        {"name": "west cut, slow", "place": "west cut", "sound_power": 107, "tonnes_per_hour": 500}
      ],
      "trucks": [{
        "names": ["T8", "T9"],
        "modes": [
          {"name": "west cut", "place": "west cut", "sound_power": 112, "tonnes_per_hour": 350},
          {"name": "west cut, slow", "place": "west cut", "sound_power": 108, "tonnes_per_hour": 250}
        ]
      }]
    }
  ],
  "others": [
    {
      "name": "Dozer",
      "modes": [
        {"name": "top dump", "place": "top dump", "sound_power": 115, "tonnes_per_hour": 300},
        {"name": "top dump, first gear", "place": "top dump", "sound_power": 109, "tonnes_per_hour": 200},
        {"name": "low dump", "place": "low dump", "sound_power": 115, "tonnes_per_hour": 220}
      ]
    },
    {
      "name": "Pump",
      "must_run": true,
      "modes": [
        {"name": "on", "place": "sump", "sound_power": 102, "tonnes_per_hour": 0}
      ]
    }
  ]
}
