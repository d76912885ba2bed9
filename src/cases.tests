// The sites of the end-to-end cases in main.tests. They have no outlooks until a case adds some.

pub const bench_and_dumps = """
  \{
    "weather": \{"wind_from": 270, "wind_speed": 3},
    "homes": [
      \{"name": "Hillview", "east": 2200, "north": 0, "limit": 41},
      \{"name": "Old Dairy", "east": 0, "north": 1800, "limit": 40.5}
    ],
    "places": [
      \{"name": "bench", "east": 0, "north": 200, "shielding": 2},
      \{"name": "ramp", "east": 100, "north": 300, "shielding": 0},
      \{"name": "top dump", "east": 500, "north": 0, "shielding": 0},
      \{"name": "low dump", "east": -200, "north": -300, "shielding": 5}
    ],
    "diggers": [
      \{
        "name": "EX1",
        "trucks_needed": 1,
        "modes": [
          \{"name": "full", "place": "bench", "sound_power": 112, "tonnes_per_hour": 900},
          \{"name": "slow", "place": "bench", "sound_power": 108, "tonnes_per_hour": 600}
        ],
        "trucks": [
          \{
            "names": ["T1"],
            "modes": [
              \{"name": "full", "place": "ramp", "sound_power": 110,
                "tonnes_per_hour": 480, "loads_at": "bench"},
              \{"name": "slow", "place": "ramp", "sound_power": 106,
                "tonnes_per_hour": 340, "loads_at": "bench"}
            ]
          },
          \{
            "names": ["T2"],
            "modes": [
              \{"name": "full", "place": "ramp", "sound_power": 109,
                "tonnes_per_hour": 400, "loads_at": "bench"},
              \{"name": "slow", "place": "ramp", "sound_power": 105,
                "tonnes_per_hour": 290, "loads_at": "bench"}
            ]
          }
        ]
      }
    ],
    "others": [
      \{
        "name": "Dozer",
        "modes": [
          \{"name": "top dump", "place": "top dump", "sound_power": 114, "tonnes_per_hour": 250},
          \{"name": "low dump", "place": "low dump", "sound_power": 114, "tonnes_per_hour": 170}
        ]
      }
    ]
  }
  """

pub const dozer_with_gears = """
  \{
    "weather": \{"wind_from": 90, "wind_speed": 2},
    "homes": [
      \{"name": "Southgate", "east": -350, "north": -2000, "limit": 38},
      \{"name": "Creek Cottage", "east": 2000, "north": -300, "limit": 36}
    ],
    "places": [\{"name": "dump", "east": 0, "north": 0, "shielding": 0}],
    "others": [
      \{
        "name": "Dozer",
        "modes": [
          \{"name": "full", "place": "dump", "sound_power": 116, "tonnes_per_hour": 300},
          \{"name": "second gear", "place": "dump", "sound_power": 114.2, "tonnes_per_hour": 260},
          \{"name": "first gear", "place": "dump", "sound_power": 113.6, "tonnes_per_hour": 230},
          \{"name": "crawl", "place": "dump", "sound_power": 110, "tonnes_per_hour": 150}
        ]
      }
    ]
  }
  """

pub const pump_between_homes = """
  \{
    "weather": \{"wind_from": 270, "wind_speed": 3},
    "homes": [
      \{"name": "Eastleigh", "east": 1500, "north": 0, "limit": 35},
      \{"name": "Westbrook", "east": -1500, "north": 0, "limit": 35}
    ],
    "places": [
      \{"name": "west sump", "east": -400, "north": 0, "shielding": 0},
      \{"name": "east sump", "east": 400, "north": 0, "shielding": 0}
    ],
    "others": [
      \{
        "name": "Pump",
        "must_run": true,
        "modes": [
          \{"name": "west sump", "place": "west sump", "sound_power": 108, "tonnes_per_hour": 0},
          \{"name": "east sump", "place": "east sump", "sound_power": 108, "tonnes_per_hour": 0}
        ]
      },
      \{
        "name": "Dozer",
        "modes": [
          \{"name": "on", "place": "west sump", "sound_power": 100, "tonnes_per_hour": 200}
        ]
      }
    ]
  }
  """

pub const home_between_dozers = """
  \{
    "weather": \{"wind_from": 270, "wind_speed": 3},
    "homes": [
      \{"name": "Midway", "east": 0, "north": 0, "limit": 41.1},
      \{"name": "A", "east": 0, "north": 4000, "limit": 35},
      \{"name": "B", "east": 0, "north": -4200, "limit": 35},
      \{"name": "C", "east": 5000, "north": 0, "limit": 35},
      \{"name": "D", "east": -5200, "north": 0, "limit": 35},
      \{"name": "E", "east": 0, "north": 6000, "limit": 35}
    ],
    "places": [
      \{"name": "west", "east": -1500, "north": 0, "shielding": 0},
      \{"name": "east", "east": 1500, "north": 0, "shielding": 0}
    ],
    "others": [
      \{
        "name": "D1",
        "modes": [
          \{"name": "full", "place": "west", "sound_power": 112, "tonnes_per_hour": 200},
          \{"name": "slow", "place": "west", "sound_power": 108, "tonnes_per_hour": 140}
        ]
      },
      \{
        "name": "D2",
        "modes": [
          \{"name": "full", "place": "east", "sound_power": 112, "tonnes_per_hour": 210},
          \{"name": "slow", "place": "east", "sound_power": 108, "tonnes_per_hour": 150}
        ]
      }
    ]
  }
  """

pub const lone_dozer = """
  \{
    "weather": \{"wind_from": 90, "wind_speed": 3},
    "homes": [\{"name": "Hillview", "east": 1200, "north": 0, "limit": 35}],
    "places": [\{"name": "dump", "east": 0, "north": 0, "shielding": 0}],
    "others": [
      \{
        "name": "Dozer",
        "modes": [\{"name": "full", "place": "dump", "sound_power": 112, "tonnes_per_hour": 300}]
      }
    ]
  }
  """

pub const two_diggers = """
  \{
    "weather": \{"wind_from": 270, "wind_speed": 2},
    "homes": [
      \{"name": "Hillview", "east": 1800, "north": 400, "limit": 41},
      \{"name": "Creek Cottage", "east": 600, "north": -1500, "limit": 40}
    ],
    "places": [
      \{"name": "bench", "east": 200, "north": 300},
      \{"name": "cut", "east": -300, "north": -100, "shielding": 3},
      \{"name": "dump", "east": 500, "north": 0},
      \{"name": "sump", "east": 0, "north": 0, "shielding": 10}
    ],
    "diggers": [
      \{
        "name": "EX1",
        "trucks_needed": 1,
        "modes": [
          \{"name": "full", "place": "bench", "sound_power": 112, "tonnes_per_hour": 1000},
          \{"name": "slow", "place": "bench", "sound_power": 109, "tonnes_per_hour": 700}
        ],
        "trucks": [
          \{
            "names": ["T1"],
            "modes": [
              \{"name": "full", "place": "bench", "sound_power": 112, "tonnes_per_hour": 500},
              \{"name": "slow", "place": "bench", "sound_power": 108, "tonnes_per_hour": 360}
            ]
          },
          \{
            "names": ["T2"],
            "modes": [
              \{"name": "full", "place": "bench", "sound_power": 111, "tonnes_per_hour": 420},
              \{"name": "slow", "place": "bench", "sound_power": 107.5, "tonnes_per_hour": 310}
            ]
          }
        ]
      },
      \{
        "name": "Loader",
        "trucks_needed": 1,
        "modes": [
          \{"name": "full", "place": "cut", "sound_power": 110, "tonnes_per_hour": 400},
          \{"name": "slow", "place": "cut", "sound_power": 107, "tonnes_per_hour": 290}
        ],
        "trucks": [
          \{
            "names": ["T3"],
            "modes": [
              \{"name": "full", "place": "cut", "sound_power": 111, "tonnes_per_hour": 380},
              \{"name": "slow", "place": "cut", "sound_power": 107, "tonnes_per_hour": 270}
            ]
          }
        ]
      }
    ],
    "others": [
      \{
        "name": "Dozer",
        "modes": [
          \{"name": "full", "place": "dump", "sound_power": 114, "tonnes_per_hour": 240},
          \{"name": "first gear", "place": "dump", "sound_power": 108, "tonnes_per_hour": 150}
        ]
      }
    ]
  }
  """

// The same mine with a pump that must run, and these limits at its two homes.
pub fn two_diggers_and_pump(hillview: Int = 41, creek_cottage: Int = 40) -> Text {
  mode = `{"name": "on", "place": "sump", "sound_power": 102, "tonnes_per_hour": 0}`
  pump = `{"name": "Pump", "must_run": true, "modes": [` + mode + `]}`
  two_diggers
    .replace(`400, "limit": 41`, "400, \"limit\": {hillview}")
    .replace(`-1500, "limit": 40`, "-1500, \"limit\": {creek_cottage}")
    .replace("\n  ]\n}", ", {pump}]}")
}
