// The sites of the end-to-end cases in main.tests. They have no outlooks until a case adds some.
import ./sound { Decibels }

pub const bench_and_dumps = """
  \{
    "weather": \{"wind_from": 270, "wind_speed": 3},
    "homes": [
      \{"name": "Hillview", "east": 2200, "north": 0, "limit": 41},
      \{"name": "Old Dairy", "east": 0, "north": 1800, "limit": 40.5}
    ],
    "places": [
      \{"name": "bench", "east": 0, "north": 200, "shielding": 2},
      \{"name": "ramp", "east": 100, "north": 300, "shielding": 0},
      \{"name": "top dump", "east": 500, "north": 0, "shielding": 0},
      \{"name": "low dump", "east": -200, "north": -300, "shielding": 5}
    ],
    "diggers": [
      \{
        "name": "EX1",
        "trucks_needed": 1,
        "modes": [
          \{"name": "full", "place": "bench", "sound_power": 112, "tonnes_per_hour": 900},
          \{"name": "slow", "place": "bench", "sound_power": 108, "tonnes_per_hour": 600}
        ],
        "trucks": [
          \{
            "names": ["T1"],
            "modes": [
              \{"name": "full", "place": "ramp", "sound_power": 110,
                "tonnes_per_hour": 480, "loads_at": "bench"},
              \{"name": "slow", "place": "ramp", "sound_power": 106,
                "tonnes_per_hour": 340, "loads_at": "bench"}
            ]
          },
          \{
            "names": ["T2"],
            "modes": [
              \{"name": "full", "place": "ramp", "sound_power": 109,
                "tonnes_per_hour": 400, "loads_at": "bench"},
              \{"name": "slow", "place": "ramp", "sound_power": 105,
                "tonnes_per_hour": 290, "loads_at": "bench"}
            ]
          }
        ]
      }
    ],
    "others": [
      \{
        "name": "Dozer",
        "modes": [
          \{"name": "top dump", "place": "top dump", "sound_power": 114, "tonnes_per_hour": 250},
          \{"name": "low dump", "place": "low dump", "sound_power": 114, "tonnes_per_hour": 170}
        ]
      }
    ]
  }
  """

pub const dozer_with_gears = """
  \{
    "weather": \{"wind_from": 90, "wind_speed": 2},
    "homes": [
      \{"name": "Southgate", "east": -350, "north": -2000, "limit": 38},
      \{"name": "Creek Cottage", "east": 2000, "north": -300, "limit": 36}
    ],
    "places": [\{"name": "dump", "east": 0, "north": 0, "shielding": 0}],
    "others": [
      \{
        "name": "Dozer",
        "modes": [
          \{"name": "full", "place": "dump", "sound_power": 116, "tonnes_per_hour": 300},
          \{"name": "second gear", "place": "dump", "sound_power": 114.2, "tonnes_per_hour": 260},
          \{"name": "first gear", "place": "dump", "sound_power": 113.6, "tonnes_per_hour": 230},
          \{"name": "crawl", "place": "dump", "sound_power": 110, "tonnes_per_hour": 150}
        ]
      }
    ]
  }
  """

pub const pump_between_homes = """
  \{
    "weather": \{"wind_from": 270, "wind_speed": 3},
    "homes": [
      \{"name": "Eastleigh", "east": 1500, "north": 0, "limit": 35},
      \{"name": "Westbrook", "east": -1500, "north": 0, "limit": 35}
    ],
    "places": [
      \{"name": "west sump", "east": -400, "north": 0, "shielding": 0},
      \{"name": "east sump", "east": 400, "north": 0, "shielding": 0}
    ],
    "others": [
      \{
        "name": "Pump",
        "must_run": true,
        "modes": [
          \{"name": "west sump", "place": "west sump", "sound_power": 108, "tonnes_per_hour": 0},
          \{"name": "east sump", "place": "east sump", "sound_power": 108, "tonnes_per_hour": 0}
        ]
      },
      \{
        "name": "Dozer",
        "modes": [
          \{"name": "on", "place": "west sump", "sound_power": 100, "tonnes_per_hour": 200}
        ]
      }
    ]
  }
  """

pub const home_between_dozers = """
  \{
    "weather": \{"wind_from": 270, "wind_speed": 3},
    "homes": [
      \{"name": "Midway", "east": 0, "north": 0, "limit": 41.1},
      \{"name": "A", "east": 0, "north": 4000, "limit": 35},
      \{"name": "B", "east": 0, "north": -4200, "limit": 35},
      \{"name": "C", "east": 5000, "north": 0, "limit": 35},
      \{"name": "D", "east": -5200, "north": 0, "limit": 35},
      \{"name": "E", "east": 0, "north": 6000, "limit": 35}
    ],
    "places": [
      \{"name": "west", "east": -1500, "north": 0, "shielding": 0},
      \{"name": "east", "east": 1500, "north": 0, "shielding": 0}
    ],
    "others": [
      \{
        "name": "D1",
        "modes": [
          \{"name": "full", "place": "west", "sound_power": 112, "tonnes_per_hour": 200},
          \{"name": "slow", "place": "west", "sound_power": 108, "tonnes_per_hour": 140}
        ]
      },
      \{
        "name": "D2",
        "modes": [
          \{"name": "full", "place": "east", "sound_power": 112, "tonnes_per_hour": 210},
          \{"name": "slow", "place": "east", "sound_power": 108, "tonnes_per_hour": 150}
        ]
      }
    ]
  }
  """

pub const lone_dozer = """
  \{
    "weather": \{"wind_from": 90, "wind_speed": 3},
    "homes": [\{"name": "Hillview", "east": 1200, "north": 0, "limit": 35}],
    "places": [\{"name": "dump", "east": 0, "north": 0, "shielding": 0}],
    "others": [
      \{
        "name": "Dozer",
        "modes": [\{"name": "full", "place": "dump", "sound_power": 112, "tonnes_per_hour": 300}]
      }
    ]
  }
  """

pub const dozer_in_second_gear = """
  \{
    "weather": \{"wind_from": 270, "wind_speed": 2},
    "homes": [\{"name": "Hillview", "east": 1700, "north": 200, "limit": 39}],
    "places": [\{"name": "dump", "east": 0, "north": 0, "shielding": 0}],
    "others": [
      \{
        "name": "Dozer",
        "modes": [
          \{"name": "second gear", "place": "dump", "sound_power": 110, "tonnes_per_hour": 200},
          \{"name": "third gear", "place": "dump", "sound_power": 112, "tonnes_per_hour": 260},
          \{"name": "full", "place": "dump", "sound_power": 115, "tonnes_per_hour": 300}
        ]
      }
    ]
  }
  """

pub const pump_and_dozer = """
  \{
    "weather": \{"wind_from": 0, "wind_speed": 1},
    "homes": [
      \{"name": "Eastleigh", "east": 1500, "north": 0, "limit": 37},
      \{"name": "Westbrook", "east": -1900, "north": 0, "limit": 37}
    ],
    "places": [
      \{"name": "east sump", "east": 400, "north": 0, "shielding": 0},
      \{"name": "west sump", "east": -500, "north": 0, "shielding": 0},
      \{"name": "dump", "east": 300, "north": 100, "shielding": 0}
    ],
    "others": [
      \{
        "name": "Pump",
        "must_run": true,
        "modes": [
          \{"name": "east sump", "place": "east sump", "sound_power": 106, "tonnes_per_hour": 0},
          \{"name": "west sump", "place": "west sump", "sound_power": 106, "tonnes_per_hour": 0}
        ]
      },
      \{
        "name": "Dozer",
        "modes": [
          \{"name": "full", "place": "dump", "sound_power": 108, "tonnes_per_hour": 240},
          \{"name": "first gear", "place": "dump", "sound_power": 104, "tonnes_per_hour": 150}
        ]
      }
    ]
  }
  """

// Eight homes in a row, near a pump that must run. Only the fourth has a limit that allows it.
pub fn creek_road() -> Text {
  homes = List.filled_by(8, at => {
    """
      \{"name": "{at + 1} Creek Road", "east": {900 + 40 * at}, "north": {100 * at},
        "limit": {if at == 3 { 45 } else { 30 }}}
      """
  })

  """
    \{
      "weather": \{"wind_from": 270, "wind_speed": 2},
      "homes": [{homes.join(", ")}],
      "places": [\{"name": "sump", "east": 0, "north": 0, "shielding": 0}],
      "others": [
        \{
          "name": "Pump",
          "must_run": true,
          "modes": [\{"name": "on", "place": "sump", "sound_power": 104, "tonnes_per_hour": 0}]
        },
        \{
          "name": "Dozer",
          "modes": [\{"name": "full", "place": "sump", "sound_power": 112, "tonnes_per_hour": 240}]
        }
      ]
    }
    """
}

// They're equally loud, and the limit allows exactly ten of them.
pub fn eleven_drills() -> Text {
  tonnes = [110, 120, 130, 140, 150, 90, 160, 170, 180, 190, 200]
  drills = List.filled_by(tonnes.size, at => {
    """
      \{"name": "Drill {at + 1}", "modes": [
        \{"name": "on", "place": "pad", "sound_power": 96, "tonnes_per_hour": {tonnes[at]}}
      ]}
      """
  })

  """
    \{
      "weather": \{"wind_from": 0, "wind_speed": 0},
      "homes": [\{"name": "Farm", "east": 1000, "north": 0, "limit": 35}],
      "places": [\{"name": "pad", "east": 0, "north": 0, "shielding": 0}],
      "others": [{drills.join(", ")}]
    }
    """
}

// A digger that works on the top bench or the pit floor, and three trucks with a road for each.
pub fn bench_or_floor(
  limit: Int = 40,
  trucks_needed: Int = 3,
  bench_tonnes: Int = 1300,
  floor_tonnes: Int = 1000,
  has_loads_at: Bool = true,  // for the low road
  others: [Text] = [],
) -> Text {
  loads_at = if has_loads_at { `, "loads_at": "pit floor"` } else { "" }
  """
    \{
      "weather": \{"wind_from": 270, "wind_speed": 2},
      "homes": [\{"name": "Hillview", "east": 1700, "north": 200, "limit": {limit}}],
      "places": [
        \{"name": "top bench", "east": 300, "north": 0, "shielding": 0},
        \{"name": "pit floor", "east": -100, "north": 0, "shielding": 7},
        \{"name": "top road", "east": 500, "north": 100, "shielding": 0},
        \{"name": "low road", "east": 0, "north": 100, "shielding": 4}
      ],
      "diggers": [\{
        "name": "EX1",
        "trucks_needed": {trucks_needed},
        "modes": [
          \{"name": "top bench", "place": "top bench", "sound_power": 112,
            "tonnes_per_hour": {bench_tonnes}},
          \{"name": "pit floor", "place": "pit floor", "sound_power": 112,
            "tonnes_per_hour": {floor_tonnes}}
        ],
        "trucks": [\{
          "names": ["T1", "T2", "T3"],
          "modes": [
            \{"name": "top road", "place": "top road", "sound_power": 111,
              "tonnes_per_hour": 450, "loads_at": "top bench"},
            \{"name": "low road", "place": "low road", "sound_power": 110,
              "tonnes_per_hour": 320{loads_at}}
          ]
        }]
      }],
      "others": [{others.join(", ")}]
    }
    """
}

// Continues a JSON list that already has an item.
fn more_items(items: [Text]) -> Text { items.map(item => ", {item}").join("") }

// Its two homes have these limits, and the `others` follow its dozer.
pub fn two_diggers(hillview: Int = 41, creek_cottage: Int = 40, others: [Text] = []) -> Text {
  """
    \{
      "weather": \{"wind_from": 270, "wind_speed": 2},
      "homes": [
        \{"name": "Hillview", "east": 1800, "north": 400, "limit": {hillview}},
        \{"name": "Creek Cottage", "east": 600, "north": -1500, "limit": {creek_cottage}}
      ],
      "places": [
        \{"name": "bench", "east": 200, "north": 300},
        \{"name": "cut", "east": -300, "north": -100, "shielding": 3},
        \{"name": "dump", "east": 500, "north": 0},
        \{"name": "sump", "east": 0, "north": 0, "shielding": 10}
      ],
      "diggers": [
        \{
          "name": "EX1",
          "trucks_needed": 1,
          "modes": [
            \{"name": "full", "place": "bench", "sound_power": 112, "tonnes_per_hour": 1000},
            \{"name": "slow", "place": "bench", "sound_power": 109, "tonnes_per_hour": 700}
          ],
          "trucks": [
            \{
              "names": ["T1"],
              "modes": [
                \{"name": "full", "place": "bench", "sound_power": 112, "tonnes_per_hour": 500},
                \{"name": "slow", "place": "bench", "sound_power": 108, "tonnes_per_hour": 360}
              ]
            },
            \{
              "names": ["T2"],
              "modes": [
                \{"name": "full", "place": "bench", "sound_power": 111, "tonnes_per_hour": 420},
                \{"name": "slow", "place": "bench", "sound_power": 107.5, "tonnes_per_hour": 310}
              ]
            }
          ]
        },
        \{
          "name": "Loader",
          "trucks_needed": 1,
          "modes": [
            \{"name": "full", "place": "cut", "sound_power": 110, "tonnes_per_hour": 400},
            \{"name": "slow", "place": "cut", "sound_power": 107, "tonnes_per_hour": 290}
          ],
          "trucks": [
            \{
              "names": ["T3"],
              "modes": [
                \{"name": "full", "place": "cut", "sound_power": 111, "tonnes_per_hour": 380},
                \{"name": "slow", "place": "cut", "sound_power": 107, "tonnes_per_hour": 270}
              ]
            }
          ]
        }
      ],
      "others": [
        \{
          "name": "Dozer",
          "modes": [
            \{"name": "full", "place": "dump", "sound_power": 114, "tonnes_per_hour": 240},
            \{"name": "first gear", "place": "dump", "sound_power": 108, "tonnes_per_hour": 150}
          ]
        }
        {more_items(others)}
      ]
    }
    """
}

pub fn two_diggers_and_pump(hillview: Int = 41, creek_cottage: Int = 40) -> Text {
  mode = `{"name": "on", "place": "sump", "sound_power": 102, "tonnes_per_hour": 0}`
  pump = `{"name": "Pump", "must_run": true, "modes": [` + mode + `]}`
  two_diggers(hillview, creek_cottage, [pump])
}

// Each truck's name, its sound power at full speed, and its tonnes at three speeds on three roads.
const fleet: List<(Text, Decibels, List<Int>)> = [
  ("T0", 113.3, [348, 303, 258, 331, 288, 245, 313, 272, 232]),
  ("T1", 114.5, [326, 284, 241, 310, 269, 229, 293, 255, 217]),
  ("T2", 113.9, [307, 267, 227, 292, 254, 216, 276, 240, 204]),
  ("T3", 113.0, [370, 322, 274, 352, 306, 260, 333, 290, 246]),
  ("T4", 112.8, [311, 271, 230, 295, 257, 219, 280, 244, 207]),
  ("T5", 113.2, [366, 318, 271, 348, 302, 257, 329, 287, 244]),
  ("T6", 112.2, [353, 307, 261, 335, 292, 248, 318, 276, 235]),
  ("T7", 112.1, [318, 277, 235, 302, 263, 224, 286, 249, 212]),
  ("T8", 111.4, [382, 332, 283, 363, 316, 269, 344, 299, 254]),
  ("T9", 112.0, [335, 291, 248, 318, 277, 236, 302, 262, 223]),
]

// `last_speed` is how it spells the speed of its last mode.
fn fleet_truck(name: Str, power: Decibels, tonnes: [Int], last_speed: Str = "slow") -> Text {
  modes = List.filled_by(tonnes.size, at => {
    speed = if at == tonnes.size - 1 { last_speed } else { ["full", "steady", "slow"][at % 3] }
    """
      \{"name": "{speed} on road {at / 3}", "place": "road {at / 3}", "loads_at": "face",
        "sound_power": {power - Decibels(2 * (at % 3))}, "tonnes_per_hour": {tonnes[at]}}
      """
  })

  "\{\"names\": [\"{name}\"], \"modes\": [{modes.join(", ")}]}"
}

fn fleet_trucks() -> List<Text> {
  fleet.map(((name, power, tonnes)) => fleet_truck(name, power, tonnes))
}

// A digger that needs ten of these trucks. With no slack, the limits only just let the fleet go
// slowly on road 2. The last three lists are added to the site's own.
fn fleet_site(
  trucks: [Text],
  slack: Decibels = 0,
  homes: [Text] = [],
  places: [Text] = [],
  others: [Text] = [],
) -> Text {
  """
    \{
      "weather": \{"wind_from": 270, "wind_speed": 3, "inversion": false},
      "homes": [
        \{"name": "H0", "east": -247.43509436424478, "north": 2487.7250398862325,
          "limit": {34.4 + slack}},
        \{"name": "H1", "east": -1294.9941252135322, "north": -2138.455100221288,
          "limit": {33.4 + slack}},
        \{"name": "H2", "east": 577.0148152204986, "north": 2432.499517577764,
          "limit": {35.0 + slack}},
        \{"name": "H3", "east": -2243.031305657998, "north": -1103.9975370616446,
          "limit": {32.7 + slack}},
        \{"name": "H4", "east": 1904.389171959506, "north": -1619.66103914473,
          "limit": {35.7 + slack}},
        \{"name": "H5", "east": 6.532124174551477, "north": 2499.9914662561887,
          "limit": {34.6 + slack}},
        \{"name": "H6", "east": -2476.0521537722216, "north": -345.2038988770874,
          "limit": {32.4 + slack}},
        \{"name": "H7", "east": 2191.4185487711443, "north": 1203.1977161305504,
          "limit": {36.0 + slack}}
        {more_items(homes)}
      ],
      "places": [
        \{"name": "face", "east": 0, "north": 0, "shielding": 5},
        \{"name": "road 0", "east": -619, "north": -2, "shielding": 2},
        \{"name": "road 1", "east": 89, "north": 98, "shielding": 3},
        \{"name": "road 2", "east": -452, "north": 14, "shielding": 2}
        {more_items(places)}
      ],
      "diggers": [\{
        "name": "EX1",
        "trucks_needed": 10,
        "modes": [\{"name": "full", "place": "face", "sound_power": 113, "tonnes_per_hour": 4000}],
        "trucks": [{trucks.join(", ")}]
      }],
      "others": [{others.join(", ")}]
    }
    """
}

pub fn ten_trucks() -> Text { fleet_site(fleet_trucks()) }

// The spare is 3 dB quieter than T0.
pub fn ten_trucks_and_spare() -> Text {
  fleet_site(fleet_trucks() + [fleet_truck("Spare", 110.3, fleet[0].2)])
}

// Every other truck has "Slow on road 2" for "slow on road 2".
pub fn ten_trucks_in_mixed_case() -> Text {
  trucks = List.filled_by(fleet.size, at => {
    (name, power, tonnes) = fleet[at]
    fleet_truck(name, power, tonnes, last_speed: if at % 2 == 0 { "slow" } else { "Slow" })
  })

  fleet_site(trucks)
}

// The ten trucks with 2 dB to spare, and two pumps that must run and are too loud together. Each
// has a mode for each of these places.
pub fn ten_trucks_and_pumps(weirs: [Str]) -> Text {
  home = `{"name": "Weir House", "east": 0, "north": -6000, "limit": 40}`
  places = [("weir", -5500), ("upper weir", -5460)]
    .filter(((name, _)) => weirs.has(name))
    .map(((name, north)) => "\{\"name\": \"{name}\", \"east\": 0, \"north\": {north}}")
  modes = weirs.map(name => {
    "\{\"name\": \"{name}\", \"place\": \"{name}\", \"sound_power\": 102, \"tonnes_per_hour\": 0}"
  })

  pumps = [1, 2].map(number => {
    "\{\"name\": \"Pump {number}\", \"must_run\": true, \"modes\": [{modes.join(", ")}]}"
  })

  fleet_site(fleet_trucks(), slack: 2, homes: [home], places, others: pumps)
}
