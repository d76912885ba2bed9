// Inputs that several modules' tests share.
import ./advice { Advice }
import ./effort { Effort }
import ./night { Night }
import ./old_plan
import ./prospects { Prospects, Winds }
import ./site

// A digger with two trucks, and a pump, 1 km west of a farm on a calm night.
pub const small_site = """
  \{
    "weather": \{"wind_from": 270, "wind_speed": 0},
    "homes": [\{"name": "Farm", "east": 1000, "north": 0, "limit": 40}],
    "places": [
      \{"name": "top", "east": 0, "north": 0},
      \{"name": "floor", "east": 0, "north": 0, "shielding": 6},
      \{"name": "ramp", "east": 0, "north": 0, "shielding": 3}
    ],
    "diggers": [\{
      "name": "EX1",
      "trucks_needed": 2,
      "modes": [
        \{"name": "full", "place": "top", "sound_power": 108, "tonnes_per_hour": 1000},
        \{"name": "deep", "place": "floor", "sound_power": 108, "tonnes_per_hour": 700}
      ],
      "trucks": [\{
        "names": ["T1", "T2"],
        "modes": [
          \{"name": "fast", "place": "top", "sound_power": 109, "tonnes_per_hour": 500},
          \{"name": "low", "place": "ramp", "loads_at": "floor", "sound_power": 107,
            "tonnes_per_hour": 400}
        ]
      }]
    }],
    "others": [\{
      "name": "Pump",
      "must_run": true,
      "modes": [\{"name": "on", "place": "floor", "sound_power": 96, "tonnes_per_hour": 0}]
    }]
  }
  """

pub fn small_site_with(before: Str, after: Str) -> Text {
  require small_site.contains(before)

  small_site.replace(before, after)
}

pub fn forecast_of(source: Str) -> Night {
  mine = site.read(source)
  Night.predict(mine, mine.weather)
}

// The machines are EX1, T1, T2 and Pump. In their usual modes, the farm hears 37, 38, 38 and 19 dB.
pub fn small_night(limit: Str = "40") -> Night {
  forecast_of(small_site_with(`"limit": 40`, `"limit": ` + limit))
}

// `outlooks` is the inside of a JSON list.
pub fn small_site_under(outlooks: Str) -> Text { with_outlooks(small_site, [outlooks]) }

pub fn with_outlooks(source: Str, outlooks: [Str]) -> Text {
  fields = source.strip_prefix("\{") else panic("a site is a JSON object")
  "\{\"outlooks\": [{outlooks.join(", ")}], {fields}"
}

// A night with no outlooks.
pub fn only(night: Night) -> Prospects {
  Prospects { weathers: [Winds { name: "forecast", nights: [night] }] }
}

// So little that the search often misses the best plan, even in a small mine.
pub const feeble = Effort { lineups: 1, partial_plans: 1, moves: 0 }

// The advice that main would give, which has the old module's own plan.
pub fn advice_for(prospects: Prospects, effort: Effort = Effort {}) -> Advice {
  Advice.new(prospects, old_plan.loudest_first(prospects.forecast()), effort)
}
