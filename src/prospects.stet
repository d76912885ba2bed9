// All that the night may bring: the same mine in each wind of each weather.
import ./night { Night }
import ./roster
import ./rulebook
import ./site { Outlook, Site }

// One weather, with a Night for each direction that it covers.
pub data Winds { name: Text, nights: List<Night> } where nights.size > 0

// The forecast comes first.
pub data Prospects { weathers: List<Winds> }
  where weathers.size > 0 and every winds in weathers {
    every night in winds.nights { night.is_same_mine(weathers[0].nights[0]) }
  }

pub fn Prospects.forecast(self) -> read Night { @weathers[0].nights[0] }

pub spec fn Prospects.every_night(self) -> [Night] { @weathers.flat_map(winds => winds.nights) }

pub fn Prospects.nights(self) -> List<Night> {
  claim result == @every_night()
  claim rulebook.is_one_mine(result) and result[0] == @forecast()

  proof @lists_each_night()
  @weathers.flat_map(winds => winds.nights)
}

pub proof fn Prospects.lists_each_night(self) {
  claim rulebook.is_one_mine(@every_night()) and @every_night()[0] == @forecast()
  claim every winds in @weathers {
    every night in winds.nights { @every_night().has(night) }
  }

  flattens(@weathers, @forecast())
}

proof fn flattens(weathers: [Winds], forecast: Night) {
  require every winds in weathers {
    every night in winds.nights { night.is_same_mine(forecast) }
  }

  spec all = weathers.flat_map(winds => winds.nights)
  claim if weathers.size > 0 { all.size > 0 and all[0] == weathers[0].nights[0] }
  claim every night in all { night.is_same_mine(forecast) }
  claim every winds in weathers {
    every night in winds.nights { all.has(night) }
  }

  if weathers.size > 0 { flattens(weathers[..weathers.size - 1], forecast) }
}

pub fn Prospects.has_outlooks(self) -> Bool { @weathers.size > 1 }

pub fn Prospects.predict(mine: Site) -> Prospects {
  claim if succeeds { roster.are_prospects_at(result, mine) }

  outlooks = mine.weathers()
  weathers = outlooks.map(outlook => predict_winds(mine, outlook))
  prove roster.are_winds_of(weathers[0], mine, outlooks[0])
  prove weathers[0].nights.size == 1
  prove roster.is_night_at(weathers[0].nights[0], mine, outlooks[0].wind_after(0))
  prove roster.is_night_at(weathers[0].nights[0], mine, mine.weather)
  prove every at, outlook in mine.outlooks { roster.are_winds_of(weathers[1 + at], mine, outlook) }
  Prospects { weathers }
}

fn predict_winds(mine: Site, outlook: Outlook) -> Winds {
  claim if succeeds { roster.are_winds_of(result, mine, outlook) }

  Winds { name: outlook.name, nights: outlook.winds().map(wind => Night.predict(mine, wind)) }
}
