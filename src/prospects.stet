// All that the night may bring: the same mine in each wind of each weather.
import ./night { Night }
import ./roster
import ./site { Outlook, Site }

// One weather, with a Night for each direction that it covers.
pub data Winds { name: Text, nights: List<Night> } where nights.size > 0

// The forecast comes first.
pub data Prospects { weathers: List<Winds> }
  where weathers.size > 0 and every winds in weathers {
    every night in winds.nights { night.is_same_mine(weathers[0].nights[0]) }
  }

pub fn Prospects.forecast(self) -> read Night { @weathers[0].nights[0] }

pub spec fn Prospects.every_night(self) -> [Night] { @weathers.flat_map(winds => winds.nights) }

pub fn Prospects.nights(self) -> List<Night> {
  claim result == @every_night()

  @weathers.flat_map(winds => winds.nights)
}

pub fn Prospects.has_outlooks(self) -> Bool { @weathers.size > 1 }

pub fn Prospects.predict(mine: Site) -> Prospects {
  claim if succeeds { roster.are_prospects_at(result, mine) }

  Prospects { weathers: mine.weathers().map(outlook => predict_winds(mine, outlook)) }
}

fn predict_winds(mine: Site, outlook: Outlook) -> Winds {
  claim if succeeds { roster.are_winds_of(result, mine, outlook) }

  Winds { name: outlook.name, nights: outlook.winds().map(wind => Night.predict(mine, wind)) }
}
