import ./old_module { OldModule }
import ./samples { small_night, small_site, small_site_under }

const northerly = `{"name": "northerly", "wind_from": 355, "wind_speed": 3, "swing": 12}`
const frost = `{"name": "frost", "wind_from": 0, "wind_speed": 0, "inversion": true}`

test "with no outlooks, only the forecast is predicted" {
  prospects = Prospects.predict(site.read(each(small_site, small_site_under(""))))
  expect OldModule.predict.calls.size == 5
  expect prospects.weathers == [Winds { name: "forecast", nights: [small_night()] }]
}

// The farm is due east, and hears the digger at 37 dB in a calm.
test "each direction of each outlook has its own predictions" {
  prospects = Prospects.predict(site.read(small_site_under("{northerly}, {frost}")))
  expect prospects.forecast() == small_night()
  expect prospects.weathers.map(winds => winds.name) == ["forecast", "northerly", "frost"]
  heard =
    prospects.weathers.map(winds => winds.nights.map(night => night.machines[0].modes[0].levels[0]))
  expect heard == [[37.0], [38.3, 38.2, 37.8, 37.4, 37.0, 36.6, 36.5], [40.0]]
}
