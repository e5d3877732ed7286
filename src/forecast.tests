import ./calendar { Hour }
import ./fruit { Kind, Points }
import ./layout { Slot, Weather }
import ./setups { Outfit, Pittance, fitted_out, game_with, installed, morning_of, pass_hours }

test "the forecast comes true if nothing is moved" (ripeness: [Points; 4], start: Hour) {
  peaches: List<(Slot, Points)> = [
    (0, ripeness[0]),
    (5, ripeness[1]),
    (9, ripeness[2]),
    (16, ripeness[3]),
  ]
  var played = game_with(peaches, [(1, 1), (3, 2)], passing_days: [0, 2, 4])
  _ = pass_hours(edit played, start)
  forecast = Forecast(played)
  for morning in forecast.mornings {
    played = morning_of(played, played.day + 1)
    expect played.day == morning.day and played.stall.shelves == morning.shelves
  }

  expect forecast.outlooks.map(((_, seen)) => seen != :on_track)
    == played.visits.map(visit => visit.is_disappointment())
}

test "each day ripens the fruit in its own weather" {
  var played = game_with([], [], weather: [14, 32, 20, 14])
  played.buy(:lemon, 4)
  green = played.stall.shelves[4]?.points() else panic("the lemon is missing")
  today = each(0..3)
  played = morning_of(played, today)

  // A lemon gains 2.9 points in a day at 14°, 15.4 at 32° and 6 at 20°.
  ripeness = Forecast(played).mornings.filter_map(morning => morning.shelves[4]?.points())
  expect ripeness[..4 - today].map(points => points - green) == [2, 18, 24, 27][today..]
}

test "the forecast comes true from any hour of the season, in any weather" (
  weather: [Weather; calendar.season_days],
  today: Day,
  hour: Hour,
  kinds: [Kind; 4],
) {
  var played = game_with([], [], List.filled_by(calendar.season_days, day => Day(day)), weather)
  _ = pass_hours(edit played, today * 24 + hour)
  played.buy(:peach, 4)
  for index, slot in [0, 14, 15, 20] { played.buy(kinds[index], slot) }

  mornings = Forecast(played).mornings
  expect mornings.size == min(6, 27 - today)
  for morning in mornings {
    played = morning_of(played, played.day + 1)
    expect played.day == morning.day and played.stall.shelves == morning.shelves
  }
}

test "the forecast comes true all week while fittings go off, and sales bring them back on" (
  seed: Int,
  outfit: Outfit,
  cash: Pittance,
  hours: u8,
  kinds: [Kind; 5],
) {
  var opening = Game(seed)
  for index, slot in [0, 9, 11, 14, 16] { opening.buy(kinds[index], slot) }
  var played = fitted_out(opening, installed(outfit), cash)

  // Goodwill lasts until Thursday, even if nobody is served.
  _ = pass_hours(edit played, hours % 96)
  (forecast, served) = (Forecast(played), played.visits.size)
  for morning in forecast.mornings.filter(morning => morning.day <= 7) {
    played = morning_of(played, morning.day)
    if played.ending is none { expect played.stall.shelves == morning.shelves }
  }

  for turn, visit in played.visits[served..] {
    expect (forecast.outlooks[turn].1 != :on_track) == visit.is_disappointment()
  }
}

test "the forecast stops at the end of the season" {
  played = morning_of(game_with([], []), 25)
  expect Forecast(played).mornings.map(morning => morning.day) == [26, 27]
}
