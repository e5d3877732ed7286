import ./setups { fitted_out, game_with, pass_hours, wanting }
import ./season { PasserBy }

test "a season opens with 7 goodwill, and five pieces paid for out of $40" (seed: Int) {
  game = Game(seed)
  pieces = game.stall.shelves.filter_map(held => held)
  expect pieces.size == 5 and game.stall.cash == 40 - pieces.sum(piece => Int(piece.kind.cost))
  expect (game.day, game.hour, game.goodwill) == (0, 0, 7)
}

test "a week's orders are posted on its Sunday, and no sooner" {
  var game = game_with([], [(6, 1), (7, 1), (13, 1), (14, 1)])
  expect game.open_orders().map(order => order.day) == [6]
  _ = pass_hours(edit game, 7 * 24 - 1)
  expect game.open_orders().is_empty()
  _ = pass_hours(edit game, 1)
  expect game.open_orders().map(order => order.day) == [7, 13]
}

test "the wholesaler's fruit is green" (seed: Int, kind: Kind) {
  var game = Game(seed)
  game.buy(kind, 0)
  expect game.stall.shelves[0]?.stage() == :green
}

test "a refused purchase doesn't change the fruit that the wholesaler brings next" {
  var careful = Game(7), fumbling = Game(7)
  expect fumbling.buy(:lemon, 4) fails :slot_taken
  careful.buy(:lemon, 0)
  fumbling.buy(:lemon, 0)
  expect fumbling.stall.shelves[0] == careful.stall.shelves[0]
}

test "a customer comes once, on the day, and finds the fruit as it was at opening time" {
  var game = game_with([(4, 48)], [(1, 1)])
  expect pass_hours(edit game, 24).is_empty() and game.stall.shelves[4]?.points() == 60
  expect pass_hours(edit game, 1) is [:visit(Visit { sold: 1, .. })]
  expect pass_hours(edit game, 48).is_empty() and game.open_orders().is_empty()
}

test "a filled order earns goodwill, a short one costs some, and an empty one costs more" {
  (on_display, goodwill) = each((2, 8), (1, 6), (0, 5))
  peaches: List<(Slot, Points)> = [(4, 50), (5, 50)]
  var game = game_with(peaches[..on_display], [(0, 2)])
  _ = pass_hours(edit game, 1)
  expect game.goodwill == goodwill
}

test "a morning's changes are added up before goodwill is capped at 10" {
  // Four filled orders and then an empty one. Capping after each would leave 8.
  var game = game_with([(4, 50), (5, 50), (6, 50), (7, 50)], List.filled(5, (0, 1)))
  _ = pass_hours(edit game, 1)
  expect game.goodwill == 9

  game = game_with([(4, 50), (5, 50), (6, 50), (7, 50)], List.filled(4, (0, 1)))
  _ = pass_hours(edit game, 1)
  expect game.goodwill == 10
}

test "a filled order at the back of the line doesn't save a ruinous morning" {
  // Four empty orders and then a filled one. Stopping at 0 after each would leave 1.
  var game = game_with([(4, 50)], List.filled(5, (0, 1)))
  for edit order in game.season.orders[..4] { order.customer.wish.kind = :kiwi }
  _ = pass_hours(edit game, 1)
  expect game.visits.map(visit => visit.sold) == [0, 0, 0, 0, 1]
  expect game.goodwill == 0 and game.ending == :goodwill_gone
}

test "a passer-by buys from the display, and doesn't mind finding nothing" {
  var game = game_with([(4, 50), (14, 50)], [])
  game.season.passers_by =
    [3, 6].map(hour => PasserBy { customer: wanting(:peach, 1), day: 0, hour })
  expect pass_hours(edit game, 3).is_empty()
  expect pass_hours(edit game, 21) == [:passing_sale(:peach)] and game.goodwill == 7
}

test "rot and flies are each reported once" {
  var game = game_with([(4, 95)], [])
  expect pass_hours(edit game, 100) is [:rotted(4, _), :flyblown(4, _)]
}

test "the stall shuts when its goodwill is gone" {
  var game = game_with([], [(0, 1), (0, 1), (0, 1), (1, 1)])
  _ = pass_hours(edit game, 24)
  expect game.goodwill == 1 and game.ending is none
  _ = pass_hours(edit game, 1)
  expect game.ending == :goodwill_gone
}

test "the season ends after its fourth Saturday" {
  var game = game_with([], [])
  _ = pass_hours(edit game, 28 * 24 - 1)
  expect game.ending is none
  _ = pass_hours(edit game, 1)
  expect game.ending == :season_over and game.week() == 3
}

test "each fitting goes where it fits, for its price, and sells for half of that" {
  (chosen, price, places): (Fitting, Int, Int) =
    each((:gas_filter, 10, 7), (:heat_lamp, 16, 6), (:fly_trap, 20, 7), (:ice_bed, 24, 4))

  // In reading order, the trays and bowls come first, and the cooler last.
  container = each(Container.all)
  var game = game_with([], [])
  if Int(container) >= places {
    expect game.buy_fitting(chosen, container) fails :does_not_fit
    return
  }

  game.buy_fitting(chosen, container)
  expect game.stall.cash == 40 - price and game.climate().fitting_at(container.first) == chosen
  expect game.sell_fitting(container) == chosen
  expect game.stall.cash == 40 - price / 2 and game.climate() == Climate { weather: 20 }
}

test "a fitting is refused for the first reason that applies, and the last dollar can be spent" {
  var game = game_with([], [])
  game.buy_fitting(:fly_trap, :cooler)
  game.buy_fitting(:fly_trap, :clay_bowl)
  before = copy game
  expect game.buy_fitting(:ice_bed, :cooler) fails :already_fitted
  expect game.buy_fitting(:ice_bed, :big_bag) fails :does_not_fit
  expect game.buy_fitting(:ice_bed, :blue_bowl) fails :too_dear
  expect game.sell_fitting(:blue_bowl) fails :no_fitting
  expect game.stall == before.stall and game.stall.cash == 0
}

test "a fitting works from the hour that it's bought until the hour that it's sold" {
  var game = game_with([(16, 0)], [])
  _ = pass_hours(edit game, each(0, 12, 22))
  var unlit = copy game
  game.buy_fitting(:heat_lamp, :big_bag)
  var resold = copy game
  _ = resold.sell_fitting(:big_bag)

  _ = game.pass_hour()
  _ = unlit.pass_hour()
  _ = resold.pass_hour()
  expect (game.stall.shelves[16], unlit.stall.shelves[16]) is (some(warm), some(cool))
    and warm.ripeness > cool.ripeness
  expect resold.stall.shelves == unlit.stall.shelves
}

test "fittings don't change the fruit that the wholesaler brings" (seed: Int) {
  var bare = Game(seed), fitted = Game(seed)
  fitted.buy_fitting(:gas_filter, :sunny_tray)
  _ = fitted.sell_fitting(:sunny_tray)
  bare.buy(:lemon, 0)
  fitted.buy(:lemon, 0)
  expect fitted.stall.shelves == bare.stall.shelves
}

fn Game.working(self) -> List<Container> {
  Container.all.filter(container => @climate().fitting_at(container.first) is not none)
}

test "upkeep goes in reading order, and what goes unpaid is off until the next morning" {
  fittings: List<(Container, Fitting)> = [
    (:big_bag, :heat_lamp),
    (:small_bag, :heat_lamp),
    (:clay_bowl, :ice_bed),
    (:sunny_tray, :heat_lamp),
  ]
  var game = fitted_out(game_with([(7, 40)], [(1, 1)]), fittings, cash: 2)
  game.season.orders[0].customer.price = 6
  _ = pass_hours(edit game, 23)
  expect game.stall.cash == 2 and game.working().size == 4
  _ = pass_hours(edit game, 1)
  expect game.stall.cash == 0 and game.working() == [:sunny_tray, :small_bag]
  _ = pass_hours(edit game, 23)
  expect game.stall.cash == 6 and game.working() == [:sunny_tray, :small_bag]
  _ = pass_hours(edit game, 1)
  expect game.stall.cash == 1 and game.working().size == 4
}

test "a filter and a trap work with an empty till" {
  var game = fitted_out(game_with([], []), [(:big_bag, :gas_filter), (:cooler, :fly_trap)], cash: 0)
  _ = pass_hours(edit game, 8 * 24)
  expect game.working() == [:big_bag, :cooler]
}

test "a fitting that's off sells for as much" {
  var game = fitted_out(game_with([], []), [(:clay_bowl, :ice_bed)], cash: 1)
  _ = pass_hours(edit game, 24)
  expect game.working().is_empty() and game.sell_fitting(:clay_bowl) == :ice_bed
  expect game.stall.cash == 13
}

test "no upkeep is taken after the last Saturday night, or once goodwill has run out" {
  var finished = fitted_out(game_with([], []), [(:big_bag, :heat_lamp)], cash: 30)
  _ = pass_hours(edit finished, 28 * 24)
  expect finished.ending == :season_over and finished.stall.cash == 30 - 27

  var shut = fitted_out(game_with([], List.filled(4, (1, 1))), [(:big_bag, :heat_lamp)], cash: 30)
  _ = pass_hours(edit shut, 25)
  expect shut.ending == :goodwill_gone and shut.stall.cash == 29
}
