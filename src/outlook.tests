// Cases of the outlooks that were worked out by hand. src/outlook_models.tests draws others.
import ./forecast { Forecast }
import ./layout { Slot }
import ./setups {
  Count, Lemons, Wanted, Weekday, fitted_out, game_with, lemon_week, morning_of, wanting,
}

fn outlooks(peaches: [(Slot, Points)], orders: [(Day, u8)]) -> List<Outlook> {
  Forecast(game_with(peaches, orders)).outlooks.map(((_, seen)) => seen)
}

test "an outlook says what stands in an order's way" {
  expect outlooks([(4, 25)], [(2, 1)]) == [:on_track]
  expect outlooks([(20, 45)], [(2, 1)]) == [:covered]
  expect outlooks([(4, 5)], [(2, 1)]) == [:too_green]
  expect outlooks([(4, 50)], [(2, 1)]) == [:too_ripe]
  expect outlooks([(4, 25)], [(2, 3)]) == [:to_buy(2)]
}

test "a piece that's in range, but ruined, is put down to flies" {
  expect fault(wanting(:peach, 1).wish, Piece(0, :peach, 50).with_flies(300)) == :flyblown
}

test "the advice is about the piece that comes nearest" {
  expect outlooks([(4, 5), (20, 45)], [(2, 1)]) == [:covered]
  expect outlooks([(4, 0), (13, 40)], [(2, 1)]) == [:too_ripe]
  expect outlooks([(4, 12), (13, 58)], [(2, 1)]) == [:too_green]
}

test "a piece that's already too ripe has to be replaced, and not slowed" {
  expect outlooks([(4, 61)], [(2, 1)]) == [:to_buy(1)]
}

test "a piece that will be too ripe even in the cooler has to be replaced" {
  expect outlooks([(20, 55)], [(6, 1)]) == [:to_buy(1)]

  // A peach gains 2.9 points in two days there.
  expect outlooks([(4, 58)], [(2, 1)]) == [:too_ripe]
  expect outlooks([(4, each(59, 60))], [(2, 1)]) == [:to_buy(1)]
}

test "an order doesn't count on another kind, or on a piece that flies have ruined" {
  var played = morning_of(game_with([(20, 40), (21, 100)], [(13, 1)]), 12)
  played.buy(:apple, 4)
  expect played.stall.shelves[20] is some(peach) and peach.is_flyblown() and peach.points() <= 60
  expect Forecast(played).outlooks is [(_, :to_buy(1))]
}

test "an outlook allows for the morning when a lamp will go off" {
  // A lemon gains 10 points in a day under the lamp, and 6 without it.
  week = lemon_week([(4, 0)], [Wanted { day: 4, count: 1, target: 50 }], [])
  (cash, expected): (u8, Outlook) = each((3, :on_track), (2, :too_green))
  expect Forecast(fitted_out(week, [(:shady_tray, :heat_lamp)], cash)).outlooks[0].1 == expected
}

test "any trouble with an order's other pieces is shown in place of short, but hidden isn't" {
  (lemons, passing_days, expected): (Lemons, List<Weekday>, Outlook) = each(
    ([(4, 48)], [], :short(1)),
    ([(16, 48)], [], :short(1)),
    ([(4, 48)], [1], :poached),
    ([(20, 40)], [], :too_green),
    ([(0, 60)], [], :too_ripe),
    ([(4, 48), (5, 100), (6, 100)], [], :flyblown),
  )
  played = lemon_week(lemons, [Wanted { day: 2, count: 2, target: 60 }], passing_days)
  expect Forecast(played).outlooks[0].1 == expected
}

test "an order is poached if a passer-by will take its fruit, unless there's a spare" {
  expect Forecast(game_with([(4, 42)], [(1, 1)], [0])).outlooks is [(_, :poached)]
  expect Forecast(game_with([(4, 42), (11, 42)], [(1, 1)], [0])).outlooks is [(_, :on_track)]
}

test "an order is still poached with a green spare, but not with a hidden one that suits it" {
  expect Forecast(game_with([(4, 42), (11, 4)], [(1, 1)], [0])).outlooks is [(_, :poached)]
  expect Forecast(game_with([(4, 48), (20, 41)], [(1, 1)], [0])).outlooks is [(_, :covered)]
}

test "an order is poached if a passer-by takes a piece on its way to suiting it" {
  // The first lemon would be 70 on Thursday, but is sold at 52. The second only gets to 58.
  played = lemon_week([(4, 46), (16, 34)], [Wanted { day: 4, count: 1, target: 72 }], [1])
  expect Forecast(played).outlooks is [(_, :poached)]
}

test "an order is poached even of a piece that an earlier order would otherwise have taken" {
  lemons: Lemons = [(4, 46), (11, 39), (16, 34)]
  orders = [Wanted { day: 2, count: 1, target: 56 }, Wanted { day: 4, count: 1, target: 72 }]
  expect Forecast(lemon_week(lemons, orders, [])).outlooks is [(_, :on_track), (_, :on_track)]
  expect Forecast(lemon_week(lemons, orders, [1])).outlooks is [(_, :on_track), (_, :poached)]
}

test "a poached piece is put down to the order that it suits, and not one that could hurry it" {
  // The lemon would be 58 on Tuesday, and 70 on Thursday.
  orders = [Wanted { day: 2, count: 1, target: 72 }, Wanted { day: 4, count: 1, target: 72 }]
  expect Forecast(lemon_week([(4, 46)], orders, [])).outlooks is [(_, :short(1)), (_, :on_track)]
  played = lemon_week([(4, 46)], orders, [each(1, 3)])
  expect Forecast(played).outlooks is [(_, :short(1)), (_, :poached)]
}

test "an order that leaves a poached piece to the one that it suits counts on its next best" {
  orders = [Wanted { day: 2, count: 1, target: 72 }, Wanted { day: 4, count: 1, target: 72 }]
  played = lemon_week([(4, 46), (20, 45)], orders, [3])
  expect Forecast(played).outlooks is [(_, :too_green), (_, :poached)]
}

test "a poached piece is judged under a lamp that an earlier order keeps on" {
  // With the lamp on every day, the lemon would be 70 on Thursday, but it's sold on Tuesday.
  orders = [Wanted { day: 1, count: 1, target: 30 }, Wanted { day: 4, count: 1, target: 78 }]
  week = lemon_week([(4, 30), (8, 25)], orders, [2])
  expect Forecast(fitted_out(week, [(:shady_tray, :heat_lamp)], cash: 1)).outlooks
    is [(_, :on_track), (_, :poached)]
}

test "two orders don't count on one piece" {
  expect outlooks([(20, 45)], [(1, 1), (2, 1)]) == [:covered, :to_buy(1)]
  expect outlooks([(4, 30)], [(1, 1), (2, 1)]) == [:on_track, :to_buy(1)]
}

test "an order doesn't count on the piece that keeps a later one on track" {
  expect outlooks([(4, 20)], [(1, 1), (2, 1)]) == [:to_buy(1), :on_track]
}

test "a piece that's too late for one order is left for the next" {
  orders = [Wanted { day: 1, count: 1, target: 60 }, Wanted { day: 4, count: 1, target: 40 }]
  expect Forecast(lemon_week([(20, 10)], orders, [])).outlooks is [(_, :short(1)), (_, :too_green)]
}

test "an order doesn't count on a hidden piece that would bring it nothing more" {
  // On Tuesday, the first customer takes a lemon at 40 from the tray, but would prefer one at 57.
  (others, count, passing_days, expected): (Lemons, Count, List<Weekday>, Outlook) = each(
    ([], 1, [], :short(1)),
    ([(17, 53)], 1, [], :covered),
    ([(17, 53)], 2, [], :short(1)),
    ([(17, 45)], 1, [], :covered),
    ([(20, 50)], 2, [], :too_green),
    ([(20, 66)], 1, [], :covered),
    ([(17, 66)], 1, [], :too_ripe),
    ([(5, 53)], 1, [1], :poached),
  )
  orders = [Wanted { day: 2, count: 1, target: 50 }, Wanted { day: 2, count, target: 65 }]
  played = lemon_week([(4, 28), (16, 45)] + others, orders, passing_days)
  expect Forecast(played).outlooks.map(((_, seen)) => seen) == [:on_track, expected]
}

test "a hidden piece that's no gain goes to a later order, and can't replace an earlier day's" {
  lemons: Lemons = [(4, 28), (16, 45), (17, 62)]
  tuesday = [Wanted { day: 2, count: 1, target: 50 }, Wanted { day: 2, count: 1, target: 65 }]
  expect Forecast(
    lemon_week(lemons, tuesday + [Wanted { day: 3, count: 1, target: 60 }], [])
  ).outlooks is [(_, :on_track), (_, :covered), (_, :covered)]
  expect Forecast(
    lemon_week(lemons, tuesday + [Wanted { day: 1, count: 1, target: 70 }], [])
  ).outlooks is [(_, :covered), (_, :on_track), (_, :short(1))]
}

test "an order counts on a hidden piece that suits it, if that would free another that suits it" {
  orders = [Wanted { day: 2, count: 1, target: 50 }, Wanted { day: 2, count: 1, target: 65 }]
  played = morning_of(lemon_week([(4, 48), (16, 45)], orders, []), each(0, 2))
  expect Forecast(played).outlooks is [(_, :on_track), (_, :covered)]
}
