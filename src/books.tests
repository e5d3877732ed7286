import ./layout { container_of }
import ./setups { Deed, game_with, pass_hours }

fn play(edit played: Game, deed: Deed) {
  match deed {
    :buy(kind, slot) => played.buy(kind, slot)
    :move(from, to) => played.swap(from, to)
    :compost(slot) => _ = played.compost(slot)
    :buy_fitting(chosen, slot) => played.buy_fitting(chosen, container_of(slot))
    :sell_fitting(slot) => _ = played.sell_fitting(container_of(slot))
    :hour => wait(edit played, 1)
    :morning => wait(edit played, 24 - played.hour)
  }
}

fn wait(edit played: Game, hours: Int) {
  for _ in 0..hours {
    if played.ending is none { _ = played.pass_hour() }
  }
}

// Each turn is a few deeds, and then a wait of that many hours.
test "the books agree with the shelves, the till and the visits" (
  seed: Int,
  turns: List<([Deed; 5], u8)>,
) {
  var played = Game(seed)
  for (deeds, hours) in turns {
    for deed in deeds {
      play(edit played, deed) catch _ {}  // A refusal mustn't upset the books either.
    }

    wait(edit played, hours)
  }

  pages = List.filled_by(played.week() + 1, week => Books(played, week))
  expect played.stall.cash == 40 + pages.sum(page => page.profit())
  expect pages.flat_map(page => page.payments) == played.stall.payments
  expect pages.flat_map(page => page.sales) == played.stall.sales
  expect pages.flat_map(page => page.compost) == played.stall.compost_heap
  expect pages.flat_map(page => page.disappointments)
    == played.visits.filter(visit => visit.sold != visit.order.customer.count)
  for kind in Kind.all {
    expect Tally(played, played.week(), kind).in_stock()
      == played.stall.shelves.count(held => held?.kind == kind)
  }
}

test "Saturday night belongs to the old week, and Sunday morning to the new one" {
  var played = game_with([], [(6, 1), (7, 2)])
  _ = pass_hours(edit played, 7 * 24 - 1)
  played.buy(:lemon, 20)
  _ = pass_hours(edit played, 2)
  _ = played.compost(20)
  expect Tally(played, 0, :lemon) == Tally { bought: 1 }
  expect Tally(played, 1, :lemon) == Tally { carried: 1, composted: 1 }
  expect Books(played, 0).disappointments.map(visit => visit.order.day) == [6]
  expect Books(played, 1).disappointments.map(visit => visit.order.day) == [7]
}

test "a lamp bought on Saturday evening warms at once, and its first upkeep is in the new week" {
  var played = game_with([], [])
  _ = pass_hours(edit played, 6 * 24 + 12)
  expect calendar.clock(played.hour) == "20:00"
  played.buy(:lemon, 4)
  played.buy_fitting(:heat_lamp, :shady_tray)
  warmed = played.stall.shelves[4]?.ripened(26, 0)
  _ = pass_hours(edit played, 1)
  expect played.stall.shelves[4] == warmed

  _ = pass_hours(edit played, 11)
  pages = [0, 1].map(week => Books(played, week))
  expect pages.map(page => (page.total_for(:bought), page.total_for(:upkeep))) == [(16, 0), (0, 1)]
}
