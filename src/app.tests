// Checks taking back against a model that keeps no earlier games. It keeps a list of what was done,
// strikes out what's taken back, and plays the rest again from the start of the season.
import ./setups { Deed, game_with }

fn App.go_to(edit self, slot: Slot) {
  right = slot % layout.columns - @cursor % layout.columns
  @move_cursor(i8(right), i8(slot / layout.columns - @cursor / layout.columns))
}

fn App.carry_out(edit self, deed: Deed) {
  match deed {
    :buy(kind, slot) => {
      @go_to(slot)
      @buy(kind)
    }
    :move(from, to) => {
      @go_to(from)
      @pick_or_put()
      @go_to(to)
      if @picked is not none { @pick_or_put() }
    }
    :compost(slot) => {
      @go_to(slot)
      @compost()
    }
    :buy_fitting(chosen, slot) => {
      @go_to(slot)
      @buy_fitting(chosen)
    }
    :sell_fitting(slot) => {
      @go_to(slot)
      @sell_fitting()
    }
    :hour => {
      if not @is_running { @run_or_pause() }
      @tick()
    }
    :morning => @skip_to_morning()
  }
}

fn replay(take opening: Game, deeds: [Deed]) -> App {
  var app = App(opening)
  for deed in deeds { app.carry_out(deed) }
  app
}

fn expect_same(a: Game, b: Game) {
  expect a.stall == b.stall and a.visits == b.visits
  expect (a.day, a.hour, a.goodwill, a.ending) == (b.day, b.hour, b.goodwill, b.ending)
}

type Presses = Int where 0 <= it <= 3

test "a season goes as if what was taken back had never been done" (
  seed: Int,
  turns: [([Deed; 4], Presses); 10],
) {
  var app = App(Game(seed)), standing = List<Deed>()
  for (deeds, presses) in turns {
    for deed in deeds {
      if app.game.ending is not none { break }
      before = app.game.stall
      app.carry_out(deed)
      if deed is :hour | :morning or app.game.stall != before { standing.push(deed) }
    }

    for _ in 0..presses {
      app.take_back()
      if standing.last() is some(deed) and deed is not :hour | :morning { _ = standing.pop() }
    }

    expect_same(app.game, replay(Game(seed), standing).game)
  }
}

test "on any day, a slip that's taken back leaves the rest of the season as it would have been" {
  slip: Deed = each(
    :buy(:avocado, 0),
    :move(20, 6),
    :compost(20),
    :buy_fitting(:gas_filter, 0),
    :sell_fitting(16),
  )

  // The first loses its goodwill within a week, and the second lasts all four.
  opening = each(Game(7), game_with([], []))
  var plain = replay(opening, [:buy_fitting(:gas_filter, 16), :buy(:lemon, 20)])
  var clumsy = copy plain
  while plain.game.ending is none {
    clumsy.carry_out(slip)
    expect clumsy.game.stall != plain.game.stall
    clumsy.take_back()
    for deed in [Deed.buy(:lemon, 11), Deed.morning] {
      plain.carry_out(deed)
      clumsy.carry_out(deed)
    }

    expect_same(clumsy.game, plain.game)
  }
}

test "there's no limit to how many changes can be taken back" {
  var app = replay(Game(7), [:buy(:peach, 0)])
  for _ in 0..1000 { app.carry_out(:move(0, 8)) }
  for _ in 0..1000 { app.take_back() }
  expect app.game.stall.shelves[0]?.kind == :peach
  app.take_back()
  expect_same(app.game, Game(7))
}
