// The state of the interface, and what the player can do to it.
import ./calendar { Week }
import ./fitting { Fitting }
import ./fruit { Kind }
import ./game { Game }
import ./history
import ./layout { Shelves, Slot, container_of, slot_count }
import ./news { Line }
import ./stall { Refusal }
import ./undo { Change, Step }

// The fittings page is for the cursor's container, and says why its last key was refused.
pub type Page = stall | fittings(Refusal?) | books(Week) | guide | quitting

pub type App {
  pub readonly game: Game,
  pub readonly page: Page = :stall,
  pub readonly cursor: Slot = 0,
  // A piece that's been picked up stays in its slot until it's put down, so it can't get lost.
  pub readonly picked: Slot? = none,
  pub readonly is_running: Bool = false,
  pub shows_gas: Bool = false,
  pub readonly lines: List<Line> = [],
  // The changes since the last hour passed, oldest first. They're frozen because term_ui copies the
  // whole App for each key.
  steps: List<Frozen<Step>> = [],
}
  // Taking a change back aside, nothing makes a piece less ripe, brings one back or rewrites a
  // record.
  claim every method except [take_back] { history.leads_to(old @game.stall, @game.stall) }
  // A piece in hand is still in its slot, so putting it down anywhere else is a change.
  claim if @picked is some(slot) { @game.stall.shelves[slot] is not none }
  // The clock never runs with a piece in hand, or once the game has ended.
  claim if @is_running { @picked is none and @game.ending is none }
  // Only the clock passes time or lets a customer in.
  claim every pub method except [tick, skip_to_morning] {
    (@game.day, @game.hour, @game.visits) == old (@game.day, @game.hour, @game.visits)
  }
  // A change leaves the clock stopped, so that there's time to take it back, and only the player
  // starts it again.
  claim every pub method except [take_back, tick, skip_to_morning] {
    if @game.stall != old @game.stall { not @is_running }
  }
  claim every method except [run_or_pause] {
    if @is_running { old @is_running }
  }
  // Every change is kept, with the game exactly as it was before. Nothing else adds a step.
  claim every pub method except [take_back, tick, skip_to_morning] {
    if @game.stall == old @game.stall {
      identical(@game, old @game) and identical(@steps, old @steps)
    } else {
      @steps.last() is some(step)
        and identical(step.before, old @game)
        and identical(@steps[..@steps.size - 1], old @steps)
    }
  }
  // Each step leads to the next, and the last to the game as it is.
  claim every at in 1..@steps.size { @steps[at - 1].leads_to(@steps[at].before) }
  claim if @steps.last() is some(step) { step.leads_to(@game) }

// More than any terminal has room to show.
const lines_kept = 500

pub fn App.new(take played: Game) -> App { App { lines: [news.morning(played)], game: played } }

fn App.tell(edit self, take line: Line) {
  @lines.push(line)
  if @lines.size > lines_kept { _ = @lines.remove(0) }
}

// Every change of the player's is made here. `action` makes it and says what it was, or else fails
// and leaves the game alone. The clock stops so that there's time to take the change back.
inline fn App.make_change<E>(edit self, action: fn(edit Game) -> Change fails E) {
  before = @game
  change = action(edit @game)
  @steps.push(Frozen.of(Step { change, before }))
  @is_running = false

  // A piece in hand stays there, unless it's the one that was put down or composted.
  if change is :moved(_, _) | :composted(_, _) { @picked = none }
  if news.made(change) is some(line) { @tell(line) }
}

// The cursor wraps around at the edges.
pub fn App.move_cursor(edit self, right: i8, down: i8) {
  column = (@cursor % layout.columns + right).floor_mod(layout.columns)
  row = (@cursor / layout.columns + down).floor_mod(layout.rows)
  @cursor = row * layout.columns + column
}

// Buys into the cursor's slot, or else into the next free one in its container.
pub fn App.buy(edit self, kind: Kind) {
  claim if old @game.stall.cash >= kind.cost and has_room(old @game.stall.shelves, old @cursor) {
    is_next_free(old @game.stall.shelves, old @cursor, @cursor)
      and stall.is_purchase(old @game.stall, @game.stall, kind, @cursor, @game.day)
  } else {
    @game == old @game and @is_running == old @is_running
  }

  slot = @next_free_slot() else return @tell(news.refused(:slot_taken, @cursor))
  @make_change((edit played) => {
    played.buy(kind, slot)
    :bought(kind, slot)
  }) catch refusal {
    return @tell(news.refused(refusal, slot))
  }

  @cursor = slot
}

// There's none if the cursor's container is full.
fn App.next_free_slot(self) -> Slot? {
  claim if result is some(slot) {
    @game.stall.shelves[slot] is none and is_next_free(@game.stall.shelves, @cursor, slot)
  } else {
    not has_room(@game.stall.shelves, @cursor)
  }

  container = container_of(@cursor)
  slots = List.filled_by(
    container.size,
    step => container.first + (@cursor - container.first + step) % container.size,
  )
  slots.first_where(slot => @game.stall.shelves[slot] is none)
}

spec fn has_room(shelves: Shelves, cursor: Slot) -> Bool {
  any slot in 0..slot_count {
    container_of(slot) == container_of(cursor) and shelves[slot] is none
  }
}

// Going right from the cursor, and around within its container, no free slot comes sooner.
spec fn is_next_free(shelves: Shelves, cursor: Slot, chosen: Slot) -> Bool {
  container_of(chosen) == container_of(cursor) and every slot in 0..slot_count {
    if container_of(slot) == container_of(cursor) and shelves[slot] is none {
      (chosen - cursor).floor_mod(slot_count) <= (slot - cursor).floor_mod(slot_count)
    }
  }
}

pub fn App.pick_or_put(edit self) {
  claim if old @picked is some(origin) {
    @picked is none and stall.is_swap(old @game.stall, @game.stall, origin, old @cursor)
  } else {
    @game.stall == old @game.stall
      and (@picked == old @cursor) == (@game.stall.shelves[old @cursor] is not none)
  }

  if @picked is some(origin) {
    target = @cursor
    if origin == target { return @put_back() }
    @make_change((edit played) => {
      played.swap(origin, target)
      :moved(origin, target)
    })
  } else if @game.stall.shelves[@cursor] is none {
    @tell(news.refused(:slot_empty, @cursor))
  } else {
    // The clock stops, or a passer-by could buy the piece out of the player's hand.
    (@picked, @is_running) = (@cursor, false)
  }
}

pub fn App.put_back(edit self) { @picked = none }

// Composts the piece that's been picked up, or else the one at the cursor.
pub fn App.compost(edit self) {
  spec chosen = old @picked else old @cursor
  claim if (old @game.stall.shelves)[chosen] is none {
    @game == old @game and @is_running == old @is_running
  } else {
    stall.is_composting(old @game.stall, @game.stall, chosen, @game.day)
  }

  slot = @picked else @cursor
  @make_change((edit played) => :composted(played.compost(slot), slot)) catch refusal {
    @tell(news.refused(refusal, slot))
  }
}

// Does nothing once the game has ended.
pub fn App.open_fittings(edit self) {
  if @game.ending is none { (@page, @is_running) = (:fittings(none), false) }
}

pub fn App.buy_fitting(edit self, chosen: Fitting) {
  claim if stall.can_fit(old @game.stall, chosen, container_of(@cursor)) {
    stall.is_fitting_bought(old @game.stall, @game.stall, chosen, container_of(@cursor), @game.day)
  } else {
    @game == old @game
  }

  slot = @cursor
  @make_change((edit played) => {
    played.buy_fitting(chosen, container_of(slot))
    :fitting_bought(chosen, slot)
  }) catch refusal {
    return @refuse_fitting(refusal)
  }

  @go_back()
}

pub fn App.sell_fitting(edit self) {
  claim if (old @game.stall).fitted_in(container_of(@cursor)) is none {
    @game == old @game
  } else {
    stall.is_fitting_sold(old @game.stall, @game.stall, container_of(@cursor), @game.day)
  }

  slot = @cursor
  @make_change((edit played) => {
    :fitting_sold(played.sell_fitting(container_of(slot)), slot)
  }) catch refusal {
    return @refuse_fitting(refusal)
  }

  @go_back()
}

// The reason is shown on the fittings page, and not in the news.
fn App.refuse_fitting(edit self, refusal: Refusal) { @page = :fittings(refusal) }

// Takes back the latest change, unless there's a piece in hand to put back.
pub fn App.take_back(edit self) {
  claim if old @game.ending is none and old @picked is none and (old @steps).last() is some(step) {
    identical(@game, step.before) and identical(@steps + [step], old @steps)
  } else {
    identical(@game, old @game) and identical(@steps, old @steps)
  }

  claim if old @game.ending is none { @picked is none } else { identical(self, old self) }
  claim (@page, @cursor, @shows_gas, @is_running) == old (@page, @cursor, @shows_gas, @is_running)

  // No piece is less ripe or has fewer flies: each is just as it was on a shelf or on the heap.
  claim every slot in 0..slot_count {
    if @game.stall.shelves[slot] is some(piece) {
      (old @game.stall.shelves).has(piece) or (old @game.stall.compost_heap).last()?.piece == piece
    }
  }

  // Nor does it undo a sale, win back goodwill or clear the air.
  claim (@game.stall.sales, @game.goodwill, @game.ending, @game.stall.air)
    == old (@game.stall.sales, @game.goodwill, @game.ending, @game.stall.air)

  if @game.ending is not none { return }
  if @picked is not none { return @put_back() }
  step = @steps.pop() else return @tell(news.nothing_to_take_back())
  @game = step.before
  @tell(news.taken_back(step.change))
}

pub fn App.run_or_pause(edit self) {
  @put_back()
  @is_running = not @is_running and @game.ending is none
}

// Passes an hour if the clock is running. It stops each morning, before the customers are served.
pub fn App.tick(edit self) {
  claim if not old @is_running { self == old self } else { @steps.is_empty() }
  claim if old @is_running and @game.ending is none { @game.hour == (old @game.hour + 1) % 24 }
  claim if @game.day != old @game.day {
    @game.day == old @game.day + 1 and @game.hour == 0 and not @is_running
  }

  claim if old @is_running and not @is_running {
    @game.day != old @game.day or @game.ending is not none
  }

  if not @is_running { return }

  // The changes so far are now final, since going back to before this hour would unripen the fruit.
  @steps.clear()
  week = @game.week()
  events = @game.pass_hour()
  @is_running = @game.ending is none and @game.hour != 0
  for event in events { @tell(news.about(event)) }
  if @game.ending is not none or @game.week() != week { @open_books(week) }
  if @game.ending is none and @game.hour == 0 {
    @tell(news.morning(@game))
    for line in news.outages(@game) { @tell(line) }
  }
}

pub fn App.skip_to_morning(edit self) {
  claim not @is_running
  claim if @game.ending is none {
    @game.day == old @game.day + 1 and @game.hour == 0
  } else {
    @game.day == old @game.day
  }

  if not @is_running { @run_or_pause() }
  while @is_running {
    invariant if @is_running or @game.ending is not none {
      @game.day == old @game.day
    } else {
      @game.day == old @game.day + 1 and @game.hour == 0
    }

    @tick()
  }
}

// Does nothing if there's no such week, or it hasn't begun.
pub fn App.open_books(edit self, week: Int) {
  if 0 <= week <= @game.week() { (@page, @is_running) = (:books(week), false) }
}

pub fn App.open_guide(edit self) { (@page, @is_running) = (:guide, false) }

pub fn App.ask_to_quit(edit self) { (@page, @is_running) = (:quitting, false) }

// Once the game has ended, there are only the books to go back to.
pub fn App.go_back(edit self) {
  @page = if @game.ending is none { :stall } else { :books(@game.week()) }
}
