// The week's orders, each with how it went or how it's shaping up.
import extra/term_ui as ui
import extra/tui { Run }
import /src/calendar
import /src/customer { Wish }
import /src/forecast { Forecast }
import /src/game { Game, Visit }
import /src/outlook { Outlook }
import /src/season { Order }
import ./palette { Ink, run }
import ./panels

pub fn show(played: Game, ahead: Forecast) {
  ui.column(width: :fill, () => {
    panels.line([run("Orders        ripe  outlook", :faint)])
    for visit in played.visits {
      if calendar.week_of(visit.order.day) == played.week() {
        row(visit.order, :faint, outcome(visit))
      }
    }

    for (order, outlook) in ahead.outlooks {
      is_due = order.day == played.day
      row(order, if is_due { :accent } else { :plain }, advice(outlook, is_due))
    }

    ui.spacer()
    passers_by(played)
  })
}

fn passers_by(played: Game) {
  coming = played.season.passers_by.filter(
    passer => passer.day == played.day and passer.hour >= played.hour
  )
  next = coming.first() else return
  panels.line([run("Passers-by today, {range(next.customer.wish)}:", :faint)])
  panels.line([run(coming.map(passer => passer.customer.wish.kind.name).join(", "))])
}

fn range(wish: Wish) -> Text { "{wish.lowest()}-{wish.highest()}" }

fn row(order: Order, ink: Ink, take status: Run) {
  wish = order.customer.wish
  wanted = "{order.customer.count} {wish.kind.name.pad_end(7)}"
  panels.line([run("{calendar.short_name(order.day)} {wanted} {range(wish)} ", ink), status])
}

fn outcome(visit: Visit) -> Run {
  buyer = visit.order.customer
  if visit.is_disappointment() { return run("✗ {visit.sold} of {buyer.count}", :bad) }
  run("✓ ${visit.paid()}", :good)
}

fn advice(outlook: Outlook, is_due: Bool) -> Run {
  match outlook {
    :on_track => run("on track", :good)
    :covered if is_due => run("put out!", :bad)
    :covered => run("hidden", :cold)
    :poached => run("poached", :warning)
    :too_green => run("too slow", :warning)
    :too_ripe => run("too fast", :warning)
    :flyblown => run("flies", :bad)
    :to_buy(count) => run("buy {count}")
    :short(count) => run("{count} short", :bad)
  }
}
