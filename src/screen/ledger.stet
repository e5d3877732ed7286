// A page of the weekly books.
import extra/term_ui as ui
import extra/tui { Run }
import /src/books { Books, Tally }
import /src/calendar { Week, short_name }
import /src/fitting { Payment }
import /src/fruit { Kind, Piece }
import /src/game { Game }
import /src/news
import ./palette { run }
import ./panels

pub fn show(played: Game, week: Week) {
  page = Books(played, week)
  is_open = week == played.week() and played.ending is none
  ui.column(height: :fill, gap: 1, padding: (2, 0), () => {
    if played.ending is some(ending) {
      panels.line([panels.item(news.verdict(ending, played))])
    } else {
      panels.line([run("")])
    }

    ui.row(height: :fit, gap: 2, () => {
      stock_table(played, week, "Week {week + 1}{if is_open { " so far" } else { "" }}")
      money(page)
    })

    listed = entries(page)
    ui.scroll_list(list_name(week), listed.size, index => panels.line([listed[index]]))
  })
}

// Scrolls a week's entries down by this many rows, or up if it's negative.
pub fn scroll(week: Week, rows: Int) { ui.scroll_by(list_name(week), rows) }

// Each week's list has its own name, so that it opens at the top.
fn list_name(week: Week) -> Text { "week {week}" }

fn stock_row(title: Str, cells: [Text]) -> Text {
  title.pad_end(13) + cells.map(cell => cell.pad_start(8)).join("")
}

fn stock_table(played: Game, week: Week, title: Str) {
  ui.column(() => {
    panels.line([run(stock_row(title, ["had", "bought", "sold", "compost", "left"]), :accent)])
    for kind in Kind.all {
      tally = Tally(played, week, kind)
      counts = [tally.carried, tally.bought, tally.sold, tally.composted, tally.in_stock()]
      panels.line([run(stock_row(kind.title, counts.map(count => "{count}")))])
    }
  })
}

fn money(page: Books) {
  profit = page.profit()
  ui.column(() => {
    panels.line([run("Money", :accent)])
    panels.line([run(money_row("Fruit takings", page.takings()))])
    panels.line([run(money_row("Spent on fruit", page.spending()))])
    panels.line([run(money_row("Fittings bought", page.total_for(:bought)))])
    panels.line([run(money_row("Fittings sold", page.total_for(:sold)))])
    panels.line([run(money_row("Upkeep", page.total_for(:upkeep)))])
    panels.line([
      if profit < 0 {
        run(money_row("Loss", -profit), :bad)
      } else {
        run(money_row("Profit", profit), :good)
      },
    ])
  })
}

fn money_row(title: Str, dollars: Int) -> Text { title.pad_end(15) + "${dollars}".pad_start(6) }

fn describe(piece: Piece) -> Text {
  "{piece.kind.title} {piece.points()}, {piece.stage().name}{if piece.is_flyblown() { " and full of flies" } else { "" }}"
}

fn entries(page: Books) -> List<Run> {
  let_down = page.disappointments.map(
    visit => run("{short_name(visit.order.day)}  {news.about_visit(visit).text}", :bad)
  )
  wasted = page.compost.map(entry => run("{short_name(entry.day)}  {describe(entry.piece)}"))
  sold = page.sales.map(
    sale => run(
      "{short_name(sale.day)}  {describe(sale.piece).pad_end(22)}{sale.buyer.pad_end(14)}${sale.price}"
    )
  )
  deals = page.payments.filter(payment => payment.reason != :upkeep).map(deal => deal_row(deal))
  section("Disappointments", let_down)
    + section("Sent to compost", wasted)
    + section("Fittings bought or sold", deals)
    + section("Sales", sold)
}

fn deal_row(deal: Payment) -> Run {
  what = "{deal.fitting.title} {deal.reason.name}"
  run(
    "{short_name(deal.day)}  {what.pad_end(22)}{deal.container.title.pad_end(14)}${deal.amount()}"
  )
}

fn section(title: Str, rows: List<Run>) -> List<Run> {
  [run("{title}: {rows.size}", :accent)] + rows
}
