// The text around the stall.
import extra/term_ui as ui
import extra/tui { Run }
import /src/calendar
import /src/flies
import /src/fruit { Kind }
import /src/game { Game }
import /src/news { Line, Tone }
import ./palette { Ink, run }

pub fn line(take runs: List<Run>) { ui.styled_text(runs, wraps: false) }

pub fn header(played: Game) {
  ui.row(() => {
    date = "Week {played.week() + 1}/{calendar.weeks}  {calendar.name(played.day)}"
    line([run("Ripe by Saturday  ", :accent), run("{date} {calendar.clock(played.hour)}")])
    ui.spacer()
    swarm = flies.total(played.stall.shelves)
    if swarm > 0 { line([run("{swarm.with_noun("fly", "flies")}  ", :warning)]) }
    line([
      run("♥".repeat(played.goodwill), :bad),
      run("·".repeat(game.most_goodwill - played.goodwill), :faint),
      run("  ${played.stall.cash} ", :accent),
    ])
  })
}

pub fn market(played: Game) {
  var runs = List<Run>()
  for index, kind in Kind.all {
    runs.push(run("{index + 1} ", :accent))
    runs.push(
      run(
        "{kind.title} ${kind.cost}  ",
        if kind.cost <= played.stall.cash { :plain } else { :faint },
      )
    )
  }

  line([run("Buy ", :faint)] + runs)
}

table tone_ink(tone: Tone) -> Ink {
  :plain  => :faint
  :notice => :plain
  :good   => :good
  :bad    => :bad
}

pub fn item(told: Line) -> Run { run(told.text, tone_ink(told.tone)) }

// Fills the rows that are left with the latest lines.
pub fn latest(lines: [Line]) {
  ui.with_size((_, rows) => for told in lines.last_items(rows) { line([item(told)]) })
}

// Each hint is a key and what it does.
pub fn keys(hints: [(Str, Str)], gap: Size = 2) {
  var runs = List<Run>()
  for (key, action) in hints {
    if not runs.is_empty() { runs.push(run(" ".repeat(gap))) }
    runs.append([run(key, :accent), run(" {action}", :faint)])
  }

  line(runs)
}
