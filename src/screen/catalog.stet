// The page for buying or selling one container's fitting.
import extra/term_ui as ui
import /src/climate
import /src/fitting { Fitting }
import /src/game { Game }
import /src/layout { Container }
import /src/news
import /src/stall { Refusal }
import ./palette { Ink, run }
import ./panels

table places(offered: Fitting) -> Str {
  :gas_filter or :fly_trap => "any container"
  :heat_lamp               => "any but the cooler"
  :ice_bed                 => "a tray or a bowl"
}

fn effect(offered: Fitting) -> Text {
  match offered {
    :gas_filter => "Half of the gas escapes each hour, in place of the usual leak."
    :heat_lamp => "It's {climate.lamp_warmth}° warmer."
    :fly_trap => "No piece here gets flies or gives any. From 80 up, it breeds its own."
    :ice_bed => "It's {climate.ice_chill}° colder, but never below {climate.coldest_ice}°."
  }
}

pub fn show(played: Game, container: Container, refusal: Refusal?) {
  ui.column(height: :fill, gap: 1, padding: (2, 1), () => {
    summary(played, container)
    for offered in Fitting.all {
      offer(
        offered,
        if played.stall.fitting_refusal(offered, container) is none { :plain } else { :faint },
      )
    }

    panels.line([
      run("Upkeep starts tomorrow. What the till can't pay for is off for the day.", :faint),
    ])
    if refusal is some(reason) {
      panels.line([panels.item(news.refused(reason, container.first))])
    }
  })
}

fn summary(played: Game, container: Container) {
  ui.column(() => {
    panels.line([
      run("Fittings for the {container.title.lower_ascii()}", :accent),
      run(" · ${played.stall.cash} in the till"),
    ])

    fitted = played.stall.fitted_in(container) else return panels.line([run("Nothing is fitted.")])
    state: Str = if fitted.is_on(played.day) { "on" } else { "off today" }
    panels.line([
      run("{fitted.fitting.title} fitted, and {state}. It sells for ${fitted.fitting.resale()}."),
    ])
  })
}

fn offer(offered: Fitting, ink: Ink) {
  upkeep: Text = if offered.upkeep == 0 { "no upkeep" } else { "upkeep ${offered.upkeep} a day" }
  terms = "{offered.title.pad_end(12)}${offered.price}   {upkeep.pad_end(18)}fits {places(offered)}"
  ui.column(() => {
    panels.line([run("{Int(offered) + 1} ", :accent), run(terms, ink)])
    panels.line([run("  {effect(offered)}", ink)])
  })
}
