import ./air { Air }
import ./flies
import ./layout { Shelves, slot_count }

fn with_only(fitting: Fitting, container: Container, weather: Weather = 20) -> Climate {
  var climate = Climate { weather }
  climate.working[Int(container)] = fitting
  climate
}

test "a lamp adds 6° and an ice bed takes 10°, on top of the sun, but never to below 7°" {
  expect with_only(:heat_lamp, :big_bag).temperature_at(19) == 26
  expect with_only(:heat_lamp, :sunny_tray, 32).temperature_at(0) == 42
  expect with_only(:ice_bed, :sunny_tray, 14).temperature_at(0) == 8
  expect with_only(:ice_bed, :clay_bowl, 18).temperature_at(8) == 8
  expect with_only(:ice_bed, :clay_bowl, each(14..=17)).temperature_at(8) == 7
}

test "a filter lets half of the gas escape each hour, in place of the usual leak" {
  filtered = with_only(:gas_filter, :small_bag)
  full = Air().after_hour(filtered, _ => 4000)
  expect full.gas[14..17] == [4000, 4000, 4000]
  expect full.after_hour(filtered, _ => 0).gas[14..17] == [2000, 2000, 3800]
}

test "with a trap, a piece gets flies as if it were alone, and others as if it weren't there" (
  shelves: Shelves,
  container: Container,
) {
  var outside = shelves
  for slot in container.first..container.first + container.size { outside[slot] = none }
  for slot in 0..slot_count {
    var alone: Shelves = [none; slot_count]
    alone[slot] = shelves[slot]
    company = if container.has(slot) { alone } else { outside }
    expect flies.arrivals(shelves, slot, with_only(:fly_trap, container))
      == flies.arrivals(company, slot, Climate { weather: 20 })
  }
}

test "a fitting does its own job in its own container, and nothing else" (weather: Weather) {
  (fitting, container) = (each(Fitting.all), each(Container.all))
  (bare, fitted) = (Climate { weather }, with_only(fitting, container, weather))
  for slot in 0..slot_count {
    is_here = container.has(slot)
    (usual, real) = (bare.temperature_at(slot), fitted.temperature_at(slot))
    expect (real > usual) == (is_here and fitting == :heat_lamp)
    expect (real < usual) == (is_here and fitting == :ice_bed and usual > 7)
    expect (fitted.leak_at(slot) != bare.leak_at(slot)) == (is_here and fitting == :gas_filter)
    expect fitted.has_trap_at(slot) == (is_here and fitting == :fly_trap)
  }
}
