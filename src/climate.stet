// The conditions in each container: the day's weather, as changed by any fitting that's working.
import ./calendar { Day }
import ./fitting { Fitting, Fittings }
import ./fruit { Celsius }
import ./layout { Container, Slot, Weather, container_count, container_of }

pub const lamp_warmth = 6
pub const ice_chill = 10
pub const coldest_ice = 7
const filter_leak = 50

// `working` is by container, in reading order.
pub data Climate {
  weather: Weather,
  working: [Fitting?; container_count] = [none; container_count],
}

pub fn Climate.new(weather: Weather, fittings: Fittings, today: Day) -> Climate {
  // A fitting works exactly when it needs no upkeep, or today is paid for.
  claim result.weather == weather and every at in 0..container_count {
    if fittings[at] is some(fitted) and (fitted.fitting.upkeep == 0 or fitted.paid_for == today) {
      result.working[at] == fitted.fitting
    } else {
      result.working[at] is none
    }
  }

  var climate = Climate { weather }
  for at, held in fittings {
    if held is some(fitted) and fitted.is_on(today) { climate.working[at] = fitted.fitting }
  }

  climate
}

pub fn Climate.fitting_at(self, slot: Slot) -> Fitting? { @working[Int(container_of(slot))] }

pub fn Climate.temperature_at(self, slot: Slot) -> Celsius {
  spec usual = layout.unfitted_temperature(slot, @weather)
  claim if @fitting_at(slot) == :heat_lamp { result == usual + 6 }
  claim if @fitting_at(slot) == :ice_bed { result == max(usual - 10, 7) }
  claim if @fitting_at(slot) != :heat_lamp and @fitting_at(slot) != :ice_bed { result == usual }

  unfitted = layout.unfitted_temperature(slot, @weather)
  match @fitting_at(slot) {
    some(:heat_lamp) => unfitted + lamp_warmth
    some(:ice_bed) => max(unfitted - ice_chill, coldest_ice)
    some(:gas_filter | :fly_trap) | none => unfitted
  }
}

// The percentage of a slot's gas that escapes in an hour.
pub fn Climate.leak_at(self, slot: Slot) -> u8 {
  claim result <= 100

  if @fitting_at(slot) == :gas_filter { filter_leak } else { container_of(slot).form.leak }
}

pub fn Climate.has_trap_at(self, slot: Slot) -> Bool { @fitting_at(slot) == :fly_trap }

// The temperature in the warmest container, taking every lamp as on and every ice bed as off.
pub fn warmest(weather: Weather, fittings: Fittings) -> Celsius {
  // No container is really warmer, whichever fittings are paid for.
  claim every today: Day {
    every slot: Slot {
      Climate(weather, fittings, today).temperature_at(slot) <= result
    }
  }

  var lit = Climate { weather }
  for at, held in fittings {
    if held?.fitting == :heat_lamp { lit.working[at] = :heat_lamp }
  }

  var highest: Celsius = layout.cooler_temperature
  for container in Container.all { highest = max(highest, lit.temperature_at(container.first)) }
  highest
}
