// The fittings, what they cost, and the record of that money. src/climate.stet says what they do.
import ./calendar { Day }
import ./layout { Container, Form, container_count }

// `upkeep` is for each day after the one on which it's bought.
pub table Fitting | title: Str   | price: u8 | upkeep: u8 {
  gas_filter      | "Gas filter" | 10        | 0
  heat_lamp       | "Heat lamp"  | 16        | 1
  fly_trap        | "Fly trap"   | 20        | 0
  ice_bed         | "Ice bed"    | 24        | 2
}

pub fn Fitting.resale(self) -> u8 { @price / 2 }

pub table fits(fitting: Fitting, form: Form) -> Bool {
  :heat_lamp | :cooler         => false
  :ice_bed   | :bag or :cooler => false
  _          | _               => true
}

// `paid_for` is the latest day that its price or its upkeep has covered.
pub data Fitted { fitting: Fitting, paid_for: Day }

// By container, in reading order.
pub type Fittings = [Fitted?; container_count]

pub fn Fitted.is_on(self, today: Day) -> Bool { @fitting.upkeep == 0 or @paid_for == today }

pub type Reason = bought | sold | upkeep

// Money that changed hands over a fitting.
pub data Payment { reason: Reason, fitting: Fitting, container: Container, day: Day }

pub fn Payment.amount(self) -> u8 {
  match @reason {
    :bought => @fitting.price
    :sold => @fitting.resale()
    :upkeep => @fitting.upkeep
  }
}

// What a payment does to the till.
pub spec fn till_change(payment: Payment) -> Int {
  match payment.reason {
    :bought => -Int(payment.fitting.price)
    :sold => Int(payment.fitting.price) / 2
    :upkeep => -Int(payment.fitting.upkeep)
  }
}

// What the records say that a container has, and the latest day that was paid for.
pub spec fn on_record(payments: [Payment], container: Container) -> Fitted? {
  last = try payments.last()
  if last.container != container { return on_record(payments[..payments.size - 1], container) }
  if last.reason == :sold { none } else { Fitted { fitting: last.fitting, paid_for: last.day } }
}

// A morning's payments for the first `count` containers. Each fitting in turn is paid for in full,
// if the earlier ones have left enough of `cash`.
pub spec fn upkeep_of(fittings: Fittings, count: Int, cash: Int, day: Day) -> [Payment] {
  decreases count

  if not 0 < count <= container_count { return [] }
  earlier = upkeep_of(fittings, count - 1, cash, day)
  fitted = fittings[count - 1] else return earlier
  left = cash + earlier.sum(payment => till_change(payment))
  if not 0 < fitted.fitting.upkeep <= left { return earlier }
  container = Container.all[count - 1]
  earlier + [Payment { reason: :upkeep, fitting: fitted.fitting, container, day }]
}
