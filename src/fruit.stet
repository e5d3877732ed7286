// The kinds of fruit, and how one piece ripens.

// `daily_points` is the ripeness that a kind gains in a day at 20 °C in clean air. `sensitivity` is
// the percentage that ever thicker gas comes close to adding to that. `peak_gas` is what a spotted
// piece gives off in an hour at 20 °C. `cost` is wholesale, and `price` is what a passer-by pays.
pub table Kind | title: Str | daily_points: u8 | sensitivity: u16 | peak_gas: u16 | cost: u8
    | price: u8 {
  banana  | "Banana"  | 8  | 130  | 700 | 2 | 4
  apple   | "Apple"   | 5  | 120  | 450 | 2 | 4
  peach   | "Peach"   | 12 | 100  | 200 | 3 | 5
  avocado | "Avocado" | 4  | 550  | 200 | 4 | 7
  kiwi    | "Kiwi"    | 2  | 1100 | 0   | 3 | 6
  lemon   | "Lemon"   | 6  | 20   | 0   | 1 | 3
}

// Ripeness as the player sees it.
pub type Points = Int where 0 <= it <= 100

// Ripeness in thousandths of a point, so that even an hour in the cooler counts.
pub type Ripeness = Int where 0 <= it <= fully_rotten
const per_point = 1000
pub const fully_rotten = 100 * per_point

// From the cooler to a lamp in the sunny tray in a heat wave.
pub type Celsius = Int where 7 <= it <= 42

// In hundredths of a part per million.
pub type Gas = Int where 0 <= it <= saturated
pub const per_ppm = 100
pub const saturated = 99 * per_ppm

// This much gas has half of the greatest effect.
const half_effect = 20 * per_ppm

// `gas_percent` is the share of its kind's peak that a piece gives off.
pub table Stage | gas_percent: u8 {
  green         | 15
  firm          | 30
  ripe          | 50
  soft          | 75
  spotted       | 100
  rotten        | 30
}

pub table stage_at(points: Points) -> Stage {
  0..=19  => :green
  20..=39 => :firm
  40..=59 => :ripe
  60..=79 => :soft
  80..=99 => :spotted
  else    => :rotten
}

// How lively fruit and flies are, as a percentage of what they are at 20 °C.
pub fn liveliness(temperature: Celsius) -> Int { temperature * temperature / 4 }

// The pace in this much gas, as a percentage of the pace in clean air.
pub fn gas_effect(kind: Kind, gas: Gas) -> Int {
  100 + Int(kind.sensitivity) * gas / (gas + half_effect)
}

// The ripeness that a piece gains in an hour.
pub fn pace(kind: Kind, temperature: Celsius, gas: Gas) -> Int {
  claim result > 0

  daily = Int(kind.daily_points) * per_point
  daily * liveliness(temperature) * gas_effect(kind, gas) / (24 * 100 * 100)
}

pub proof fn warmth_never_slows(kind: Kind, cool: Celsius, warm: Celsius, gas: Gas) {
  require cool <= warm
  claim pace(kind, cool, gas) <= pace(kind, warm, gas)
}

pub proof fn gas_never_slows(kind: Kind, temperature: Celsius, thin: Gas, thick: Gas) {
  require thin <= thick
  claim pace(kind, temperature, thin) <= pace(kind, temperature, thick)
}

// The flies on one piece, in hundredths of a fly.
pub type Swarm = Int where 0 <= it <= thickest_swarm
const per_fly = 100
const thickest_swarm = 30 * per_fly

pub type Piece {
  pub readonly id: Size,
  pub readonly kind: Kind,
  pub readonly ripeness: Ripeness,
  pub readonly swarm: Swarm = 0,
}

pub fn Piece.new(id: Size, kind: Kind, points: Points) -> Piece {
  Piece { id, kind, ripeness: points * per_point }
}

pub fn Piece.points(self) -> Points { @ripeness / per_point }

pub fn Piece.stage(self) -> Stage { stage_at(@points()) }

// The same piece, an hour later.
pub fn Piece.ripened(self, temperature: Celsius, gas: Gas) -> Piece {
  claim result.ripeness > @ripeness or result.ripeness == fully_rotten

  Piece { ..self, ripeness: min(@ripeness + pace(@kind, temperature, gas), fully_rotten) }
}

// The gas that it gives off in an hour.
pub fn Piece.gas_output(self, temperature: Celsius) -> Size {
  Int(@kind.peak_gas) * @stage().gas_percent * liveliness(temperature) / (100 * 100)
}

pub fn Piece.flies(self) -> Size { @swarm / per_fly }

// Customers overlook a fly or two.
pub fn Piece.is_flyblown(self) -> Bool { @flies() >= 3 }

pub fn Piece.with_flies(self, arrivals: Size) -> Piece {
  Piece { ..self, swarm: min(@swarm + arrivals, thickest_swarm) }
}
